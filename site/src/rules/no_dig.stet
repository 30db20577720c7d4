// Repaving protects a stretch from the day that it begins until its no-dig period has run out.
import time
import ./days
import ./span { Span }
import ./works { Exemption, Job, Paving }

pub fn repaving_days(paving: Paving) -> Span {
  claim result.from == paving.start and result.size() == paving.work_days

  Span { from: paving.start, to: paving.start + paving.work_days }
}

// The period begins on the day after the pavers leave, and runs for whole calendar months.
pub fn no_dig_days(paving: Paving) -> Span {
  spec first = days.date_of(result.from)
  spec free = days.date_of(result.to)
  claim result.from == paving.start + paving.work_days
  claim (free.year - first.year) * 12 + free.month - first.month == paving.no_dig_months
  claim free.day == min(first.day, time.days_in_month(free.year, free.month))

  from = repaving_days(paving).to
  end = days.date_of(from).plus_months(paving.no_dig_months) else panic("it ends before year 9999")
  Span { from, to: end.day_number() }
}

pub fn protected_days(paving: Paving) -> Span {
  claim every day: Int {
    result.has(day) == (repaving_days(paving).has(day) or no_dig_days(paving).has(day))
  }

  Span { from: paving.start, to: no_dig_days(paving).to }
}

pub fn exemption_for(job: Job, paving: Paving) -> Exemption? {
  claim (result is none) == job.exemptions.all(it => it.paving_id != paving.id)

  job.exemptions.first_where(it => it.paving_id == paving.id)
}

// Some metre of the job is repaved, and its trench is open on some day of the repaving or of the
// no-dig period.
pub spec fn digs_protected_road(job: Job, open: Span, paving: Paving) -> Bool {
  (any metre in job.stretch.from..job.stretch.to { paving.stretch.has(metre) })
    and any day in open.from..open.to {
      repaving_days(paving).has(day) or no_dig_days(paving).has(day)
    }
}

// Whether the job would cut into protected road, if its trench were open on these days.
pub fn cuts_into(job: Job, open: Span, paving: Paving) -> Bool {
  claim result == digs_protected_road(job, open, paving)

  job.stretch.overlaps(paving.stretch) and open.overlaps(protected_days(paving))
}

// An exemption covers the no-dig period, and never the days of the repaving itself.
pub fn can_be_exempt(open: Span, paving: Paving) -> Bool {
  not open.overlaps(repaving_days(paving))
}

// The repaving projects that the job cuts into without an exemption that covers those days.
pub fn flags(job: Job, open: Span, pavings: [Paving]) -> List<Paving> {
  claim every paving: Paving {
    is_clear_of_pavers = open.to <= paving.start or paving.start + paving.work_days <= open.from
    is_exempt = is_clear_of_pavers and job.exemptions.any(it => it.paving_id == paving.id)
    result.has(paving)
      == (pavings.has(paving) and digs_protected_road(job, open, paving) and not is_exempt)
  }

  pavings.filter(paving => {
    cuts_into(job, open, paving)
      and (exemption_for(job, paving) is none or not can_be_exempt(open, paving))
  })
}

// One metre on one day is enough to be flagged.
pub proof fn no_dig_slips_through(job: Job, open: Span, paving: Paving, metre: Int, day: Int) {
  require job.stretch.has(metre) and paving.stretch.has(metre) and open.has(day)
  claim if no_dig_days(paving).has(day) or repaving_days(paving).has(day) {
    cuts_into(job, open, paving)
  }
}

// A dig that's beside the new surface, is filled in before the pavers come, or begins once the
// period has run out needs no exemption.
pub proof fn no_dig_is_flagged_needlessly(job: Job, open: Span, pavings: [Paving], paving: Paving) {
  spec is_beside = job.stretch.to <= paving.stretch.from or paving.stretch.to <= job.stretch.from
  claim if is_beside or open.to <= paving.start or no_dig_days(paving).to <= open.from {
    not flags(job, open, pavings).has(paving)
  }
}
