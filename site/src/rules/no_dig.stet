// Repaving protects a stretch from the day that it begins until its no-dig period has run out.
import ./days
import ./span { Span }
import ./works { Exemption, Job, Paving }

pub fn repaving_days(paving: Paving) -> Span {
  Span { from: paving.start, to: paving.start + paving.work_days }
}

// The period begins on the day after the pavers leave, and runs for whole calendar months.
pub fn no_dig_days(paving: Paving) -> Span {
  from = repaving_days(paving).to
  end = days.date_of(from).plus_months(paving.no_dig_months) else panic("it ends before year 9999")
  Span { from, to: end.day_number() }
}

pub fn protected_days(paving: Paving) -> Span {
  claim every day: Int {
    result.has(day) == (repaving_days(paving).has(day) or no_dig_days(paving).has(day))
  }

  Span { from: paving.start, to: no_dig_days(paving).to }
}

pub fn exemption_for(job: Job, paving: Paving) -> Exemption? {
  claim (result is none) == job.exemptions.all(it => it.paving_id != paving.id)

  job.exemptions.first_where(it => it.paving_id == paving.id)
}

// Whether the job would cut into protected road, if its trench were open on these days.
pub fn cuts_into(job: Job, open: Span, paving: Paving) -> Bool {
  job.stretch.overlaps(paving.stretch) and open.overlaps(protected_days(paving))
}

// The repaving projects that the job cuts into without an exemption.
pub fn flags(job: Job, open: Span, pavings: [Paving]) -> List<Paving> {
  claim every paving: Paving {
    is_exempt = job.exemptions.any(it => it.paving_id == paving.id)
    result.has(paving) == (pavings.has(paving) and cuts_into(job, open, paving) and not is_exempt)
  }

  pavings.filter(paving => cuts_into(job, open, paving) and exemption_for(job, paving) is none)
}

// One metre on one day is enough to be flagged.
pub proof fn no_dig_slips_through(job: Job, open: Span, paving: Paving, metre: Int, day: Int) {
  require job.stretch.has(metre) and paving.stretch.has(metre) and open.has(day)
  claim if no_dig_days(paving).has(day) or repaving_days(paving).has(day) {
    cuts_into(job, open, paving)
  }
}
