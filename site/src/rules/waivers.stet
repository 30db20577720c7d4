// Nobody is charged for a surface that the pavers are about to tear up.
import ./span { Span }
import ./words
import ./works { Job, Paving }

pub const max_days_between = 60

// Some project covers the metre, and starts after the last closed day with at most 60 days between.
pub spec fn is_waived(metre: Int, closed: Span, pavings: [Paving]) -> Bool {
  last_closed_day = closed.to - 1
  any paving in pavings {
    paving.stretch.has(metre)
      and paving.start > last_closed_day
      and paving.start - last_closed_day - 1 <= 60
  }
}

pub fn is_among(stretches: [Span], metre: Int) -> Bool { stretches.any(it => it.has(metre)) }

// The road that's waived for an opening that's closed on those days. The stretches may overlap.
pub fn stretches(closed: Span, pavings: [Paving]) -> List<Span> {
  claim every metre: Int { is_among(result, metre) == is_waived(metre, closed, pavings) }

  pavings.filter(it => it.start - max_days_between <= closed.to <= it.start).map(it => it.stretch)
}

// The projects that could waive a metre for these jobs, together or on the dates that they asked
// for. Each job of a permit is saved with a copy, so the street's other projects are left out.
pub fn ahead_of(jobs: [Job], pavings: [Paving]) -> List<Paving> {
  claim every closed: Span {
    if jobs.any(job => closed.from == job.pencilled or closed.from == job.requested) {
      every job in jobs {
        every metre in job.stretch.from..job.stretch.to {
          is_waived(metre, closed, result) == is_waived(metre, closed, pavings)
        }
      }
    }
  }

  pavings.filter(paving => {
    jobs.any(job => job.stretch.overlaps(paving.stretch))
      and jobs.any(job => min(job.pencilled, job.requested) < paving.start)
  })
}

// A metre counts once, however many of the waived stretches have it.
pub spec fn metres_among(waived: [Span], from: Int, to: Int) -> Int {
  range_list(from, to).count(metre => is_among(waived, metre))
}

pub spec fn metres_outside(waived: [Span], from: Int, to: Int) -> Int {
  max(0, to - from) - metres_among(waived, from, to)
}

pub proof fn metres_add_up(waived: [Span], from: Int, middle: Int, to: Int) {
  require from <= middle <= to
  claim metres_outside(waived, from, to)
    == metres_outside(waived, from, middle) + metres_outside(waived, middle, to)
}

// How many metres of the stretch are waived.
pub fn metres(stretch: Span, waived: [Span]) -> Int {
  claim result == metres_among(waived, stretch.from, stretch.to)
  claim 0 <= result <= stretch.size()

  var count = 0, reached = stretch.from
  while reached < stretch.to {
    invariant stretch.from <= reached <= stretch.to
    invariant count == metres_among(waived, stretch.from, reached)

    // Up to the next place where a waived stretch begins or ends, all is waived or nothing is.
    var next = stretch.to
    for done, it in waived {
      invariant reached < next <= stretch.to
      invariant every other in waived[..done] {
        not (reached < other.from < next) and not (reached < other.to < next)
      }

      if it.from > reached { next = min(next, it.from) }
      if it.to > reached { next = min(next, it.to) }
    }

    proof range_list_join(stretch.from, reached, next)
    prove metres_among(waived, reached, next)
      == if is_among(waived, reached) { next - reached } else { 0 }
    if is_among(waived, reached) { count += next - reached }
    reached = next
  }

  count
}

// How many metres of the stretch are waived by the first list and not by the second.
pub fn metres_only_in(stretch: Span, waived: [Span], others: [Span]) -> Int {
  claim result == range_list(stretch.from, stretch.to)
    .count(metre => is_among(waived, metre) and not is_among(others, metre))
  claim (result == 0) == every metre in stretch.from..stretch.to {
    is_among(others, metre) or not is_among(waived, metre)
  }

  prove every metre in stretch.from..stretch.to {
    range_list(stretch.from, stretch.to)[metre - stretch.from] == metre
  }

  metres(stretch, waived + others) - metres(stretch, others)
}

// What a job's panel and its letter say of its waiver, if it has one.
pub fn notice(job: Job, metres_waived: Int) -> Text? {
  if metres_waived == 0 { return none }
  due = if job.is_issued() { "were due" } else { "are due" }
  window = words.day_count(max_days_between)
  "{job.code()} has {words.metres(metres_waived)} of resurfacing waived, since the pavers {due} there within {window} of the street's reopening."
}
