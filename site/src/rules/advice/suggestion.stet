// What the page shows of a suggestion, and what taking it would change.
import ../adjustments { Adjustment }
import ../moves { Footprint }
import ../works { Job }

pub data Suggestion {
  adjustments: List<Adjustment>,
  // The jobs that are picked up, deepest first, and the others in the opening that they land in.
  movers: List<Job>,
  others: List<Job>,
  // Those of the others that dig some of the same road as a mover.
  partners: List<Job>,
  // The jobs that would have fewer flags or clashes, or be back within their leeway.
  helped: List<Job>,
  from: Footprint,
  to: Footprint,
  flags_cleared: Int,
  clashes_mended: Int,
  leeways_mended: Int,
  saving: Int,
  // How much further, in all, the jobs would be from the dates that they asked for.
  days_shifted: Int,
}

// Whether it marks the job that it picks up.
pub fn Suggestion.marks(self) -> Bool { @adjustments.any(it => it is :mark(_)) }

pub fn Suggestion.mended(self) -> Int { @clashes_mended + @leeways_mended }

pub fn Suggestion.shift(self) -> Int { @to.period.from - @from.period.from }

pub fn Suggestion.involves(self, job_id: Int) -> Bool {
  @movers.any(it => it.id == job_id) or @others.any(it => it.id == job_id)
}
