// Puts suggestions in order, and leaves out those that add nothing.
import ../advice/suggestion { Suggestion }

// Sorting by this puts the best first.
pub fn rank(found: Suggestion) -> (Int, Int, Int, Bool, Int, Int) {
  metres_marked = if found.marks() { found.from.stretch.size() } else { 0 }
  (
    -found.flags_cleared,
    -found.mended(),
    -found.saving,
    found.marks(),
    found.days_shifted,
    metres_marked,
  )
}

// Moving A to B is much the same as moving B to A, so only the better of the two is offered.
fn repeats(found: Suggestion, better: Suggestion) -> Bool {
  found.movers[0].id == better.movers[0].id
    or (found.movers + found.others).all(job => better.involves(job.id))
}

pub fn best_first(take useful: List<Suggestion>) -> List<Suggestion> {
  useful.sort_by(it => rank(it))
  var kept = List<Suggestion>()
  for found in useful {
    if not kept.any(better => repeats(found, better)) { kept.push(found) }
  }

  kept
}
