import ./comparison
import ./helpers { Sketch, Small, day_zero, job, jobs_from, paving, street_with }

const policy = Policy { merge_gap: 7, resurfacing_days: 4 }

// Job 2 is pencilled in for day 15, and follows job 1 into the trench on day 10.
fn sharing() -> StreetPlan {
  plan.coordinated(street_with([job(1, 0, 100, depth: 150), job(2, 0, 100, start: 15)]), policy)
}

fn starts(chosen: List<Adjustment>?) -> List<Int> {
  moved = plan.after(sharing(), chosen else panic("the move was refused"), policy)
  moved.bookings().sorted_by(it => it.job.id).map(it => it.turn.from - day_zero)
}

test "a job moves from where it's shown, and an opening moves as a whole" {
  expect starts(shift(sharing(), :job(2), 50)) == [0, 60]
  expect starts(shift(sharing(), :opening(2), 50)) == [50, 60]
}

test "a nudge takes a job just clear of its opening" {
  expect starts(nudge(sharing(), :job(2), 1, policy)) == [0, 22]
  expect starts(nudge(sharing(), :job(2), -1, policy)) == [0, -22]
  expect starts(nudge(sharing(), :job(1), 1, policy)) == [1, 11]
}

test "nothing can be moved off the end of the calendar" {
  first = plan.coordinated(street_with([job(1, 0, 10, start: days.first_day - day_zero)]), policy)
  expect nudge(first, :job(1), -1, policy) is none
}

test "a drop is only ignored if it would change no total" (
  first: Sketch,
  others: List<Sketch>,
  distance: Small,
  is_later: Bool,
) {
  street = street_with(jobs_from([first] + others), pavings: [paving(9, 3, 9, 80)])
  before = plan.coordinated(street, policy)
  chosen =
    shift(before, :job(1), if is_later { distance } else { -distance }) else panic("it can move")
  later = plan.after(before, chosen, policy)
  expect is_worth_keeping(before, later)
    or comparison.totals([later]) == comparison.totals([before])
}
