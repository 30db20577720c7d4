import ./baseline
import ./comparison { Totals, totals }
import ./helpers { Sketch, day_span, job, jobs_from, paving, street_with, with_permit }

const policy = Policy { merge_gap: 7, resurfacing_days: 4 }

test "sharing saves the overlap's resurfacing, and one wait for the pavers" {
  street = street_with([job(1, 0, 100, depth: 150), job(2, 60, 150, start: 16)])
  expect totals([baseline.for_street(street, policy)])
    == Totals { openings: 2, closure_days: 28, cost: 190_000, flagged_jobs: 0 }
  expect totals([coordinated(street, policy)])
    == Totals { openings: 1, closure_days: 24, cost: 150_000, flagged_jobs: 0 }
}

test "a day counts once on a street, however many openings it has" {
  street = street_with([job(1, 0, 100), job(2, 200, 300, start: 5)])
  both = coordinated(street, policy)
  expect both.closures() == [day_span(0, 19)]
  expect totals([both, both]).closure_days == 38
}

test "a job is flagged if waiting for the other crews keeps its trench open into the repaving" {
  deep = job(1, 0, 100, depth: 150)
  shallow = job(2, 50, 200)
  street = street_with([deep, shallow], pavings: [paving(9, 0, 40, 20)])
  expect totals([baseline.for_street(street, policy)]).flagged_jobs == 0
  expect coordinated(street, policy).bookings().map(it => it.flags.size) == [1, 0]
}

test "a shift of exactly the leeway is allowed" (extra: Bool) {
  first = job(1, 0, 100, depth: 150)
  second = Job { ..job(2, 0, 100), leeway: if extra { 10 } else { 9 } }
  waiting = coordinated(street_with([first, second]), policy).bookings()[1]
  expect waiting.shift() == 10 and waiting.is_past_leeway() == not extra
}

test "no two crews are ever on the same metre on the same day" (sketches: List<Sketch>) {
  bookings = coordinated(street_with(jobs_from(sketches)), policy).bookings()
  for a in bookings {
    for b in bookings {
      expect a == b or not (a.turn.overlaps(b.turn) and a.job.stretch.overlaps(b.job.stretch))
    }
  }
}

test "a job that overlaps no other keeps its date and an opening to itself" (sketches: [Sketch]) {
  jobs = jobs_from(sketches)
  for dig in coordinated(street_with(jobs), policy).digs {
    for booking in dig.bookings {
      if jobs.count(it => it.stretch.overlaps(booking.job.stretch)) == 1 {
        expect dig.bookings.size == 1 and booking.shift() == 0
      }
    }
  }
}

test "spare cents go by depth, and not by who was entered or dated first" {
  jobs = [job(1, 0, 1, depth: 60), job(2, 0, 1, depth: 90, start: 1), job(3, 0, 1, start: 2)]
  bookings = coordinated(Street { ..street_with(jobs), rate: 1001 }, policy).bookings()
  expect bookings.map(it => (it.job.id, it.charge)) == [(3, 334), (2, 334), (1, 333)]
}

test "an issued job merges with nothing, and the others merge as if it weren't there" (
  first: Sketch,
  others: List<Sketch>,
) {
  jobs = jobs_from([first] + others)
  settled = with_permit(jobs[0])
  digs = coordinated(street_with([settled] + jobs[1..]), policy).digs
  expect digs[0].opening.jobs == [settled]
  expect digs[1..].map(it => it.opening) == openings.merge(jobs[1..], policy)
}
