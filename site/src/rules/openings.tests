import ./helpers { Sketch, day_span, job, jobs_from, marked, with_permit }

const policy = Policy { merge_gap: 7, resurfacing_days: 4 }

fn merged_ids(jobs: [Job]) -> List<List<Int>> {
  merge(jobs, policy).map(opening => opening.jobs.map(it => it.id)).sorted()
}

test "the deepest job keeps its date, and the others follow it" {
  cable = job(1, 0, 100, depth: 60, start: 0, length: 5)
  water = job(2, 50, 150, depth: 180, start: 8, length: 12)
  gas = job(3, 0, 80, depth: 110, start: 10, length: 7)
  [opening] = merge([cable, water, gas], policy) else panic("they should all merge")

  expect opening.jobs == [water, gas, cable]
  expect opening.turn(0) == day_span(8, 20)
  expect opening.turn(1) == day_span(20, 27)
  expect opening.turn(2) == day_span(27, 32)
  expect opening.resurfacing_days() == day_span(32, 36)
  expect opening.days == day_span(8, 36)
  expect opening.stretch() == Span { from: 0, to: 150 }
}

test "jobs merge across a gap of seven days, but not of eight" {
  // The first job closes the street for days 0 to 13.
  expect merged_ids([job(1, 0, 100), job(2, 0, 100, start: 21)]) == [[1, 2]]
  expect merged_ids([job(1, 0, 100), job(2, 0, 100, start: 22)]) == [[1], [2]]
}

test "jobs that only meet end to end don't merge" {
  expect merged_ids([job(1, 0, 100), job(2, 100, 200)]) == [[1], [2]]
  expect merged_ids([job(1, 0, 101), job(2, 100, 200)]) == [[1, 2]]
}

test "a job that overlaps two others joins them" {
  expect merged_ids([job(1, 0, 50), job(2, 150, 200), job(3, 40, 160)]) == [[1, 2, 3]]
}

test "an opening that has grown takes in a job that it now reaches" {
  late = job(3, 0, 100, start: 30)
  expect merged_ids([job(1, 0, 100), late]) == [[1], [3]]
  expect merged_ids([job(1, 0, 100), job(2, 0, 100), late]) == [[1, 2, 3]]
}

test "at equal depths the earlier job goes first" {
  expect merged_ids([job(1, 0, 100, start: 3), job(2, 0, 100, start: 1)]) == [[2, 1]]
}

test "a street with no jobs has no openings" { expect merge([], policy).is_empty() }

test "two jobs merge just when they're close in both place and time" (a: Sketch, b: Sketch) {
  [first, second] = jobs_from([a, b]) else panic("there are two")
  (early, late) = if first.pencilled <= second.pencilled {
    (first, second)
  } else {
    (second, first)
  }

  idle_days = late.pencilled - (early.pencilled + early.work_days + 4)
  metres = min(first.stretch.to, second.stretch.to) - max(first.stretch.from, second.stretch.from)
  expect (merge([first, second], policy).size == 1) == (idle_days <= 7 and metres > 0)
}

test "the order in which jobs were entered makes no difference" (sketches: List<Sketch>) {
  jobs = jobs_from(sketches)
  expect merged_ids(jobs) == merged_ids(jobs.reversed())
}

test "two pairs of jobs with no road in common are two openings" {
  pairs = [job(1, 0, 60), job(2, 40, 100), job(3, 100, 160), job(4, 140, 200)]
  expect merged_ids(pairs) == [[1, 2], [3, 4]]
}

test "an opening of three jobs merges across a gap of seven days, but not of eight" {
  // They close the street for days 0 to 33.
  three = [job(1, 0, 100), job(2, 0, 100), job(3, 0, 100)]
  expect merged_ids(three + [job(4, 0, 100, start: 41)]) == [[1, 2, 3, 4]]
  expect merged_ids(three + [job(4, 0, 100, start: 42)]) == [[1, 2, 3], [4]]
}

test "an opening that has grown to three jobs reaches back seven days, but not eight" {
  // Job 1 reopens the street on day 14, and only job 4 digs any of its road.
  ends = [job(1, 0, 50), job(4, 0, 200, start: 40)]
  expect merged_ids(ends + [job(2, 100, 200, start: 21), job(3, 100, 200, start: 21)])
    == [[1, 2, 3, 4]]
  expect merged_ids(ends + [job(2, 100, 200, start: 22), job(3, 100, 200, start: 22)])
    == [[1], [2, 3, 4]]
}

// Jobs 2 and 3 are seven days apart, but job 2 has been brought forward by the time that 3 comes
// up.
test "the earliest jobs merge first" {
  jobs = [
    job(1, 0, 100, depth: 200),
    job(2, 0, 100, depth: 150, start: 21),
    job(3, 0, 100, start: 42),
  ]
  expect merged_ids(jobs) == [[1, 2], [3]]
}

// Job 4 is close to 2 and 3. Joining 2 takes it back to day 0, where it reaches job 1. Joining 3
// first would have held it at day 20.
test "a job that's close to two openings joins the earlier one first" {
  jobs = [
    job(1, 100, 150, start: -10, length: 5),
    job(2, 0, 50, depth: 150),
    job(3, 55, 95, depth: 200, start: 20),
    job(4, 0, 150, depth: 50, start: 21),
  ]
  expect merged_ids(jobs) == [[3, 2, 1, 4]]
}

test "a marked job keeps its date, and the others merge as if it weren't there" (
  sketches: List<Sketch>,
  marks: u8,
) {
  jobs = jobs_from(sketches).map(it => Job { ..it, digs_alone: (marks >> (it.id - 1)) % 2 == 1 })
  arranged = arrange(jobs, policy)
  expect arranged.filter(opening => opening.jobs.all(it => not it.digs_alone))
    == merge(jobs.filter(it => not it.digs_alone), policy)
  for loner in jobs.filter(it => it.digs_alone) {
    own = arranged.filter(opening => opening.has(loner.id))
    expect own.map(it => (it.jobs.size, it.days.from, it.days.size()))
      == [(1, loner.pencilled, loner.work_days + 4)]
  }
}

test "a marked job that's issued goes by its permit, even if a file gives that to another job" {
  first = with_permit(marked(job(1, 0, 100, start: 5)))
  second = Job { ..job(2, 0, 100, depth: 150), permit: first.permit }
  expect arrange([first, second], Policy { resurfacing_days: 9 }).map(it => it.days)
    == [day_span(0, 14), day_span(5, 19)]
}
