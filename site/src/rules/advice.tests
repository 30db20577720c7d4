import ./adjustments
import ./helpers {
  Sketch, Small, day_zero, job, leak_exemption, marked, paving, street_with, with_permit,
}
import ./no_dig
import ./span { Span }
import ./works { Job, Paving, Street }

const policy = Policy { merge_gap: 7, resurfacing_days: 4 }

// Each suggestion's first job, how far that moves, and what's gained.
fn advise(jobs: [Job], pavings: [Paving] = [], today: Int = -100) -> List<(Int, Int, Int, Int)> {
  current = plan.coordinated(street_with(jobs, pavings: pavings), policy)
  suggestions(current, policy, day_zero + today)
    .map(it => (it.movers[0].id, it.shift(), it.flags_cleared, it.saving))
}

fn with_leeway(job: Job, leeway: Int) -> Job { Job { ..job, leeway } }

test "the job that has the leeway is the one that moves" {
  (deep, shallow) = (job(1, 0, 100, depth: 150), job(2, 60, 150, start: 60))
  expect advise([with_leeway(deep, 0), with_leeway(shallow, 50)]) == [(2, -50, 0, 40_000)]
  expect advise([with_leeway(deep, 50), with_leeway(shallow, 0)]) == [(1, 50, 0, 40_000)]
  expect advise([with_leeway(deep, 0), with_leeway(shallow, 49)]) == []
}

test "a flagged job is moved to the nearer side of the protected days" {
  expect advise([job(1, 0, 100, start: 40)], pavings: [paving(9, 0, 100, 20)])
    == [(1, -34, 1, 100_000)]
  expect advise([job(1, 0, 100, start: 340)], pavings: [paving(9, 0, 100, 20)]) == [(1, 55, 1, 0)]
}

test "nothing is moved into the past" {
  flagged = [job(1, 0, 100, start: 40)]
  expect advise(flagged, pavings: [paving(9, 0, 100, 20)], today: 6).size == 1
  expect advise(flagged, pavings: [paving(9, 0, 100, 20)], today: 7) == []
}

test "a job isn't drawn into a no-dig period to share a trench" {
  fixed = with_leeway(job(2, 50, 150, depth: 150, start: 60), 0)
  expect advise([job(1, 0, 100), fixed]).size == 1
  expect advise([job(1, 0, 100), fixed], pavings: [paving(9, 0, 40, 30)]) == []
}

test "a flagged job isn't offered another date on which it would still be flagged" {
  jobs = [job(1, 0, 100, start: 150), job(2, 0, 100, start: 200)]
  expect advise(jobs).size == 1
  expect advise(jobs, pavings: [paving(9, 0, 100, 20)]) == []
}

// The no-dig period ends on day 75, and job 2 gives up the 50 m that it shared.
test "clearing a flag may cost money, and the suggestion says how much" {
  jobs = [with_leeway(job(1, 0, 100, depth: 150), 0), job(2, 50, 200)]
  expect advise(jobs, pavings: [paving(9, 150, 200, -300)]) == [(2, 65, 1, -50_000)]
}

// The pavers are on 0–90 m from day 20 to day 29, just when job 1 would follow job 2.
test "an exempt job isn't sent to dig while the pavers are there" {
  exempt = Job { ..job(1, 0, 150, start: 100), exemptions: [leak_exemption(9)] }
  jobs = [exempt, with_leeway(job(2, 100, 200, depth: 150, start: 10), 0)]
  expect advise(jobs, pavings: [paving(9, 0, 90, 20)]) == []

  // It may still share a trench elsewhere in the no-dig period.
  expect advise(jobs, pavings: [paving(9, 0, 90, 10)]) == [(1, -80, 0, 50_000)]
}

// The pavers are there from day 20 to day 29.
test "an exempt job under the pavers is offered the day after they leave, or else a waiver" {
  exempt = Job { ..job(1, 0, 100, start: 25), exemptions: [leak_exemption(9)] }
  expect advise([with_leeway(exempt, 18)], pavings: [paving(9, 0, 100, 20)]) == [(1, 5, 1, 0)]
  expect advise([exempt], pavings: [paving(9, 0, 100, 20)]) == [(1, -19, 1, 100_000)]
}

test "a suggestion names only the jobs that its own would share a trench with" {
  opening = [job(1, 0, 50, depth: 200), job(2, 40, 160, depth: 150)].map(it => with_leeway(it, 0))
  current = plan.coordinated(street_with(opening + [job(3, 150, 200, start: 60)]), policy)
  found = suggestions(current, policy, day_zero)
  expect found.map(it => it.partners.map(partner => partner.id)) == [[2]]
  expect found[0].involves(1)
}

// One no-dig period ends on day 75, and the other project runs from day 85 until day 125. Going
// beyond it gives up its waiver.
test "a flagged job is offered a date beyond the next project, or the one that it asked for" {
  pavings = [paving(8, 0, 50, -300), Paving { ..paving(9, 50, 100, 85), no_dig_months: 1 }]
  expect advise([job(1, 0, 100, start: 60)], pavings: pavings) == [(1, 65, 1, -50_000)]

  dragged = Job { ..with_leeway(job(1, 0, 100), 10), pencilled: day_zero + 200 }
  expect advise([dragged], pavings: [paving(9, 0, 100, 100)]) == [(1, -200, 1, 0)]
}

test "an issued job isn't moved, and nothing is offered a share of its trench" {
  (deep, shallow) = (job(1, 0, 100, depth: 150), job(2, 60, 150, start: 60))
  expect advise([deep, shallow]).size == 1 and advise([with_permit(deep), shallow]) == []
  expect advise([with_permit(shallow)], pavings: [paving(9, 0, 100, 20)]) == []
}

test "a job isn't taken on top of an issued one to share a trench" {
  jobs = [with_leeway(job(1, 0, 100, depth: 150), 0), job(2, 60, 150, start: 60)]
  expect advise(jobs + [with_permit(job(3, 150, 200, start: 20))]) == [(2, -50, 0, 40_000)]
  expect advise(jobs + [with_permit(job(3, 149, 200, start: 20))]) == []
}

test "a job that stays put isn't kept open into an issued one's days" {
  jobs = [with_leeway(job(1, 0, 100, depth: 150), 0), job(2, 60, 150, start: 60)]
  expect advise(jobs + [with_permit(job(3, 0, 10, start: 24))]) == [(2, -50, 0, 40_000)]
  expect advise(jobs + [with_permit(job(3, 0, 10, start: 23))]) == []
}

// Without job 2, it would be offered day 6, just before the repaving.
test "a flagged job is offered a date that's clear of an issued trench" {
  jobs = [job(1, 0, 100, start: 40), with_permit(job(2, 0, 100))]
  expect advise(jobs, pavings: [paving(9, 0, 100, 20)]) == [(1, -54, 1, 100_000)]
}

// Job 2 is closed until day 73, and would lose its waiver by joining job 1.
test "a share is offered only if it saves more than the waiver that it loses" {
  jobs = [with_leeway(job(1, 0, 100, depth: 150), 0), job(2, 60, 150, start: 60)]
  expect advise(jobs, pavings: [paving(9, 111, 150, 100)]) == [(2, -50, 0, 1000)]
  expect advise(jobs, pavings: [paving(9, 110, 150, 100)]) == []
}

type Projects = List<Sketch> where 1 <= it.size <= 3

// The model tries every day of the job's leeway. Only a lower cost puts another date ahead of its
// own, and at a rate of nothing there's none.
test "a flagged job that's alone is offered the clear date nearest its request, if there's one" (
  projects: Projects,
  asked: Small,
  put: Small,
  leeway: Small,
  this_week: Small,
) {
  pavings = List.filled_by(projects.size, i => {
    it = projects[i]
    Paving { ..paving(i + 2, it.from, it.from + 9, it.week * 11), no_dig_months: it.length % 3 + 1 }
  })

  lone = Job {
    ..job(1, 5, 11, start: asked * 15),
    leeway: leeway * 9,
    pencilled: day_zero + put * 15,
  }

  today = day_zero + this_week * 7 - 40
  var clear = List<Int>()
  for day in (lone.requested - lone.leeway)..=(lone.requested + lone.leeway) {
    if day >= today and not is_flagged_on(day, lone, pavings) { clear.push(day) }
  }

  is_due = lone.pencilled >= today and is_flagged_on(lone.pencilled, lone, pavings)
  nearest = if is_due { clear.map(day => (day - lone.requested).abs()).min() } else { none }
  street = Street { ..street_with([lone], pavings: pavings), rate: each(0, 1000) }
  offered = suggestions(plan.coordinated(street, policy), policy, today).first()?.to.period.from

  // One that's only past its leeway is moved as little as it can be.
  is_stretched =
    not is_due and lone.pencilled >= today and (lone.pencilled - lone.requested).abs() > lone.leeway
  least = clear.min_by(day => (day - lone.pencilled).abs())
  expected = clear.filter(day => if is_stretched {
    least == day
  } else {
    nearest == (day - lone.requested).abs()
  })

  if offered is some(day) {
    cheapest = expected.map(it => cost_on(it, street)).min() else panic("nothing should be offered")
    expect clear.has(day) and cost_on(day, street) <= cheapest
    expect expected.has(day) or cost_on(day, street) < cheapest
  } else {
    expect expected.is_empty()
  }
}

// What the street's one job would pay.
fn cost_on(day: Int, street: Street) -> Int {
  plan.coordinated(adjustments.applied(copy street, [:move_job(1, day)]), policy).cost()
}

fn is_flagged_on(day: Int, job: Job, pavings: [Paving]) -> Bool {
  open = Span { from: day, to: day + job.work_days + policy.resurfacing_days }
  not no_dig.flags(job, open, pavings).is_empty()
}

test "a job that's past its leeway is brought back no further than it has to be" {
  expect advise([Job { ..with_leeway(job(1, 0, 100), 10), pencilled: day_zero + 50 }])
    == [(1, -40, 0, 0)]
}

test "a job that digs alone is moved clear of a clash, but isn't offered a share" {
  fixed = with_leeway(job(1, 0, 100, depth: 150), 0)
  expect advise([fixed, marked(job(2, 0, 100, start: 10))]) == [(2, 4, 0, 0)]
  expect advise([fixed, marked(job(2, 0, 100, start: 60))]) == []
  expect advise([marked(fixed), job(2, 0, 100, start: 60)]) == []
}

// On day 10, 11 or 12, job 1 would take job 2 in, more than 6 days after its date.
test "an opening goes on past the dates on which a merge would do harm" {
  dragged = Job { ..with_leeway(job(1, 0, 100, depth: 150), 12), pencilled: day_zero + 70 }
  expect advise([dragged, with_leeway(job(2, 0, 100, start: 13), 6)])[0] == (1, -67, 0, 100_000)
}
