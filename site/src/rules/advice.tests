import ./helpers {
  Sketch, Small, day_zero, job, leak_exemption, marked, paving, street_with, with_permit,
}
import ./works { Job, Paving }

const policy = Policy { merge_gap: 7, resurfacing_days: 4 }

// Each suggestion's first job, how far that moves, and what's gained.
fn advise(jobs: [Job], pavings: [Paving] = [], today: Int = -100) -> List<(Int, Int, Int, Int)> {
  current = plan.coordinated(street_with(jobs, pavings: pavings), policy)
  suggestions(current, policy, day_zero + today)
    .map(it => (it.movers[0].id, it.shift(), it.flags_cleared, it.saving))
}

fn with_leeway(job: Job, leeway: Int) -> Job { Job { ..job, leeway } }

test "the job that has the leeway is the one that moves" {
  (deep, shallow) = (job(1, 0, 100, depth: 150), job(2, 60, 150, start: 60))
  expect advise([with_leeway(deep, 0), with_leeway(shallow, 50)]) == [(2, -50, 0, 40_000)]
  expect advise([with_leeway(deep, 50), with_leeway(shallow, 0)]) == [(1, 50, 0, 40_000)]
  expect advise([with_leeway(deep, 0), with_leeway(shallow, 49)]) == []
}

test "a flagged job is moved to the nearer side of the protected days" {
  expect advise([job(1, 0, 100, start: 40)], pavings: [paving(9, 0, 100, 20)])
    == [(1, -34, 1, 100_000)]
  expect advise([job(1, 0, 100, start: 340)], pavings: [paving(9, 0, 100, 20)]) == [(1, 55, 1, 0)]
}

test "nothing is moved into the past" {
  flagged = [job(1, 0, 100, start: 40)]
  expect advise(flagged, pavings: [paving(9, 0, 100, 20)], today: 6).size == 1
  expect advise(flagged, pavings: [paving(9, 0, 100, 20)], today: 7) == []
}

test "a job isn't drawn into a no-dig period to share a trench" {
  fixed = with_leeway(job(2, 50, 150, depth: 150, start: 60), 0)
  expect advise([job(1, 0, 100), fixed]).size == 1
  expect advise([job(1, 0, 100), fixed], pavings: [paving(9, 0, 40, 30)]) == []
}

test "a flagged job isn't offered another date on which it would still be flagged" {
  jobs = [job(1, 0, 100, start: 150), job(2, 0, 100, start: 200)]
  expect advise(jobs).size == 1
  expect advise(jobs, pavings: [paving(9, 0, 100, 20)]) == []
}

// The no-dig period ends on day 75, and job 2 gives up the 50 m that it shared.
test "clearing a flag may cost money, and the suggestion says how much" {
  jobs = [with_leeway(job(1, 0, 100, depth: 150), 0), job(2, 50, 200)]
  expect advise(jobs, pavings: [paving(9, 150, 200, -300)]) == [(2, 65, 1, -50_000)]
}

// The pavers are on 0–90 m from day 20 to day 29, just when job 1 would follow job 2.
test "an exempt job isn't sent to dig while the pavers are there" {
  exempt = Job { ..job(1, 0, 150, start: 100), exemptions: [leak_exemption(9)] }
  jobs = [exempt, with_leeway(job(2, 100, 200, depth: 150, start: 10), 0)]
  expect advise(jobs, pavings: [paving(9, 0, 90, 20)]) == []

  // It may still share a trench elsewhere in the no-dig period.
  expect advise(jobs, pavings: [paving(9, 0, 90, 10)]) == [(1, -80, 0, 50_000)]
}

// The pavers are there from day 20 to day 29.
test "an exempt job under the pavers is offered the day after they leave, or else a waiver" {
  exempt = Job { ..job(1, 0, 100, start: 25), exemptions: [leak_exemption(9)] }
  expect advise([with_leeway(exempt, 18)], pavings: [paving(9, 0, 100, 20)]) == [(1, 5, 1, 0)]
  expect advise([exempt], pavings: [paving(9, 0, 100, 20)]) == [(1, -19, 1, 100_000)]
}

test "a suggestion names only the jobs that its own would share a trench with" {
  opening = [job(1, 0, 50, depth: 200), job(2, 40, 160, depth: 150)].map(it => with_leeway(it, 0))
  current = plan.coordinated(street_with(opening + [job(3, 150, 200, start: 60)]), policy)
  found = suggestions(current, policy, day_zero)
  expect found.map(it => it.partners.map(partner => partner.id)) == [[2]]
  expect found[0].involves(1)
}

// One no-dig period ends on day 75, and the other project runs from day 85 until day 125. Going
// beyond it gives up its waiver.
test "a flagged job is offered a date beyond the next project, or the one that it asked for" {
  pavings = [paving(8, 0, 50, -300), Paving { ..paving(9, 50, 100, 85), no_dig_months: 1 }]
  expect advise([job(1, 0, 100, start: 60)], pavings: pavings) == [(1, 65, 1, -50_000)]

  dragged = Job { ..with_leeway(job(1, 0, 100), 10), pencilled: day_zero + 200 }
  expect advise([dragged], pavings: [paving(9, 0, 100, 100)]) == [(1, -200, 1, 0)]
}

test "an issued job isn't moved, and nothing is offered a share of its trench" {
  (deep, shallow) = (job(1, 0, 100, depth: 150), job(2, 60, 150, start: 60))
  expect advise([deep, shallow]).size == 1 and advise([with_permit(deep), shallow]) == []
  expect advise([with_permit(shallow)], pavings: [paving(9, 0, 100, 20)]) == []
}

test "a job isn't taken on top of an issued one to share a trench" {
  jobs = [with_leeway(job(1, 0, 100, depth: 150), 0), job(2, 60, 150, start: 60)]
  expect advise(jobs + [with_permit(job(3, 150, 200, start: 20))]) == [(2, -50, 0, 40_000)]
  expect advise(jobs + [with_permit(job(3, 149, 200, start: 20))]) == []
}

test "a job that stays put isn't kept open into an issued one's days" {
  jobs = [with_leeway(job(1, 0, 100, depth: 150), 0), job(2, 60, 150, start: 60)]
  expect advise(jobs + [with_permit(job(3, 0, 10, start: 24))]) == [(2, -50, 0, 40_000)]
  expect advise(jobs + [with_permit(job(3, 0, 10, start: 23))]) == []
}

// Without job 2, it would be offered day 6, just before the repaving.
test "a flagged job is offered a date that's clear of an issued trench" {
  jobs = [job(1, 0, 100, start: 40), with_permit(job(2, 0, 100))]
  expect advise(jobs, pavings: [paving(9, 0, 100, 20)]) == [(1, -54, 1, 100_000)]
}

// Job 2 is closed until day 73, and would lose its waiver by joining job 1.
test "a share is offered only if it saves more than the waiver that it loses" {
  jobs = [with_leeway(job(1, 0, 100, depth: 150), 0), job(2, 60, 150, start: 60)]
  expect advise(jobs, pavings: [paving(9, 111, 150, 100)]) == [(2, -50, 0, 1000)]
  expect advise(jobs, pavings: [paving(9, 110, 150, 100)]) == []
}

type Projects = List<Sketch> where 1 <= it.size <= 3

// The model tries every day of the job's leeway. Only a lower cost puts another date ahead of its
// own, and at a rate of nothing there's none.
test "a flagged job that's alone is offered the clear date nearest its request, if there's one" (
  projects: Projects,
  asked: Small,
  put: Small,
  leeway: Small,
  this_week: Small,
) {
  pavings = List.filled_by(projects.size, i => {
    it = projects[i]
    Paving { ..paving(i + 2, it.from, it.from + 9, it.week * 11), no_dig_months: it.length % 3 + 1 }
  })

  lone = Job {
    ..job(1, 5, 11, start: asked * 15),
    leeway: leeway * 9,
    pencilled: day_zero + put * 15,
  }

  today = day_zero + this_week * 7 - 40
  var clear = List<Int>()
  for day in (lone.requested - lone.leeway)..=(lone.requested + lone.leeway) {
    if day >= today and not is_flagged_on(day, lone, pavings) { clear.push(day) }
  }

  is_due = lone.pencilled >= today and is_flagged_on(lone.pencilled, lone, pavings)
  nearest = if is_due { clear.map(day => (day - lone.requested).abs()).min() } else { none }
  street = Street { ..street_with([lone], pavings: pavings), rate: each(0, 1000) }
  offered = suggestions(plan.coordinated(street, policy), policy, today).first()?.to.period.from

  // One that's only past its leeway is moved as little as it can be.
  is_stretched =
    not is_due and lone.pencilled >= today and (lone.pencilled - lone.requested).abs() > lone.leeway
  least = clear.min_by(day => (day - lone.pencilled).abs())
  expected = clear.filter(day => if is_stretched {
    least == day
  } else {
    nearest == (day - lone.requested).abs()
  })

  if offered is some(day) {
    cheapest = expected.map(it => cost_on(it, street)).min() else panic("nothing should be offered")
    expect clear.has(day) and cost_on(day, street) <= cheapest
    expect expected.has(day) or cost_on(day, street) < cheapest
  } else {
    expect expected.is_empty()
  }
}

// What the street's one job would pay.
fn cost_on(day: Int, street: Street) -> Int {
  plan.coordinated(register.moved(copy street, [:job(1, day)]), policy).cost()
}

fn is_flagged_on(day: Int, job: Job, pavings: [Paving]) -> Bool {
  open = Span { from: day, to: day + job.work_days + policy.resurfacing_days }
  not no_dig.flags(job, open, pavings).is_empty()
}

test "a job that's past its leeway is brought back no further than it has to be" {
  expect advise([Job { ..with_leeway(job(1, 0, 100), 10), pencilled: day_zero + 50 }])
    == [(1, -40, 0, 0)]
}

test "a job that digs alone is moved clear of a clash, but isn't offered a share" {
  fixed = with_leeway(job(1, 0, 100, depth: 150), 0)
  expect advise([fixed, marked(job(2, 0, 100, start: 10))]) == [(2, 4, 0, 0)]
  expect advise([fixed, marked(job(2, 0, 100, start: 60))]) == []
  expect advise([marked(fixed), job(2, 0, 100, start: 60)]) == []
}

// On day 10, 11 or 12, job 1 would take job 2 in, more than 6 days after its date.
test "an opening goes on past the dates on which a merge would do harm" {
  dragged = Job { ..with_leeway(job(1, 0, 100, depth: 150), 12), pencilled: day_zero + 70 }
  expect advise([dragged, with_leeway(job(2, 0, 100, start: 13), 6)])[0] == (1, -67, 0, 100_000)
}

// A slow model of the rule for suggestions in README.md, which tries every job on every day.

data Request { job: Sketch, leeway: Small, dragged: Small, standing: Small }
type Requests = List<Request> where 2 <= it.size <= 8

data Scene {
  requests: Requests,
  project: Sketch?,
  this_week: Small,
  gap: Small,
  resurfacing: Small,
}

// The jobs are within seven weeks, so they merge and clash often. Some are issued, marked or
// exempt.
fn street_of(scene: Scene) -> Street {
  jobs = helpers.jobs_from(scene.requests.map(it => it.job)).map(plain => {
    it = scene.requests[plain.id - 1]
    requested = day_zero + it.job.week * 4
    made = Job {
      ..plain,
      requested,
      leeway: it.leeway * 2,
      pencilled: requested + if it.dragged > 8 { it.dragged * 9 - 95 } else { 0 },
      exemptions: if it.standing % 4 == 3 and scene.project is not none {
        [leak_exemption(9)]
      } else {
        []
      },
      digs_alone: it.standing >= 10,
    }

    if it.standing is 9 | 12 { with_permit(made) } else { made }
  })

  if scene.project is some(it) {
    project = paving(9, it.from, it.from + it.metres + 1, it.week * 9 - 30)
    return street_with(jobs, pavings: [Paving { ..project, no_dig_months: 1 }])
  }

  street_with(jobs)
}

type Trouble = flag(job: Int, paving: Int) | clash(Int, Int) | leeway(Int)

fn troubles_in(planned: StreetPlan) -> List<Trouble> {
  var found = List<Trouble>()
  for dig in planned.digs {
    for it in dig.bookings {
      for project in it.flags { found.push(:flag(it.job.id, project.id)) }
      if (it.turn.from - it.job.requested).abs() > it.job.leeway { found.push(:leeway(it.job.id)) }
      for other in planned.digs.filter(rival => rival != dig).flat_map(rival => rival.bookings) {
        meets = it.open.overlaps(other.open) and it.job.stretch.overlaps(other.job.stretch)
        if meets
            and it.job.id < other.job.id
            and (it.job.permit is none or other.job.permit is none) {
          found.push(:clash(it.job.id, other.job.id))
        }
      }
    }
  }

  found
}

fn keeps_promises(before: StreetPlan, later: StreetPlan, today: Int) -> Bool {
  known = troubles_in(before)
  troubles_in(later).all(it => known.has(it)) and later.bookings().all(now => {
    was = before.booking(now.job.id) else panic("no job is made up")
    is_sound = now.flags.is_empty()
      and not now.is_past_leeway()
      and min(was.turn.from, now.turn.from) >= today
    (now.turn == was.turn or is_sound) and before.street.pavings.all(project => {
      no_dig.cuts_into(was.job, was.open, project)
        or not no_dig.cuts_into(now.job, now.open, project)
    })
  })
}

fn mends_harmlessly(before: StreetPlan, later: StreetPlan, today: Int) -> Bool {
  troubles_in(later).size < troubles_in(before).size and keeps_promises(before, later, today)
}

fn with_job(before: StreetPlan, changed: Job, rules: Policy) -> StreetPlan {
  jobs = before.street.jobs.map(it => if it.id == changed.id { copy changed } else { copy it })
  plan.coordinated(Street { ..before.street, jobs }, rules)
}

// Lower is better.
fn score(later: StreetPlan, marked_metres: Int) -> (Int, Int, Int, Bool, Int, Int) {
  left = troubles_in(later)
  flags = left.count(it => it is :flag(_, _))
  days_out = later.bookings().sum(it => (it.turn.from - it.job.requested).abs())
  (flags, left.size - flags, later.cost(), marked_metres > 0, days_out, marked_metres)
}

test "each job's mark is on the model's date, and none beats the first suggestion" (scene: Scene) {
  set_time_limit(120s)
  rules = Policy { merge_gap: scene.gap, resurfacing_days: scene.resurfacing }
  (before, today) = (plan.coordinated(street_of(scene), rules), day_zero + scene.this_week * 5 - 40)
  scores = suggestions(before, rules, today).map(it => {
    later = moves.after(before, it.moves, rules)
    expect keeps_promises(before, later, today)
    expect it.flags_cleared + it.mended() == troubles_in(before).size - troubles_in(later).size
    marks = later.street.jobs.filter(
      job => job.digs_alone
        and before.street.jobs.any(was => was.id == job.id and not was.digs_alone)
    )
    expect marks.map(job => job.id) == if it.marks() { [it.movers[0].id] } else { [] }
    score(later, marks.sum(job => job.stretch.size()))
  })

  expect scores.is_sorted()
  for was in before.bookings().filter(it => it.job.permit is none and not it.job.digs_alone) {
    every_day =
      List.filled_by(200, i => day_zero - 30 + i).sorted_by(day => (day - was.job.requested).abs())
    nearest = every_day.first_where(day => {
      mends_harmlessly(
        before,
        with_job(before, marked(Job { ..was.job, pencilled: day }), rules),
        today,
      )
    })

    expect marking(before, was, rules, today)?.to.period.from == nearest
    if nearest is some(day) {
      later = with_job(before, marked(Job { ..was.job, pencilled: day }), rules)
      expect scores.first() is some(best) and best <= score(later, was.job.stretch.size())
    }
  }
}

test "no shorter move of an opening would mend something, if its crews kept their turns" (
  scene: Scene,
) {
  set_time_limit(120s)
  rules = Policy { merge_gap: scene.gap, resurfacing_days: scene.resurfacing }
  (before, today) = (plan.coordinated(street_of(scene), rules), day_zero + scene.this_week * 5 - 40)
  for dig in before.digs.filter(it => not it.opening.is_issued()) {
    offered = least_moves(before, dig, rules, today).map(it => it.moves)
    for count in List.filled_by(200, i => i - 100).sorted_by(it => it.abs()) {
      chosen =
        moves.shift(before, :opening(dig.opening.jobs[0].id), count) else panic("it can move")
      if offered.has(chosen) { break }
      later = moves.after(before, chosen, rules)
      is_whole = later.digs.any(
        it => it.opening.days == dig.opening.days.shifted(count)
          and it.opening.jobs.map(job => job.id) == dig.opening.jobs.map(job => job.id)
      )
      expect not (is_whole and mends_harmlessly(before, later, today))
    }
  }
}

type Crowd = List<Request> where 5 <= it.size <= 8

// The jobs are strung out along the road, so that a merge can run on from one to the next.
test "an idea has the same result in its vicinity as on the whole street" (
  scene: Scene,
  crowd: Crowd,
) {
  set_time_limit(120s)
  rules = Policy { merge_gap: scene.gap, resurfacing_days: scene.resurfacing }
  street = street_of(Scene { ..scene, requests: crowd })
  jobs = street.jobs.map(it => {
    from = it.id * 4 + it.stretch.from % 3
    Job {
      ..it,
      stretch: Span { from, to: from + 5 + it.stretch.size() % 4 },
      leeway: it.leeway * 3,
    }
  })

  before = plan.coordinated(Street { ..street, jobs }, rules)
  for was in before.bookings() {
    for count in -30..=30 by 6 {
      chosen = moves.shift(before, :job(was.job.id), count) else continue
      idea = Idea { movers: [was.job], moves: chosen }
      expect try_nearby(before, idea, rules, 0) == try_out(before, idea, rules, 0)
    }
  }
}
