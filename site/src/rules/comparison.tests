// The totals and the tables, against a slow model that counts metre by metre and day by day. It
// takes the openings' members from the plan, since those are proved, and works out all the rest.
import ./baseline
import ./helpers { Sketch, Small, day_zero, jobs_from, leak_exemption, paving, street_with }
import ./letters
import ./plan { Booking }
import ./register { Register }
import ./works { Job, Paving, Permit, Street }

type Rate = Int where 0 <= it <= 1000
type Sketches = List<Sketch> where it.size <= 8

data StreetSketch {
  jobs: Sketches,
  rate: Rate,
  paving: Sketch,
  next_paving: Sketch,
  dragged: Small,
  issued: Small,
}

fn old_permit(id: Int) -> Permit {
  pavings: List<Paving> = if id % 2 == 0 { [] } else { [paving(99, 3, 15, 80)] }
  Permit { id, rate: 700 + id, policy: Policy { resurfacing_days: id % 7 }, pavings }
}

fn paving_from(sketch: Sketch, id: Int, start: Int) -> Paving {
  paving(id, sketch.from, sketch.from + sketch.metres + 1, start)
}

// An older plan may have any of these for one applicant.
const endings: List<Text> = [" Works", "  works", "\u{a0}Works"]

fn is_for(job: Job, applicant: Str) -> Bool { (job.id % 2 == 0) == applicant.starts_with("Even") }

// Two applicants share the jobs. Every third job has been dragged, every fourth is exempt and every
// fifth is marked. Some may hold one of two permits, from when the rate, the policy and the
// repaving were different.
fn street_from(sketch: StreetSketch, id: Int) -> Street {
  paving_id = id + 10
  pavings = [
    paving_from(sketch.paving, paving_id, sketch.paving.week * 7),
    paving_from(sketch.next_paving, id + 12, 50 + sketch.next_paving.week * 9),
  ]
  jobs = jobs_from(sketch.jobs).map(it => Job {
    ..it,
    id: id * 10 + it.id,
    applicant: (if it.id % 2 == 0 { "Even" } else { "Odd" }) + endings[(id + it.id) % 3],
    pencilled: it.requested + if it.id % 3 == 0 { sketch.dragged * 5 - 30 } else { 0 },
    exemptions: if it.id % 4 == 0 { [leak_exemption(paving_id)] } else { [] },
    digs_alone: (it.id + sketch.dragged) % 5 == 0,
    permit: if it.id * 2 <= sketch.issued { some(old_permit(id * 20 + it.id % 2)) } else { none },
  })

  Street { ..street_with(jobs, pavings: pavings), id, rate: sketch.rate }
}

fn digs_metre(job: Job, metre: Int) -> Bool { job.stretch.from <= metre and metre < job.stretch.to }

// The metres that would be waived for an opening of these jobs.
fn modelled_waiver(group: [Job], street: Street, policy: Policy) -> Set<Int> {
  resurfacing_days = (group[0].permit?.policy else policy).resurfacing_days
  last_closed_day = group[0].pencilled + group.sum(it => it.work_days) + resurfacing_days - 1
  var waived = Set<Int>()
  for project in (group[0].permit?.pavings else street.pavings) {
    for days_between in 0..=60 {
      if project.start != last_closed_day + days_between + 1 { continue }
      for metre in project.stretch.from..project.stretch.to { waived.add(metre) }
    }
  }

  waived
}

// Each group is an opening's jobs, in their order of work. No sketch goes past 25 m.
fn modelled(groups: [List<Job>], street: Street, policy: Policy) -> Totals {
  var closed = Set<Int>(), cost = 0, flagged_jobs = 0
  for group in groups {
    day = group[0].pencilled
    var rate = street.rate, resurfacing_days = policy.resurfacing_days
    if group[0].permit is some(permit) {
      (rate, resurfacing_days) = (permit.rate, permit.policy.resurfacing_days)
    }

    reopening = day + group.sum(it => it.work_days) + resurfacing_days
    for closed_day in day..reopening { closed.add(closed_day) }
    waived = modelled_waiver(group, street, policy)
    for metre in 0..25 {
      if group.any(it => digs_metre(it, metre)) and not waived.has(metre) { cost += rate }
    }

    // The no-dig period outlasts every sketch, so only its beginning matters here.
    var first_day = day
    for job in group {
      is_flagged = street.pavings.any(repaving => {
        is_on_it = any metre in repaving.stretch.from..repaving.stretch.to {
          digs_metre(job, metre)
        }

        is_exempt = job.exemptions.any(it => it.paving_id == repaving.id)
        is_on_it and any open_day in first_day..reopening {
          is_paving_day = open_day < repaving.start + repaving.work_days
          open_day >= repaving.start and (is_paving_day or not is_exempt)
        }
      })

      if is_flagged { flagged_jobs += 1 }
      first_day += job.work_days
    }
  }

  Totals { openings: groups.size, closure_days: closed.size, cost, flagged_jobs }
}

fn modelled_together(planned: StreetPlan, policy: Policy) -> Totals {
  modelled(planned.digs.map(dig => dig.opening.jobs), planned.street, policy)
}

fn modelled_baseline(street: Street, policy: Policy) -> Totals {
  modelled(street.jobs.map(it => [Job { ..it, pencilled: it.requested }]), street, policy)
}

fn is_clashing(booking: Booking, plans: [StreetPlan]) -> Bool {
  own = plans.first_where(it => it.street.jobs.has(booking.job)) else panic("it has a street")
  others = own.digs.filter(dig => not dig.bookings.has(booking)).flat_map(dig => dig.bookings)
  others.any(other => {
    (any metre in 0..25 {
      digs_metre(booking.job, metre) and digs_metre(other.job, metre)
    }) and any day in booking.open.from..booking.open.to { other.open.has(day) }
  })
}

fn is_offered_the_past(booking: Booking, today: Int) -> Bool {
  booking.turn.from < today and booking.turn.from != booking.job.requested
}

fn both(a: Totals, b: Totals) -> Totals {
  Totals {
    openings: a.openings + b.openings,
    closure_days: a.closure_days + b.closure_days,
    cost: a.cost + b.cost,
    flagged_jobs: a.flagged_jobs + b.flagged_jobs,
  }
}

test "the totals and each street's row agree with the model" (
  a: StreetSketch,
  b: StreetSketch,
  merge_gap: Small,
  resurfacing_days: Small,
) {
  policy = Policy { merge_gap, resurfacing_days }
  streets = [street_from(a, 1), street_from(b, 2)]
  plans = streets.map(it => plan.coordinated(it, policy))
  together = plans.map(it => modelled_together(it, policy))
  base = streets.map(it => modelled_baseline(it, policy))
  expect totals(plans) == both(together[0], together[1])
  expect totals(streets.map(it => baseline.for_street(it, policy))) == both(base[0], base[1])
  expect street_row(plans[1], policy) == StreetRow {
    id: 2,
    street: "Test Street",
    baseline_days: base[1].closure_days,
    planned_days: together[1].closure_days,
    baseline_cost: base[1].cost,
    planned_cost: together[1].cost,
    saving: base[1].cost - together[1].cost,
  }
}

test "each job's waived metres, and what its opening saves by sharing, agree with the model" (
  sketch: StreetSketch,
) {
  (street, policy) = (street_from(sketch, 1), Policy {})
  for dig in plan.coordinated(street, policy).digs {
    waived = modelled_waiver(dig.opening.jobs, street, policy)
    var saved = 0
    for metre in 0..25 {
      crew = dig.opening.jobs.count(it => digs_metre(it, metre))
      if crew > 1 and not waived.has(metre) {
        saved += (crew - 1) * (dig.opening.jobs[0].permit?.rate else street.rate)
      }
    }

    expect dig.saved_by_sharing(street) == saved
    for booking in dig.bookings {
      expect booking.metres_waived == List
        .filled_by(25, metre => metre)
        .count(it => digs_metre(booking.job, it) and waived.has(it))
    }
  }
}

test "the applicants' rows and letters account for every job and every cent" (
  a: StreetSketch,
  b: StreetSketch,
  this_week: Small,
) {
  today = day_zero + this_week * 7
  streets = [street_from(a, 1), street_from(b, 2)]
  office = Register.holding(streets, 100, 100) else panic("the streets are sound")
  plans = streets.map(it => plan.coordinated(it, office.policy))
  (rows, names) = (applicant_rows(plans, office.policy), Applicants(streets).names())
  expect rows.map(it => it.applicant) == names
  expect rows.size == Set.of(office.jobs().map(it => it.id % 2)).size
  expect rows.sum(it => it.planned_cost)
    == plans.sum(it => modelled_together(it, office.policy).cost)
  expect rows.sum(it => it.baseline_cost)
    == streets.sum(it => modelled_baseline(it, office.policy).cost)

  drafts = letters.drafts(plans, office, today)
  expect drafts.map(it => it.applicant)
    == names.filter(name => office.jobs().any(it => is_for(it, name) and it.permit is none))

  for row in rows {
    own = plans.flat_map(it => it.bookings()).filter(it => is_for(it.job, row.applicant))
    expect row.jobs == own.size and row.moved == own.count(it => it.turn.from != it.job.requested)
    expect row.planned_cost == own.sum(it => it.charge)
    expect row.baseline_cost == streets.sum(street => {
      jobs = street.jobs.filter(it => is_for(it, row.applicant))
      modelled_baseline(Street { ..street, jobs }, office.policy).cost
    })

    expect row.saving == row.baseline_cost - row.planned_cost

    letter = drafts.first_where(it => it.applicant == row.applicant) else continue
    waiting = own.filter(it => it.job.permit is none)
    expect letter.items.map(it => (it.job.id, it.shift, it.charge)).sorted()
      == waiting.map(it => (it.job.id, it.turn.from - it.job.requested, it.charge)).sorted()
    expect letter.needs_attention() == waiting.any(it => {
      not it.flags.is_empty()
        or is_clashing(it, plans)
        or (it.turn.from - it.job.requested).abs() > it.job.leeway
        or is_offered_the_past(it, today)
    })

    warned = letter.items.filter(item => {
      item.notes.any(it => it.is_warning and it.text.ends_with("has passed."))
    })

    expect warned.map(it => it.job.id).sorted()
      == waiting.filter(it => is_offered_the_past(it, today)).map(it => it.job.id).sorted()
  }
}
