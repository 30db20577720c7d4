import ../advice/following
import ../applicants
import ../baseline
import ../helpers { Sketch, Small, day_zero, job, jobs_from, paving, register_with, street_with }
import ../plan

// Everything that the clerk can do to a street, short of replacing the plan.
type Step =
  | add(Sketch)
  | rewrite(job: Small, Sketch)
  | move(job: Small, week: Small)
  | delete(job: Small)
  | mark(job: Small, Bool)
  | exempt(job: Small)
  | issue(job: Small)
  | withdraw(job: Small)
  | set_rate(Small)
  | set_policy(gap: Small, resurfacing: Small)
  | repave(week: Small)
  | coordinate
  | delete_street

fn plan_of(register: Register) -> plan.StreetPlan {
  plan.coordinated(register.streets[0], register.policy)
}

fn issue_opening_of(edit register: Register, job_id: Int) {
  ids = plan_of(register).dig_with(job_id)?.opening.jobs.map(it => it.id) else panic("it's there")
  register.issue(100, ids)
}

// It never withdraws the permit that's `kept`.
fn take_step(edit register: Register, step: Step, kept: Permit?) {
  jobs = register.jobs()
  match step {
    :add(sketch) =>
      _ = applicants.save_job(edit register, 100, Job { ..jobs_from([sketch])[0], id: unsaved })
    :rewrite(n, sketch) => _ = applicants.save_job(edit register, 100, Job {
      ..jobs_from([sketch])[0],
      id: jobs[n % jobs.size].id,
    })
    :move(n, week) =>
      register.adjust([Adjustment.move_job(jobs[n % jobs.size].id, day_zero + week * 7)])
    :delete(n) => register.remove_job(jobs[n % jobs.size].id)
    :mark(n, digs_alone) => register.set_mark(jobs[n % jobs.size].id, digs_alone)
    :exempt(n) => register.exempt(jobs[n % jobs.size].id, leak)
    :issue(n) => issue_opening_of(edit register, jobs[n % jobs.size].id)
    :withdraw(n) => if jobs[n % jobs.size].permit is some(permit) and permit != kept {
      register.withdraw(100, permit)
    }
    :set_rate(rate) => _ = register.save_street(Street { ..street_with([]), rate })
    :set_policy(merge_gap, resurfacing_days) => register.policy = Policy {
      merge_gap,
      resurfacing_days,
    }
    :repave(week) => _ = register.save_paving(100, paving(2, 0, 9, week * 7))
    :coordinate => following.follow_all(edit register, day_zero)
    :delete_street => register.remove_street(100)
  }
}

// The id, the days, the charge and the cost alone of each job in job 1's opening.
fn terms_of_job_1(register: Register) -> List<(Int, Span, Span, Int, Int)>? {
  street = try register.streets.first()
  plan_of(register).dig_with(1)?.bookings.map(it => {
    (it.job.id, it.turn, it.open, it.charge, baseline.cost(it.job, street, register.policy))
  })
}

test "whatever else the clerk does, an issued opening keeps its jobs, dates and charges" (
  first: Sketch,
  others: List<Sketch>,
  steps: List<Step>,
  is_marked: Bool,
) {
  street = street_with(jobs_from([first] + others), pavings: [paving(2, 0, 9, 60)])
  var register = register_with(street)
  register.set_mark(1, is_marked)
  shown = terms_of_job_1(register)
  issue_opening_of(edit register, 1)
  permit = register.jobs()[0].permit
  expect terms_of_job_1(register) == shown
  for step in steps {
    before = copy register
    take_step(edit register, step, permit) catch _ { expect register == before }
    expect terms_of_job_1(register) == shown
  }

  expect read(json.encode(register)) == register
}

test "an issued job can't be moved, edited or deleted until its permit is withdrawn" {
  var register = office()
  register.issue(1, [1])
  expect register.adjust([Adjustment.move_job(1, day_zero)]) fails :issued
  expect register.edit_job(1, job(1, 100, 200)) fails :issued
  expect register.remove_job(1) fails :issued
  expect register.remove_street(1) fails :has_permits

  permit = register.jobs()[0].permit else panic("it's issued")
  register.withdraw(1, permit)
  expect register.streets == office().streets
  expect register.withdraw(1, permit) fails :overtaken
  register.remove_street(1)
  expect register.streets.is_empty()
}

// Job 1 asked for day 0, and was moved to day 30.
test "a permit keeps the projects that lie ahead of its jobs, as they were" {
  var register = office()
  ahead = register.save_paving(1, paving(unsaved, 199, 300, 20))
  _ = register.save_paving(1, paving(unsaved, 200, 300, 50))
  register.issue(1, [1])
  register.remove_paving(ahead)
  expect read(json.encode(register))?.jobs()[0].permit?.pavings == [paving(ahead, 199, 300, 20)]
}

test "a permit from before there were waivers keeps its charge until it's withdrawn" {
  street = street_with([job(1, 0, 100)], pavings: [paving(2, 0, 500, 20)])
  var register = register_with(street)
  old_permit = `"permit":{"id":7,"rate":1000,"policy":{"merge_gap":7,"resurfacing_days":4}},`
  text =
    json.encode(register).replace(`"permit":null,`, "").replace(`"depth"`, old_permit + `"depth"`)
  register = read(text) else panic("it opens")
  expect terms_of_job_1(register)?.map(it => (it.3, it.4)) == [(100_000, 100_000)]
  register.withdraw(100, register.jobs()[0].permit else panic("it's issued"))
  expect terms_of_job_1(register)?.map(it => (it.3, it.4)) == [(0, 0)]
}
