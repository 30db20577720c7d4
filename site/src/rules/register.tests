import ./helpers {
  Sketch, Small, day_zero, job, jobs_from, leak_exemption, paving, register_with, street_with,
}
import ./advice/following
import ./plan

const leak = leak_exemption(2)

// Street 1 has repaving project 2, and job 1, which has been moved and is exempt from it.
fn office() -> Register {
  var register = Register.empty()
  street = register.save_street(Street { ..street_with([]), id: unsaved })
  _ = register.save_paving(street, paving(unsaved, 0, 500, 0))
  id = register.save_job(street, Job { ..job(1, 100, 200), id: unsaved })
  register.adjust([Adjustment.move_job(id, day_zero + 30)])
  register.exempt(id, leak)
  register
}

test "editing a job keeps its place and its exemption" {
  var register = office()
  _ = register.save_job(1, job(1, 120, 200, depth: 90))
  expect register.jobs()
    == [Job { ..job(1, 120, 200, depth: 90), pencilled: day_zero + 30, exemptions: [leak] }]
}

test "a new requested date puts the job there" {
  var register = office()
  _ = register.save_job(1, job(1, 100, 200, start: 60))
  expect register.jobs()[0].pencilled == day_zero + 60
}

test "an exemption lapses if the job grows, changes street or loses its repaving project" {
  var grown = office(), moved = office(), unpaved = office()
  _ = grown.save_job(1, job(1, 100, 201))
  other = moved.save_street(Street { ..street_with([]), id: unsaved, name: "Other Street" })
  _ = moved.save_job(other, job(1, 100, 200))
  unpaved.remove_paving(2)
  for register in [grown, moved, unpaved] {
    expect register.jobs().map(it => it.exemptions.size) == [0]
  }
}

test "nothing can run past the end of its street" {
  var register = office()
  expect register.save_job(1, job(1, 900, 1001)) fails :past_the_end(1000)
  expect register.save_paving(1, paving(2, 900, 1001, 0)) fails :past_the_end(1000)
  expect register.save_street(Street { ..street_with([]), id: 1, length: 499 }) fails :too_short(
    500
  )
  expect register == office()
}

test "names that differ only in case are the same" {
  var register = office()
  expect register.save_street(Street {
    ..street_with([]),
    id: unsaved,
    name: "test street",
  }) fails :name_taken

  _ = register.save_job(1, Job { ..job(unsaved, 0, 10), applicant: "APPLICANT 1" })
  expect register.applicants() == ["Applicant 1"]
}

table Space | text: Str {
  plain     | " "
  no_break  | "\u{a0}"
  narrow    | "\u{202f}"
  figure    | "\u{2007}"
  thin      | "\u{2009}"
  wide      | "\u{3000}"
  tab       | "\t"
}

// "North gate Gas", with any run of spaces or none at each of its two gaps.
data Typed { first_gap: List<Space>, second_gap: List<Space>, is_shouted: Bool }

fn Typed.name(self) -> Name {
  (first, second) =
    (@first_gap.map(it => it.text).join(""), @second_gap.map(it => it.text).join(""))
  name = "North{first}gate{second}Gas"
  if @is_shouted { name.upper_ascii() } else { name }
}

fn Typed.word_breaks(self) -> (Bool, Bool) { (@first_gap.is_empty(), @second_gap.is_empty()) }

test "two names are the same just when they have the same words" (one: Typed, other: Typed) {
  is_same = one.word_breaks() == other.word_breaks()
  var register = Register.empty()
  street = Street { ..street_with([]), id: unsaved, name: one.name() }
  id = register.save_street(street)
  for name in [one.name(), other.name()] {
    _ = register.save_job(id, Job { ..job(unsaved, 0, 10), applicant: name })
  }

  expect register.jobs().map(it => it.applicant)
    == [one.name(), if is_same { one.name() } else { other.name() }]
  second = Street { ..street, name: other.name() }
  if is_same {
    expect register.save_street(second) fails :name_taken
  } else {
    _ = register.save_street(second)
  }
}

test "two streets of an older plan whose names differ only in their spaces can still be edited" {
  twin = Street { ..street_with([]), id: 99, name: "Test  Street" }
  var register = Register.holding([street_with([]), twin], 1, 101) else panic("they're sound")
  _ = register.save_street(Street { ..twin, rate: 5 })
  expect register.streets.map(it => it.rate) == [1000, 5]
  expect register.save_street(Street { ..twin, name: "Test Street" }) fails :name_taken
}

test "what has been deleted can't be changed" {
  var register = office()
  register.remove_paving(2)
  expect register.exempt(1, leak) fails :gone
  register.remove_job(1)
  expect register.save_job(1, job(1, 0, 10)) fails :gone
}

test "a register reads back, and a damaged one doesn't" {
  text = json.encode(office())
  expect read(text) == office()
  expect read("\{}") is none
  for (good, bad) in [
    (`"length":1000`, `"length":300`),
    (`"next_job_id":2`, `"next_job_id":1`),
    (`"paving_id":2`, `"paving_id":3`),
    (`"from":100`, `"from":200`),
    (`"Gas leak"`, `" "`),
  ] {
    expect text.contains(good) and read(text.replace(good, bad)) is none
  }
}

data Unchecked { streets: List<Street>, next_job_id: Int, next_id: Int }
Unchecked is Json

fn are_distinct_and_issued(ids: [Int], next_id: Int) -> Bool {
  Set.of(ids).size == ids.size and ids.all(id => unsaved < id < next_id)
}

test "saved text is read just when its ids are distinct and issued" {
  // Each id in turn is given every value, from one that's too low to one that hasn't been issued.
  var ids = [1, 2, 3, 4, 5, 1, 2, 3]
  ids[each(0..8)] = each(0..=7)
  pavings = [paving(ids[2], 0, 10, 0), paving(ids[3], 0, 10, 0), paving(ids[4], 0, 10, 0)]
  jobs = [job(ids[5], 0, 10), job(ids[6], 0, 10), job(ids[7], 0, 10)]
  streets: List<Street> = [
    Street { ..street_with(jobs[..2], pavings: pavings[..2]), id: ids[0] },
    Street { ..street_with(jobs[2..], pavings: pavings[2..]), id: ids[1] },
  ]

  job_ids = streets.flat_map(street => street.jobs.map(it => it.id))
  other_ids = streets.flat_map(street => street.pavings.map(it => it.id) + [street.id])
  is_valid = are_distinct_and_issued(job_ids, 7) and are_distinct_and_issued(other_ids, 7)
  text = json.encode(Unchecked { streets, next_job_id: 7, next_id: 7 })
  expect (read(text) is not none) == is_valid
  expect read(text) == Register.holding(streets, 7, 7)
}

test "a new street or job brings no works or exemptions with it" {
  var register = office()
  _ = register.save_street(Street { ..register.streets[0], id: unsaved, name: "Other Street" })
  _ = register.save_job(1, Job { ..job(unsaved, 0, 500), exemptions: [leak] })
  expect register.streets.map(it => (it.jobs.size, it.pavings.size)) == [(2, 1), (0, 0)]
  expect register.jobs().map(it => it.exemptions.size) == [1, 0]
}

test "an exemption is kept just when the edited job stays inside the road that was approved" {
  (from, to) = (each(0, 99, 100, 101), each(199, 200, 201))
  var register = office()
  _ = register.save_job(1, job(1, from, to))
  expect register.jobs()[0].exemptions.has(leak) == (from >= 100 and to <= 200)
}

test "a job that's shortened doesn't get its exemption back by growing again" {
  var register = office()
  _ = register.save_job(1, job(1, 150, 200))
  _ = register.save_job(1, job(1, 100, 200))
  expect register.jobs()[0].exemptions == []
}

test "a job's exemptions from two projects are recorded and withdrawn one at a time" {
  var register = office()
  second = Exemption { ..leak, paving_id: register.save_paving(1, paving(unsaved, 0, 150, 50)) }
  register.exempt(1, second)
  expect register.jobs()[0].exemptions == [leak, second]
  register.revoke(1, leak.paving_id)
  expect register.jobs()[0].exemptions == [second]
}

test "an exemption is kept just when the edited repaving takes in no more of the job's road" {
  (from, to) = (each(0, 119, 120, 121), each(179, 180, 181, 500))
  var register = office()
  _ = register.save_paving(1, paving(2, 120, 180, 0))
  other = Exemption { ..leak, paving_id: register.save_paving(1, paving(unsaved, 0, 500, 50)) }
  register.exempt(1, other)
  _ = register.save_paving(1, paving(2, from, to, 7))
  expect register.jobs()[0].exemptions
    == if from >= 120 and to <= 180 { [leak, other] } else { [other] }
}

test "repaving that changes only beside an exempt job, or leaves it, keeps the exemption" {
  (from, to) = each((100, 200), (0, 1000), (300, 600))
  var register = office()
  _ = register.save_paving(1, paving(2, from, to, 0))
  expect register.jobs()[0].exemptions == [leak]
}

test "a file whose ids have run out refuses new records, and can still be edited" {
  var register =
    Register.holding(office().streets, 1_000_000_000, 1_000_000_000) else panic("it's sound")
  before = copy register
  expect register.save_job(1, job(unsaved, 0, 10)) fails :out_of_ids
  expect register.save_paving(1, paving(unsaved, 0, 10, 0)) fails :out_of_ids
  expect register.save_street(Street {
    ..street_with([]),
    id: unsaved,
    name: "Other Street",
  }) fails :out_of_ids

  expect register == before
  expect register.save_job(1, job(1, 0, 10)) == 1
}

// Everything that the clerk can do to a street, short of replacing the plan.
type Step =
  | add(Sketch)
  | rewrite(job: Small, Sketch)
  | move(job: Small, week: Small)
  | delete(job: Small)
  | mark(job: Small, Bool)
  | exempt(job: Small)
  | issue(job: Small)
  | withdraw(job: Small)
  | set_rate(Small)
  | set_policy(gap: Small, resurfacing: Small)
  | repave(week: Small)
  | coordinate
  | delete_street

fn plan_of(register: Register) -> plan.StreetPlan {
  plan.coordinated(register.streets[0], register.policy)
}

fn issue_opening_of(edit register: Register, job_id: Int) {
  ids = plan_of(register).dig_with(job_id)?.opening.jobs.map(it => it.id) else panic("it's there")
  register.issue(100, ids)
}

// It never withdraws the permit that's `kept`.
fn take_step(edit register: Register, step: Step, kept: Permit?) {
  jobs = register.jobs()
  match step {
    :add(sketch) => _ = register.save_job(100, Job { ..jobs_from([sketch])[0], id: unsaved })
    :rewrite(n, sketch) =>
      _ = register.save_job(100, Job { ..jobs_from([sketch])[0], id: jobs[n % jobs.size].id })
    :move(n, week) =>
      register.adjust([Adjustment.move_job(jobs[n % jobs.size].id, day_zero + week * 7)])
    :delete(n) => register.remove_job(jobs[n % jobs.size].id)
    :mark(n, digs_alone) => register.set_mark(jobs[n % jobs.size].id, digs_alone)
    :exempt(n) => register.exempt(jobs[n % jobs.size].id, leak)
    :issue(n) => issue_opening_of(edit register, jobs[n % jobs.size].id)
    :withdraw(n) => if jobs[n % jobs.size].permit is some(permit) and permit != kept {
      register.withdraw(100, permit)
    }
    :set_rate(rate) => _ = register.save_street(Street { ..street_with([]), rate })
    :set_policy(merge_gap, resurfacing_days) => register.policy = Policy {
      merge_gap,
      resurfacing_days,
    }
    :repave(week) => _ = register.save_paving(100, paving(2, 0, 9, week * 7))
    :coordinate => following.follow_all(edit register, day_zero)
    :delete_street => register.remove_street(100)
  }
}

// The id, the days, the charge and the cost alone of each job in job 1's opening.
fn terms_of_job_1(register: Register) -> List<(Int, Span, Span, Int, Int)>? {
  street = try register.streets.first()
  plan_of(register).dig_with(1)?.bookings.map(it => {
    (it.job.id, it.turn, it.open, it.charge, plan.cost_alone(it.job, street, register.policy))
  })
}

test "whatever else the clerk does, an issued opening keeps its jobs, dates and charges" (
  first: Sketch,
  others: List<Sketch>,
  steps: List<Step>,
  is_marked: Bool,
) {
  street = street_with(jobs_from([first] + others), pavings: [paving(2, 0, 9, 60)])
  var register = register_with(street)
  register.set_mark(1, is_marked)
  shown = terms_of_job_1(register)
  issue_opening_of(edit register, 1)
  permit = register.jobs()[0].permit
  expect terms_of_job_1(register) == shown
  for step in steps {
    before = copy register
    take_step(edit register, step, permit) catch _ { expect register == before }
    expect terms_of_job_1(register) == shown
  }

  expect read(json.encode(register)) == register
}

test "an issued job can't be moved, edited or deleted until its permit is withdrawn" {
  var register = office()
  register.issue(1, [1])
  expect register.adjust([Adjustment.move_job(1, day_zero)]) fails :issued
  expect register.save_job(1, job(1, 100, 200)) fails :issued
  expect register.remove_job(1) fails :issued
  expect register.remove_street(1) fails :has_permits

  permit = register.jobs()[0].permit else panic("it's issued")
  register.withdraw(1, permit)
  expect register.streets == office().streets
  expect register.withdraw(1, permit) fails :overtaken
  register.remove_street(1)
  expect register.streets.is_empty()
}

// Job 1 asked for day 0, and was moved to day 30.
test "a permit keeps the projects that lie ahead of its jobs, as they were" {
  var register = office()
  ahead = register.save_paving(1, paving(unsaved, 199, 300, 20))
  _ = register.save_paving(1, paving(unsaved, 200, 300, 50))
  register.issue(1, [1])
  register.remove_paving(ahead)
  expect read(json.encode(register))?.jobs()[0].permit?.pavings == [paving(ahead, 199, 300, 20)]
}

test "a file is refused if its next permit could have an old one's id" {
  var register = office()
  register.issue(1, [1])
  text = json.encode(register)
  expect read(text) == register and read(text.replace(`"next_id":4`, `"next_id":3`)) is none
}

test "a plan from before there were permits or marks opens with none" {
  text = `{"office":"A","policy":{"merge_gap":7,"resurfacing_days":4},"streets":[{"id":1,`
    + `"name":"B","length":600,"rate":10000,"jobs":[{"id":1,"title":"C","applicant":"D",`
    + `"utility":"gas","stretch":{"from":0,"to":9},"depth":50,"work_days":2,"requested":20000,`
    + `"leeway":0,"pencilled":20000,"exemptions":[]}],"pavings":[]}],"next_job_id":2,"next_id":2}`
  expect read(text)?.jobs().map(it => (it.is_issued(), it.digs_alone)) == [(false, false)]
}

test "a permit from before there were waivers keeps its charge until it's withdrawn" {
  street = street_with([job(1, 0, 100)], pavings: [paving(2, 0, 500, 20)])
  var register = register_with(street)
  old_permit = `"permit":{"id":7,"rate":1000,"policy":{"merge_gap":7,"resurfacing_days":4}},`
  text =
    json.encode(register).replace(`"permit":null,`, "").replace(`"depth"`, old_permit + `"depth"`)
  register = read(text) else panic("it opens")
  expect terms_of_job_1(register)?.map(it => (it.3, it.4)) == [(100_000, 100_000)]
  register.withdraw(100, register.jobs()[0].permit else panic("it's issued"))
  expect terms_of_job_1(register)?.map(it => (it.3, it.4)) == [(0, 0)]
}

test "a mark lasts through edits, moves and a permit, which fixes it" {
  var register = office()
  register.set_mark(1, true)
  other = register.save_street(Street { ..street_with([]), id: unsaved, name: "Other Street" })
  _ = register.save_job(other, job(1, 0, 300, start: 60))
  register.adjust([Adjustment.move_job(1, day_zero)])
  register.issue(other, [1])
  expect register.set_mark(1, false) fails :issued
  register.withdraw(other, register.jobs()[0].permit else panic("it's issued"))
  expect read(json.encode(register))?.jobs().map(it => it.digs_alone) == [true]

  register.set_mark(1, false)
  expect register.jobs().map(it => it.digs_alone) == [false]
  expect register.set_mark(2, true) fails :gone
}
