import ./helpers { day_zero, job, leak_exemption, paving, street_with }

const leak = leak_exemption(2)

// Street 1 has repaving project 2, and job 1, which has been moved and is exempt from it.
fn office() -> Register {
  var register = Register.empty()
  street = register.save_street(Street { ..street_with([]), id: unsaved })
  _ = register.save_paving(street, paving(unsaved, 0, 500, 0))
  id = register.add_job(street, Job { ..job(1, 100, 200), id: unsaved })
  register.adjust([Adjustment.move_job(id, day_zero + 30)])
  register.exempt(id, leak)
  register
}

test "nothing can run past the end of its street" {
  var register = office()
  expect register.add_job(1, job(unsaved, 900, 1001)) fails :past_the_end(1000)
  expect register.edit_job(1, job(1, 900, 1001)) fails :past_the_end(1000)
  expect register.save_paving(1, paving(2, 900, 1001, 0)) fails :past_the_end(1000)
  expect register.save_street(Street { ..street_with([]), id: 1, length: 499 }) fails :too_short(
    500
  )
  expect register == office()
}

test "what has been deleted can't be changed" {
  var register = office()
  register.remove_paving(2)
  expect register.exempt(1, leak) fails :gone
  register.remove_job(1)
  expect register.edit_job(1, job(1, 0, 10)) fails :gone
}

test "a register reads back, and a damaged one doesn't" {
  text = json.encode(office())
  expect read(text) == office()
  expect read("\{}") is none
  for (good, bad) in [
    (`"length":1000`, `"length":300`),
    (`"next_job_id":2`, `"next_job_id":1`),
    (`"paving_id":2`, `"paving_id":3`),
    (`"from":100`, `"from":200`),
    (`"Gas leak"`, `" "`),
  ] {
    expect text.contains(good) and read(text.replace(good, bad)) is none
  }
}

data Unchecked { streets: List<Street>, next_job_id: Int, next_id: Int }
Unchecked is Json

fn are_distinct_and_issued(ids: [Int], next_id: Int) -> Bool {
  Set.of(ids).size == ids.size and ids.all(id => unsaved < id < next_id)
}

test "saved text is read just when its ids are distinct and issued" {
  // Each id in turn is given every value, from one that's too low to one that hasn't been issued.
  var ids = [1, 2, 3, 4, 5, 1, 2, 3]
  ids[each(0..8)] = each(0..=7)
  pavings = [paving(ids[2], 0, 10, 0), paving(ids[3], 0, 10, 0), paving(ids[4], 0, 10, 0)]
  jobs = [job(ids[5], 0, 10), job(ids[6], 0, 10), job(ids[7], 0, 10)]
  streets: List<Street> = [
    Street { ..street_with(jobs[..2], pavings: pavings[..2]), id: ids[0] },
    Street { ..street_with(jobs[2..], pavings: pavings[2..]), id: ids[1] },
  ]

  job_ids = streets.flat_map(street => street.jobs.map(it => it.id))
  other_ids = streets.flat_map(street => street.pavings.map(it => it.id) + [street.id])
  is_valid = are_distinct_and_issued(job_ids, 7) and are_distinct_and_issued(other_ids, 7)
  text = json.encode(Unchecked { streets, next_job_id: 7, next_id: 7 })
  expect (read(text) is not none) == is_valid
  expect read(text) == Register.holding(streets, 7, 7)
}

test "a new street or job brings no works or exemptions with it" {
  var register = office()
  _ = register.save_street(Street { ..register.streets[0], id: unsaved, name: "Other Street" })
  _ = register.add_job(1, Job { ..job(unsaved, 0, 500), exemptions: [leak] })
  expect register.streets.map(it => (it.jobs.size, it.pavings.size)) == [(2, 1), (0, 0)]
  expect register.jobs().map(it => it.exemptions.size) == [1, 0]
}

test "a file whose ids have run out refuses new records, and can still be edited" {
  var register =
    Register.holding(office().streets, 1_000_000_000, 1_000_000_000) else panic("it's sound")
  before = copy register
  expect register.add_job(1, job(unsaved, 0, 10)) fails :out_of_ids
  expect register.save_paving(1, paving(unsaved, 0, 10, 0)) fails :out_of_ids
  expect register.save_street(Street {
    ..street_with([]),
    id: unsaved,
    name: "Other Street",
  }) fails :out_of_ids

  expect register == before
  register.edit_job(1, job(1, 0, 10))
  expect register.jobs().map(it => (it.id, it.stretch.to)) == [(1, 10)]
}

test "a file is refused if its next permit could have an old one's id" {
  var register = office()
  register.issue(1, [1])
  text = json.encode(register)
  expect read(text) == register and read(text.replace(`"next_id":4`, `"next_id":3`)) is none
}

test "a plan from before there were permits or marks opens with none" {
  text = `{"office":"A","policy":{"merge_gap":7,"resurfacing_days":4},"streets":[{"id":1,`
    + `"name":"B","length":600,"rate":10000,"jobs":[{"id":1,"title":"C","applicant":"D",`
    + `"utility":"gas","stretch":{"from":0,"to":9},"depth":50,"work_days":2,"requested":20000,`
    + `"leeway":0,"pencilled":20000,"exemptions":[]}],"pavings":[]}],"next_job_id":2,"next_id":2}`
  expect read(text)?.jobs().map(it => (it.is_issued(), it.digs_alone)) == [(false, false)]
}
