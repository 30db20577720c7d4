import ../helpers { job, paving, street_with }

test "an exemption lapses if the job grows, changes street or loses its repaving project" {
  var grown = office(), moved = office(), unpaved = office()
  grown.edit_job(1, job(1, 100, 201))
  other = moved.save_street(Street { ..street_with([]), id: unsaved, name: "Other Street" })
  moved.edit_job(other, job(1, 100, 200))
  unpaved.remove_paving(2)
  for register in [grown, moved, unpaved] {
    expect register.jobs().map(it => it.exemptions.size) == [0]
  }
}

test "an exemption is kept just when the edited job stays inside the road that was approved" {
  (from, to) = (each(0, 99, 100, 101), each(199, 200, 201))
  var register = office()
  register.edit_job(1, job(1, from, to))
  expect register.jobs()[0].exemptions.has(leak) == (from >= 100 and to <= 200)
}

test "a job that's shortened doesn't get its exemption back by growing again" {
  var register = office()
  register.edit_job(1, job(1, 150, 200))
  register.edit_job(1, job(1, 100, 200))
  expect register.jobs()[0].exemptions == []
}

test "a job's exemptions from two projects are recorded and withdrawn one at a time" {
  var register = office()
  second = Exemption { ..leak, paving_id: register.save_paving(1, paving(unsaved, 0, 150, 50)) }
  register.exempt(1, second)
  expect register.jobs()[0].exemptions == [leak, second]
  register.revoke(1, leak.paving_id)
  expect register.jobs()[0].exemptions == [second]
}

test "an exemption is kept just when the edited repaving takes in no more of the job's road" {
  (from, to) = (each(0, 119, 120, 121), each(179, 180, 181, 500))
  var register = office()
  _ = register.save_paving(1, paving(2, 120, 180, 0))
  other = Exemption { ..leak, paving_id: register.save_paving(1, paving(unsaved, 0, 500, 50)) }
  register.exempt(1, other)
  _ = register.save_paving(1, paving(2, from, to, 7))
  expect register.jobs()[0].exemptions
    == if from >= 120 and to <= 180 { [leak, other] } else { [other] }
}

test "repaving that changes only beside an exempt job, or leaves it, keeps the exemption" {
  (from, to) = each((100, 200), (0, 1000), (300, 600))
  var register = office()
  _ = register.save_paving(1, paving(2, from, to, 0))
  expect register.jobs()[0].exemptions == [leak]
}
