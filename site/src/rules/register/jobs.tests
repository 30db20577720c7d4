import ../helpers { day_zero, job, street_with }

test "editing a job keeps its place and its exemption" {
  var register = office()
  register.edit_job(1, job(1, 120, 200, depth: 90))
  expect register.jobs()
    == [Job { ..job(1, 120, 200, depth: 90), pencilled: day_zero + 30, exemptions: [leak] }]
}

test "a new requested date puts the job there" {
  var register = office()
  register.edit_job(1, job(1, 100, 200, start: 60))
  expect register.jobs()[0].pencilled == day_zero + 60
}

test "a mark lasts through edits, moves and a permit, which fixes it" {
  var register = office()
  register.set_mark(1, true)
  other = register.save_street(Street { ..street_with([]), id: unsaved, name: "Other Street" })
  register.edit_job(other, job(1, 0, 300, start: 60))
  register.adjust([Adjustment.move_job(1, day_zero)])
  register.issue(other, [1])
  expect register.set_mark(1, false) fails :issued
  register.withdraw(other, register.jobs()[0].permit else panic("it's issued"))
  expect read(json.encode(register))?.jobs().map(it => it.digs_alone) == [true]

  register.set_mark(1, false)
  expect register.jobs().map(it => it.digs_alone) == [false]
  expect register.set_mark(2, true) fails :gone
}
