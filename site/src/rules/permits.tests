import ./adjustments { Adjustment }
import ./baseline
import ./helpers {
  Sketch, Small, day_zero, job, jobs_from, leak_exemption, paving, register_with, street_with,
}
import ./register { unsaved }
import ./warnings
import ./works { Street }

fn office(jobs: [Job]) -> Register {
  register_with(street_with(jobs, pavings: [paving(9, 0, 500, -30), paving(8, 3, 9, 80)]))
}

fn plans_of(held: Register) -> List<StreetPlan> {
  held.streets.map(street => plan.coordinated(street, held.policy))
}

// Each opening as it's planned, and each job as it would be alone.
fn figures(held: Register) -> List<List<(Int, Int, Int, Int)>> {
  digs = plans_of(held)[0].digs + baseline.for_street(held.streets[0], held.policy).digs
  digs.map(dig => dig.bookings.map(it => (it.job.id, it.turn.from, it.open.to, it.charge))).sorted()
}

test "issuing what has begun fixes just that, and changes no opening's jobs, dates or charges" (
  sketches: List<Sketch>,
  this_week: Small,
) {
  var held = office(jobs_from(sketches))
  (before, today) = (figures(held), day_zero + this_week * 7)
  shown = overdue(plans_of(held), today)
  expect warnings.listed(:passed_start, plans_of(held), today).size == shown.sum(
    it => it.lines.count(line => line.turn.from < today and line.turn.from != line.job.requested)
  )
  issue(edit held, shown)
  expect warnings.listed(:passed_start, plans_of(held), today).is_empty()
  expect figures(held) == before and overdue(plans_of(held), today).is_empty()
  for dig in plans_of(held)[0].digs {
    expect dig.opening.is_issued() == (dig.opening.days.from < today)
  }
}

// What another tab may do after the clerk has seen the openings, and whether that alters their
// terms.
table Change                      | alters_terms: Bool {
  move_the_deepest_job            | true
  delete_a_job                    | true
  add_a_job_that_merges           | true
  edit_a_job                      | true
  raise_the_rate                  | true
  lengthen_resurfacing            | true
  issue_an_opening                | true
  delete_the_street               | true
  mark_a_job                      | true
  delete_a_waiver                 | true
  move_a_job_within_its_turn      | false
  shorten_the_gap                 | false
  move_repaving_that_still_waives | false
  exempt_a_job                    | false
  add_a_job_elsewhere             | false
}

fn make(edit held: Register, change: Change) {
  match change {
    :move_the_deepest_job => held.adjust([Adjustment.move_job(1, day_zero + 1)])
    :delete_a_job => held.remove_job(2)
    :add_a_job_that_merges => _ = held.add_job(100, job(unsaved, 0, 10))
    :edit_a_job => held.edit_job(100, job(2, 50, 150, depth: 90))
    :raise_the_rate => _ = held.save_street(Street { ..street_with([]), rate: 1001 })
    :lengthen_resurfacing => held.policy.resurfacing_days = 5
    :issue_an_opening => held.issue(100, [1, 2])
    :delete_the_street => held.remove_street(100)
    :mark_a_job => held.set_mark(3, true)
    :delete_a_waiver => held.remove_paving(8)
    :move_a_job_within_its_turn => held.adjust([Adjustment.move_job(2, day_zero + 1)])
    :shorten_the_gap => held.policy.merge_gap = 6
    :move_repaving_that_still_waives => held.adjust([Adjustment.move_paving(8, day_zero + 81)])
    :exempt_a_job => held.exempt(1, leak_exemption(9))
    :add_a_job_elsewhere => _ = held.add_job(100, job(unsaved, 150, 160))
  }
}

test "permits are refused just when a job, a date, a charge or the last closed day has changed" {
  var held = office([job(1, 0, 100, depth: 150), job(2, 50, 150), job(3, 300, 400, start: -5)])
  shown = unissued(plans_of(held))
  change = each(Change.all)
  make(edit held, change)
  if change.alters_terms {
    expect issue(edit held, shown) fails :overtaken
  } else {
    issue(edit held, shown)
  }

  expect held.jobs().any(it => it.id == 3 and it.is_issued()) == not change.alters_terms
}
