// Carries out one suggestion, or all of them, on the register.
import ../adjustments { Adjustment, is_adjusted }
import ../advice { suggestions }
import ../integrity
import ../plan { StreetPlan }
import ../register { Register, differs_only_at }
import ../works { Job, Policy, Street }
import ./promises { does_no_harm, is_as_shown, is_good_advice }
import ./suggestion { Suggestion }

fn plan_at(register: Register, at: Size) -> StreetPlan {
  plan.coordinated(register.streets[at], register.policy)
}

// The date may have changed since the suggestion was drawn, or another tab may have changed the
// street. So this returns false, and changes nothing, unless it would still be offered.
pub fn follow(edit register: Register, shown: Suggestion, today: Int) -> Bool {
  claim register.streets.size == (old register).streets.size
  claim result == any at, street in (old register).streets {
    street.id == shown.from.street_id
      and suggestions(plan_at(old register, at), (old register).policy, today).has(shown)
  }

  claim if not result { identical(register, old register) }

  // Its street gets the very plan that was checked, and no other street changes.
  claim every at, street in (old register).streets {
    if result and street.id == shown.from.street_id {
      before = plan_at(old register, at)
      if plan.after(before, shown.adjustments, register.policy) returns checked {
        plan_at(register, at) == checked
          and does_no_harm(before, checked, today)
          and is_as_shown(shown, before, checked)
          and has_same_works(street, checked.street)
      }
    } else {
      register.streets[at] == street
    }
  }

  at = register.streets.find_where(it => it.id == shown.from.street_id) else return false
  current = plan_at(register, at)
  if not suggestions(current, register.policy, today).has(shown) { return false }
  prove current.street == register.streets[at]
  prove is_good_advice(shown, current, register.policy, today)
  prove if plan.after(current, shown.adjustments, register.policy) returns checked {
    does_no_harm(current, checked, today) and is_as_shown(shown, current, checked)
  }

  register.adjust_street(at, shown.adjustments)
  prove if plan.after(current, shown.adjustments, register.policy) returns checked {
    identical(plan_at(register, at), checked)
      and does_no_harm(current, checked, today)
      and is_as_shown(shown, current, checked)
  }

  prove every other, street in (old register).streets {
    (street.id == shown.from.street_id) == (other == at)
  }

  true
}

// Each job asks for the same date, with the same leeway, in both plans.
spec fn has_same_terms(one: StreetPlan, other: StreetPlan) -> Bool {
  every a in one.bookings() {
    every b in other.bookings() {
      a.job.id != b.job.id or (a.job.requested == b.job.requested and a.job.leeway == b.job.leeway)
    }
  }
}

proof fn harmless_steps_add_up(
  first: StreetPlan,
  middle: StreetPlan,
  last: StreetPlan,
  today: Int,
) {
  require does_no_harm(first, middle, today) and does_no_harm(middle, last, today)
  require has_same_terms(middle, last)
  claim does_no_harm(first, last, today)
}

proof fn adjustments_keep_the_terms(before: StreetPlan, later: StreetPlan, chosen: [Adjustment]) {
  spec jobs = before.street.jobs

  require integrity.have_different_ids(jobs)
  require plan.books_just(before.digs, jobs) and plan.books_just(later.digs, later.street.jobs)
  require is_adjusted(before.street, later.street, chosen)

  claim has_same_terms(before, later)
}

// The street has the same works as before, and at most its jobs' dates and marks are different. No
// mark is taken off.
spec fn has_same_works(was: Street, now: Street) -> Bool {
  now == Street { ..was, jobs: now.jobs }
    and now.jobs.size == was.jobs.size
    and every i, job in now.jobs {
      job == Job { ..was.jobs[i], pencilled: job.pencilled, digs_alone: job.digs_alone }
        and (job.digs_alone or not was.jobs[i].digs_alone)
    }
}

// All the moves together have done no more harm than any one of them may, and none is left to make.
spec fn is_coordinated(was: Street, now: Street, policy: Policy, today: Int) -> Bool {
  opaque
  if plan.coordinated(was, policy) returns before {
    if plan.coordinated(now, policy) returns later {
      does_no_harm(before, later, today)
        and if suggestions(later, policy, today) returns left { left.is_empty() }
    }
  }
}

// Takes the street's best suggestion until there are none. That ends, since each one adds no flag,
// clash or broken leeway, and leaves either fewer of those or a lower cost.
fn follow_all_at(edit register: Register, at: Size, today: Int) {
  require at < register.streets.size
  claim differs_only_at(old register, register, at)
  claim is_coordinated((old register).streets[at], register.streets[at], register.policy, today)
  claim has_same_works((old register).streets[at], register.streets[at])

  var current = plan_at(register, at)
  spec start = current
  while suggestions(current, register.policy, today).first() is some(best) {
    invariant differs_only_at(old register, register, at)
    invariant identical(current, plan_at(register, at))
    invariant current.street == register.streets[at]
      and plan.books_just(current.digs, current.street.jobs)
    invariant does_no_harm(start, current, today)
    invariant has_same_works((old register).streets[at], register.streets[at])

    later = plan.after(current, best.adjustments, register.policy)
    prove is_good_advice(best, current, register.policy, today)
    prove does_no_harm(current, later, today)
    proof integrity.job_ids_differ_on_a_street(register.streets, at)
    proof adjustments_keep_the_terms(current, later, best.adjustments)
    proof harmless_steps_add_up(start, current, later, today)
    register.adjust_street(at, best.adjustments)
    current = later
  }
}

pub fn follow_all(edit register: Register, today: Int) {
  claim register.streets.size == (old register).streets.size
    and register.policy == (old register).policy
  claim every at, street in register.streets {
    is_coordinated((old register).streets[at], street, register.policy, today)
  }

  claim every at, street in register.streets { has_same_works((old register).streets[at], street) }

  for at in 0..register.streets.size {
    invariant every other, street in register.streets {
      was = (old register).streets[other]
      if other < at { is_coordinated(was, street, register.policy, today) } else { street == was }
    }

    invariant every other, street in register.streets {
      has_same_works((old register).streets[other], street)
    }

    follow_all_at(edit register, at, today)
  }
}
