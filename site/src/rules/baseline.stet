// What the plan is compared with: each job in a trench of its own, on the dates that it asked for.
// The page calls these the “alone” figures. They have nothing to do with a job's mark to dig alone.
import ./openings
import ./plan { Dig, StreetPlan }
import ./works { Job, Policy, Street }

fn dig_for(job: Job, street: Street, policy: Policy) -> Dig {
  plan.book(openings.to_itself(Job { ..job, pencilled: job.requested }, policy), street)
}

pub fn cost(job: Job, street: Street, policy: Policy) -> Int { dig_for(job, street, policy).cost() }

pub fn for_street(street: Street, policy: Policy) -> StreetPlan {
  StreetPlan { street, digs: street.jobs.map(job => dig_for(job, street, policy)) }
}
