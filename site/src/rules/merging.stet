// Rule 1 of README.md, written out on plain lists of jobs. openings.stet is proved to follow it.
// It's never built, and shares no code with what it judges.
import ./works { Job, Policy }

pub spec fn in_order_of_work(jobs: [Job]) -> [Job] {
  // No real list is this long, and sorting isn't defined for one that is.
  if jobs.size > Size.max_items() { return jobs }
  jobs.sorted_by(job => (-job.depth, job.pencilled, job.id))
}

// A group is an opening's jobs, in their order of work.
spec fn first_day(group: [Job]) -> Int { group.first()?.pencilled else 0 }

spec fn reopening_day(group: [Job], policy: Policy) -> Int {
  first_day(group) + group.sum(job => job.work_days) + policy.resurfacing_days
}

pub spec fn should_merge(a: [Job], b: [Job], policy: Policy) -> Bool {
  opaque
  days_between =
    max(first_day(a), first_day(b)) - min(reopening_day(a, policy), reopening_day(b, policy))
  days_between <= policy.merge_gap and any mine in a {
    any theirs in b {
      max(mine.stretch.from, theirs.stretch.from) < min(mine.stretch.to, theirs.stretch.to)
    }
  }
}

// The growing group takes in the first group that's close to it, and then looks again from its new
// dates. Once there's none, it goes to the end of the list.
pub spec fn settled(groups: [[Job]], growing: [Job], policy: Policy) -> [[Job]] {
  decreases groups.size

  at = groups.find_where(it => should_merge(it, growing, policy)) else return groups + [growing]
  settled(groups[..at] + groups[at + 1..], in_order_of_work(groups[at] + growing), policy)
}

// The jobs come up one at a time, and each is settled among those that came before it.
pub spec fn grouped(queue: [Job], policy: Policy) -> [[Job]] {
  last = queue.last() else return []
  settled(grouped(queue[..queue.size - 1], policy), [last], policy)
}

pub spec fn in_order_of_date(jobs: [Job]) -> [Job] {
  jobs.sorted_by(job => (job.pencilled, job.id))
}
