// Merges the jobs on one street into openings, and gives each job its turn, deepest first.
import ./in_force
import ./merging
import ./span { Span }
import ./works { Job, Permit, Policy }

// One cut in the road. Its crews work one after another, and then it's resurfaced.
pub type Opening { pub readonly jobs: List<Job>, pub readonly days: Span }
  claim @jobs.size > 0
  claim every later in 0..@jobs.size {
    every earlier in 0..later { @jobs[earlier].depth >= @jobs[later].depth }
  }
  // At equal depths, the earlier job goes first.
  claim every later in 0..@jobs.size {
    every earlier in 0..later {
      @jobs[earlier].depth > @jobs[later].depth
        or @jobs[earlier].pencilled <= @jobs[later].pencilled
    }
  }
  // The deepest job keeps its date, and the road stays open until all the work is done.
  claim @days.from == @jobs[0].pencilled
  claim @days.size() >= @jobs.sum(job => job.work_days)

pub fn Opening.new(take jobs: List<Job>, policy: Policy) -> Opening {
  require jobs.size > 0
  claim is_permutation(result.jobs, old jobs)
  claim result.jobs == merging.in_order_of_work(old jobs)
  claim result.days.size() == result.jobs.sum(job => job.work_days) + policy.resurfacing_days

  jobs.sort_by(job => (-job.depth, job.pencilled, job.id))
  proof stable_sorts_agree(jobs, merging.in_order_of_work(old jobs), old jobs, (a, b) => {
    (-a.depth, a.pencilled, a.id) < (-b.depth, b.pencilled, b.id)
  })

  from = jobs[0].pencilled
  to = from + jobs.sum(job => job.work_days) + policy.resurfacing_days
  Opening { jobs, days: Span { from, to } }
}

// The days on which the job at `position` has the trench to itself.
pub fn Opening.turn(self, position: Size) -> Span {
  require position < @jobs.size
  claim result.size() == @jobs[position].work_days
  claim @days.covers(result)
  claim if position == 0 { result.from == @jobs[0].pencilled }

  from = @days.from + @jobs[..position].sum(job => job.work_days)
  Span { from, to: from + @jobs[position].work_days }
}

// No crew has to dig under a pipe that has just been laid, or work on top of another crew.
pub proof fn deeper_work_is_finished_first(opening: Opening, a: Size, b: Size) {
  require a < opening.jobs.size and b < opening.jobs.size
  claim if opening.jobs[a].depth > opening.jobs[b].depth {
    opening.turn(a).to <= opening.turn(b).from
  }

  claim if a != b { not opening.turn(a).overlaps(opening.turn(b)) }
}

// The trench never stands idle between one crew and the next.
pub proof fn each_crew_starts_as_the_last_one_leaves(opening: Opening, position: Size) {
  require position + 1 < opening.jobs.size
  claim opening.turn(position + 1).from == opening.turn(position).to
}

// The deepest job. The others have the same permit, or none, so it can answer for them.
pub fn Opening.lead(self) -> read Job { @jobs[0] }

// Openings are worked out and never saved, so each borrows its lead's id.
pub fn Opening.id(self) -> Int { @lead().id }

pub fn Opening.has(self, job_id: Int) -> Bool { @jobs.any(job => job.id == job_id) }

pub fn Opening.is_shared(self) -> Bool { @jobs.size > 1 }

pub fn Opening.is_issued(self) -> Bool { @lead().is_issued() }

pub fn Opening.can_merge(self) -> Bool { @lead().can_merge() }

// From where the first of its jobs begins to where the last one ends.
pub fn Opening.stretch(self) -> Span {
  var whole: Span = @lead().stretch
  for job in @jobs { whole = whole.hull(job.stretch) }
  whole
}

// It's none if the policy allows no days for resurfacing.
pub fn Opening.resurfacing_days(self) -> Span? {
  from = @turn(@jobs.size - 1).to
  if from < @days.to { Span { from, to: @days.to } } else { none }
}

// Whether some length of road is dug by both openings.
pub fn Opening.shares_road_with(self, other: Opening) -> Bool {
  @jobs.any(mine => other.jobs.any(theirs => mine.stretch.overlaps(theirs.stretch)))
}

fn are_close(a: Opening, b: Opening, policy: Policy) -> Bool {
  spec days_between = max(a.days.from, b.days.from) - min(a.days.to, b.days.to)
  spec meet = any mine in a.jobs {
    any theirs in b.jobs { mine.stretch.common(theirs.stretch) is not none }
  }

  claim result == (meet and days_between <= policy.merge_gap)
  claim if follows(a, policy) and follows(b, policy) {
    result == merging.should_merge(a.jobs, b.jobs, policy)
  }

  a.days.is_within(policy.merge_gap, b.days) and a.shares_road_with(b)
}

spec fn are_all_apart(openings: [Opening], policy: Policy) -> Bool {
  every later in 0..openings.size {
    every earlier in 0..later { not are_close(openings[earlier], openings[later], policy) }
  }
}

// The jobs can't be split at any point on the road into two groups with no road in common.
spec fn is_one_trench(jobs: [Job]) -> Bool {
  every point: Int {
    if jobs.any(it => it.stretch.to <= point) and jobs.any(it => point <= it.stretch.from) {
      jobs.any(it => it.stretch.from < point < it.stretch.to)
    }
  }
}

// No job is put in with others unless it overlaps one of them.
pub proof fn no_job_is_a_stranger(jobs: [Job], i: Size) {
  require is_one_trench(jobs) and i < jobs.size and jobs.size > 1
  claim any j, other in jobs { j != i and other.stretch.overlaps(jobs[i].stretch) }
}

// No two of the jobs were put on either side of a lull that's long enough to do all of their work,
// resurface the road and wait out the gap.
spec fn spans_no_lull(jobs: [Job], policy: Policy) -> Bool {
  every lull: Span {
    longest = jobs.sum(it => it.work_days) + policy.resurfacing_days + policy.merge_gap
    if lull.size() >= longest and jobs.all(it => not lull.has(it.pencilled)) {
      jobs.all(it => it.pencilled < lull.from) or jobs.all(it => lull.to <= it.pencilled)
    }
  }
}

// The road is closed for the work and the resurfacing, and no longer.
spec fn follows(opening: Opening, policy: Policy) -> Bool {
  opening.days.size() == opening.jobs.sum(job => job.work_days) + policy.resurfacing_days
}

spec fn is_well_formed(opening: Opening, policy: Policy) -> Bool {
  is_one_trench(opening.jobs) and spans_no_lull(opening.jobs, policy) and follows(opening, policy)
}

spec fn groups_of(openings: [Opening]) -> [[Job]] { openings.map(opening => opening.jobs[..]) }

fn join(a: Opening, b: Opening, policy: Policy) -> Opening {
  proved require is_well_formed(a, policy) and is_well_formed(b, policy) and are_close(a, b, policy)
  claim is_well_formed(result, policy)
  claim result.jobs == merging.in_order_of_work(a.jobs + b.jobs)
  claim every job: Job {
    result.jobs.count(it => it == job)
      == a.jobs.count(it => it == job) + b.jobs.count(it => it == job)
  }

  Opening(a.jobs + copy b.jobs, policy)
}

pub spec fn copies_in(openings: [Opening], job: Job) -> Int {
  openings.sum(opening => opening.jobs.count(it => it == job))
}

// Merging changes an opening's dates, which can bring it close to another. So each job's opening
// goes on taking in its neighbours until it has none.
pub fn merge(jobs: [Job], policy: Policy) -> List<Opening> {
  // The openings are just those that the rule gives, in its order of merging.
  claim groups_of(result) == merging.grouped(merging.in_order_of_date(jobs), policy)
  claim every opening in result { follows(opening, policy) }

  // Every job is in exactly one opening.
  claim every job: Job { copies_in(result, job) == jobs.count(it => it == job) }

  // No two openings are left that are close in both place and time.
  claim are_all_apart(result, policy)

  // Each opening is one trench, whose jobs are all linked by overlapping one another.
  claim every opening in result { is_one_trench(opening.jobs) }

  // No job is pulled across the calendar to join work that's far from it in time.
  claim every opening in result { spans_no_lull(opening.jobs, policy) }

  by_date = jobs.sorted_by(job => (job.pencilled, job.id))
  proof stable_sorts_agree(by_date, merging.in_order_of_date(jobs), jobs, (a, b) => {
    (a.pencilled, a.id) < (b.pencilled, b.id)
  })

  var openings = List<Opening>()
  for done, next in by_date {
    invariant are_all_apart(openings, policy) and openings.all(it => is_well_formed(it, policy))
    invariant groups_of(openings) == merging.grouped(by_date[..done], policy)
    invariant every job: Job {
      copies_in(openings, job) == by_date[..done].count(it => it == job)
    }

    var growing = Opening([next], policy)
    while openings.find_where(other => are_close(other, growing, policy)) is some(position) {
      invariant are_all_apart(openings, policy) and openings.all(it => is_well_formed(it, policy))
      invariant is_well_formed(growing, policy)
      invariant merging.settled(groups_of(openings), growing.jobs, policy)
        == merging.grouped(by_date[..done + 1], policy)
      invariant every job: Job {
        copies_in(openings, job) + growing.jobs.count(it => it == job)
          == by_date[..done + 1].count(it => it == job)
      }

      spec groups = groups_of(openings)
      prove groups.find_where(it => merging.should_merge(it, growing.jobs, policy)) == position
      neighbour = openings.remove(position)
      prove groups_of(openings) == groups[..position] + groups[position + 1..]
      growing = join(neighbour, growing, policy)
    }

    spec groups = groups_of(openings)
    prove groups.find_where(it => merging.should_merge(it, growing.jobs, policy)) is none
    prove merging.settled(groups, growing.jobs, policy) == groups + [growing.jobs[..]]
    prove groups_of(openings + [growing]) == groups + [growing.jobs[..]]
    openings.push(growing)
  }

  openings
}

// The opening has just the jobs that hold one permit, and goes by that permit's policy.
spec fn is_as_issued(opening: Opening, jobs: [Job]) -> Bool {
  permit = opening.jobs[0].permit else return false
  follows(opening, permit.policy) and every job: Job {
    opening.jobs.count(it => it == job)
      == if job.permit == permit { jobs.count(it => it == job) } else { 0 }
  }
}

// One opening for each permit. These merge with nothing.
pub fn issued(jobs: [Job]) -> List<Opening> {
  claim every opening in result { is_as_issued(opening, jobs) }
  claim every job: Job {
    copies_in(result, job) == if job.is_issued() { jobs.count(it => it == job) } else { 0 }
  }

  var permits = List<Permit>(), openings = List<Opening>()
  for done, next in jobs {
    invariant every opening in openings { is_as_issued(opening, jobs) }
    invariant every job in jobs[..done] {
      if job.permit is some(held) { permits.has(held) }
    }

    invariant every job: Job {
      is_placed = job.permit is some(held) and permits.has(held)
      copies_in(openings, job) == if is_placed { jobs.count(it => it == job) } else { 0 }
    }

    permit = next.permit else continue
    if permits.has(permit) { continue }
    permits.push(permit)
    openings.push(Opening(jobs.filter(job => job.permit == permit), permit.policy))
  }

  openings
}

// An opening of just this job, on the date that it was put on.
pub fn to_itself(take job: Job, policy: Policy) -> Opening {
  own_policy = in_force.policy(job, policy)
  Opening([job], own_policy)
}

pub fn apart(jobs: [Job], policy: Policy) -> List<Opening> {
  claim result.size == jobs.size and every i, opening in result {
    opening.jobs == [jobs[i]] and follows(opening, jobs[i].permit?.policy else policy)
  }

  claim every job: Job { copies_in(result, job) == jobs.count(it => it == job) }

  jobs.map(job => to_itself(job, policy))
}

// The issued openings, the jobs that merge as if no others were there, and those that dig alone.
pub fn arrange(jobs: [Job], policy: Policy) -> List<Opening> {
  claim result
    == issued(jobs.filter(job => not job.digs_alone))
      + merge(jobs.filter(job => not job.digs_alone and not job.is_issued()), policy)
      + apart(jobs.filter(job => job.digs_alone), policy)

  // Issued, marked or neither, every job is in exactly one opening.
  claim every job: Job { copies_in(result, job) == jobs.count(it => it == job) }
  claim every opening in result { has_one_permit(opening) }
  claim every opening in result { leaves_marked_jobs_alone(opening) }

  (unmarked, waiting) =
    (jobs.filter(job => not job.digs_alone), jobs.filter(job => job.can_merge()))
  (fixed, merged) = (issued(unmarked), merge(waiting, policy))
  lone = apart(jobs.filter(job => job.digs_alone), policy)
  prove every job: Job {
    copies_in(fixed, job)
      == if job.is_issued() and not job.digs_alone { jobs.count(it => it == job) } else { 0 }
  }

  prove every job: Job {
    copies_in(merged, job) == if job.can_merge() { jobs.count(it => it == job) } else { 0 }
  }

  prove every job: Job {
    copies_in(lone, job) == if job.digs_alone { jobs.count(it => it == job) } else { 0 }
  }

  prove every opening in merged {
    every job in opening.jobs { copies_in(merged, job) > 0 }
  }

  prove every opening in fixed {
    has_one_permit(opening) and leaves_marked_jobs_alone(opening)
  }

  fixed + merged + lone
}

// A marked job shares with nobody, and starts on the day that it was put on.
pub spec fn leaves_marked_jobs_alone(opening: Opening) -> Bool {
  every job in opening.jobs {
    if job.digs_alone {
      opening.jobs.size == 1 and opening.days.from == job.pencilled
    }
  }
}

// Its jobs all hold the same permit, or none of them has one.
pub spec fn has_one_permit(opening: Opening) -> Bool {
  every job in opening.jobs { job.permit == opening.jobs[0].permit }
}
