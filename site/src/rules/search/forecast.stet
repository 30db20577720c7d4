// Foresees how jobs would merge, so that the search can drop a hopeless idea early. openings.stet
// puts the crews in order again at every merge, which is too slow to repeat for each job of a
// crowded street. No date that the page shows comes from here.
import ../span { Span }
import ../works { Job, Policy }

// A future opening. It's one trench, so it digs all of `road`. Its jobs were put on days in
// `put_on`.
pub data Group { job_ids: List<Int>, lead: Job, road: Span, put_on: Span, closed_days: Int }

fn order_of_work(job: Job) -> (Int, Int, Int) { (-job.depth, job.pencilled, job.id) }

fn Group.is_close_to(self, other: Group, policy: Policy) -> Bool {
  lag = other.lead.pencilled - @lead.pencilled
  @road.overlaps(other.road)
    and lag - @closed_days <= policy.merge_gap
    and -lag - other.closed_days <= policy.merge_gap
}

fn Group.take_in(edit self, other: Group, policy: Policy) {
  @job_ids.extend(other.job_ids)
  if order_of_work(other.lead) < order_of_work(@lead) { @lead = other.lead }
  (@road, @put_on) = (@road.hull(other.road), @put_on.hull(other.put_on))
  @closed_days += other.closed_days - policy.resurfacing_days
}

// It leaves out the jobs that can't merge.
pub fn groups(jobs: [Job], policy: Policy) -> List<Group> {
  var found = List<Group>()
  for job in jobs.filter(it => it.can_merge()).sorted_by(it => (it.pencilled, it.id)) {
    closed_days = job.work_days + policy.resurfacing_days
    put_on = Span { from: job.pencilled, to: job.pencilled + 1 }
    var growing = Group { job_ids: [job.id], lead: job, road: job.stretch, put_on, closed_days }
    while found.find_where(it => it.is_close_to(growing, policy)) is some(position) {
      var neighbour = found.remove(position)
      neighbour.take_in(growing, policy)
      growing = neighbour
    }

    found.push(growing)
  }

  found
}

// The first day of each job that can merge, by its id.
pub fn starts(jobs: [Job], policy: Policy) -> Map<Int, Int> {
  by_id = Map.of(jobs, job => (job.id, job))
  var found = Map<Int, Int>()
  for group in groups(jobs, policy) {
    var day: Int = group.lead.pencilled
    for job in group.job_ids.map(id => by_id[id]).sorted_by(it => order_of_work(it)) {
      found[job.id] = day
      day += job.work_days
    }
  }

  found
}
