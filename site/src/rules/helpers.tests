// Short ways to write jobs in tests. Days are counted from 1 January 2027, which is day 0.
import ./days
import ./register { Register }
import ./span { Span }
import ./works { Exemption, Job, Paving, Permit, Policy, Street }

pub const day_zero = days.day_of(2027, 1, 1)

pub fn span(from: Int, to: Int) -> Span { Span { from, to } }

pub fn day_span(from: Int, to: Int) -> Span { span(day_zero + from, day_zero + to) }

pub fn job(id: Int, from: Int, to: Int, depth: Int = 100, start: Int = 0, length: Int = 10) -> Job {
  Job {
    id,
    title: "Job {id}",
    applicant: "Applicant {id}",
    utility: :water,
    stretch: span(from, to),
    depth,
    work_days: length,
    requested: day_zero + start,
    leeway: 90,
    pencilled: day_zero + start,
  }
}

// Gives the job a permit of its own, at $10 a metre and with 4 days of resurfacing.
pub fn with_permit(holder: Job) -> Job {
  Job { ..holder, permit: Permit { id: 50 + holder.id, rate: 1000, policy: Policy {} } }
}

pub fn marked(loner: Job) -> Job { Job { ..loner, digs_alone: true } }

// Ten days of repaving, and a year in which nobody may dig.
pub fn paving(id: Int, from: Int, to: Int, start: Int) -> Paving {
  Paving { id, stretch: span(from, to), start: day_zero + start, work_days: 10, no_dig_months: 12 }
}

pub fn leak_exemption(paving_id: Int) -> Exemption {
  Exemption { paving_id, reason: "Gas leak", approved_by: "R. Osei" }
}

// Resurfacing costs $10 a metre here.
pub fn street_with(jobs: [Job], pavings: [Paving] = []) -> Street {
  Street { id: 100, name: "Test Street", length: 1000, rate: 1000, jobs, pavings }
}

// The next job is number 10, and the next street, repaving project or permit is number 101.
pub fn register_with(street: Street) -> Register {
  Register.holding([street], 10, 101) else panic("the street is sound")
}

// Generated jobs are drawn from a small world, so that they often overlap and tie.
pub type Small = Int where 0 <= it <= 12
pub data Sketch { from: Small, metres: Small, depth: Small, week: Small, length: Small }

pub fn jobs_from(sketches: [Sketch]) -> List<Job> {
  List.filled_by(min(sketches.size, 8), i => {
    it = sketches[i]
    to = it.from + it.metres + 1
    job(i + 1, it.from, to, depth: 50 + it.depth / 3, start: it.week * 7, length: it.length + 1)
  })
}
