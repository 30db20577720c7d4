// What the clerk enters: streets, the jobs and repaving projects on them, and the office's policy.
import unicode
import ./days { Day }
import ./span { Span }

pub const max_street_length = 20_000

pub type Name = Text where not it.is_blank(), "can't be blank"
pub type StreetLength = Int where 1 <= it <= max_street_length, "Enter 1 to 20,000 metres."
pub type Stretch = Span where 0 <= it.from and it.to <= max_street_length
pub type Depth = Int where 10 <= it <= 1000, "Enter 10 to 1,000 centimetres."
pub type WorkDays = Int where 1 <= it <= 365, "Enter 1 to 365 days."
pub type Leeway = Int where 0 <= it <= 365, "Enter 0 to 365 days."
pub type NoDigMonths = Int where 1 <= it <= 120, "Enter 1 to 120 months."
pub type PolicyDays = Int where 0 <= it <= 60, "Enter 0 to 60 days."
pub type CentsPerMetre = Int where 0 <= it <= 10_000_000

// Names are compared without their capitals, and with any run of spaces as one.
pub fn name_key(name: Str) -> Text { unicode.name_key(unicode.words(name).join(" ")) }

pub fn is_same_name(a: Str, b: Str) -> Bool { name_key(a) == name_key(b) }

pub table Utility | label: Str | letter: Str {
  water           | "Water"    | "W"
  gas             | "Gas"      | "G"
  cable           | "Cable"    | "C"
  sewer           | "Sewer"    | "S"
  power           | "Power"    | "P"
}

// Leave to dig in the no-dig period of one repaving project.
pub data Exemption { paving_id: Int, reason: Name, approved_by: Name }

// The jobs that hold the same permit are one opening for good, at the rate and under the policy
// that it was issued with. Its waivers go by `pavings`, which are as they were then. A permit from
// before there were waivers has none, and so keeps its charges.
pub data Permit { id: Int, rate: CentsPerMetre, policy: Policy, pavings: List<Paving> = [] }

pub data Job {
  key id: Int,
  title: Name,
  applicant: Name,
  utility: Utility,
  stretch: Stretch,
  depth: Depth,
  work_days: WorkDays,
  // The first day that the applicant asked for, and how far either way they can move from it.
  requested: Day,
  leeway: Leeway,
  // Where the clerk has put the job. In a shared opening it waits its turn, and may start
  // elsewhere.
  pencilled: Day,
  exemptions: List<Exemption> = [],
  permit: Permit? = none,
  // The clerk's mark, which keeps the job out of every other opening.
  digs_alone: Bool = false,
}

pub fn Job.is_issued(self) -> Bool { @permit is not none }

pub fn Job.can_merge(self) -> Bool { not @digs_alone and not @is_issued() }

// A short name for the job, such as W12.
pub fn Job.code(self) -> Text { "{@utility.letter}{@id}" }

pub fn Job.requested_days(self) -> Span { Span { from: @requested, to: @requested + @work_days } }

pub data Paving {
  key id: Int,
  stretch: Stretch,
  start: Day,
  work_days: WorkDays,
  no_dig_months: NoDigMonths,
}

pub data Street {
  key id: Int,
  name: Name,
  length: StreetLength,
  // What it costs to resurface a metre of trench.
  rate: CentsPerMetre,
  jobs: List<Job> = [],
  pavings: List<Paving> = [],
}

pub data Policy {
  // Digs on the same stretch merge if no more than this many days lie between them.
  merge_gap: PolicyDays = 7,
  // How long a street stays closed after the last crew has left an opening.
  resurfacing_days: PolicyDays = 4,
}
