// Where the side view puts each pipe and its label, in the units of its drawing.
import ../rules/span { Span }
import ../rules/words
import ../rules/works { Job }
import ./scale

pub const width = 320.0
pub const surface = 26.0
const margin = 14.0
const deepest_drop = 96.0
const least_scale = 200  // In centimetres, so that a shallow trench looks shallow.
const least_spacing = 21.0
const line_height = 10.0
const label_width = 76.0
const letter_width = 7.0

// Line 0 is just above the pipes, and line 1 is above that.
pub data Label { text: Text, left: F64, line: Int, is_code: Bool = false }

// Pipes that are drawn level with each other.
pub data Row { jobs: List<Job>, labels: List<Label>, level: F64 }

pub fn Row.baseline(self, label: Label) -> F64 { @level - 6.0 - line_height * F64(label.line) }

pub fn x(metre: Int, whole: Span) -> F64 {
  margin + scale.percent(metre, whole) / 100.0 * (width - 2.0 * margin)
}

// Jobs of equal depth go together, unless they overlap. The shallowest come first.
fn level_groups(jobs: [Job]) -> List<List<Job>> {
  var groups = List<List<Job>>()
  for job in jobs.reversed().sorted_by(it => (it.depth, it.stretch.from)) {
    at = groups.find_where(
      group => group.all(it => it.depth == job.depth and not it.stretch.overlaps(job.stretch))
    )
    if at is some(position) { groups[position].push(job) } else { groups.push([job]) }
  }

  groups
}

// If there's no room for each pipe's code and depth, each gets its code, and the depth is given
// once.
fn labels(jobs: [Job], whole: Span) -> List<Label> {
  depth = words.depth(jobs[0].depth)
  full = jobs.map(job => Label {
    text: "{job.code()} at {depth}",
    left: min(x(job.stretch.from, whole) + 4.0, width - label_width),
    line: 0,
  })

  if every i in 1..full.size { full[i].left - full[i - 1].left >= label_width } { return full }

  var codes = List<Label>(), line_ends = List<F64>()
  for job in jobs {
    size = letter_width * F64(job.code().size)
    middle = (x(job.stretch.from, whole) + x(job.stretch.to, whole)) / 2.0
    left = (middle - size / 2.0).clamp(0.0, width - size)
    line = line_ends.find_where(end => end <= left) else line_ends.size
    if line == line_ends.size { line_ends.push(left + size) } else { line_ends[line] = left + size }
    codes.push(Label { text: job.code(), left, line, is_code: true })
  }

  codes + [Label { text: "All at {depth}", left: full[0].left, line: line_ends.size }]
}

// The shallowest row comes first. Depths are to scale, except that rows at nearly the same depth
// are moved apart so that each can be seen.
pub fn rows(jobs: [Job], whole: Span) -> List<Row> {
  var found = List<Row>(), level = surface + 4.0
  for group in level_groups(jobs) {
    named = labels(group, whole)
    top_line = named.map(it => it.line).max() else panic("every pipe has a label")
    level = max(
      level + least_spacing + line_height * F64(top_line),
      surface + deepest_drop * F64(group[0].depth) / F64(max(jobs[0].depth, least_scale)),
    )
    found.push(Row { jobs: group, labels: named, level })
  }

  found
}
