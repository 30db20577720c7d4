// A drawing of the trench as if the street had been cut along its length.
import ../rules/plan { Dig }
import ../rules/span { Span }
import ../rules/trench
import ../rules/words
import ../rules/works { Job }
import ./scale

const width = 320.0
const margin = 14.0
const surface = 26.0
const deepest_drop = 96.0
const least_scale = 200  // In centimetres, so that a shallow trench looks shallow.
const least_spacing = 21.0

// How far down the drawing each pipe lies. Depths are to scale, except that pipes at nearly the
// same depth are moved apart so that each can be seen.
fn levels(jobs: [Job]) -> List<F64> {
  var found = List<F64>(), above = surface + 4.0
  for job in reverse jobs {
    above = max(
      above + least_spacing,
      surface + deepest_drop * F64(job.depth) / F64(max(jobs[0].depth, least_scale)),
    )
    found.push(above)
  }

  found.reversed()
}

pub view LongSection(dig: Dig) {
  live jobs = dig.opening.jobs
  live whole = dig.opening.stretch()
  live pipe_levels = levels(@jobs)
  live bottom = @pipe_levels[0] + 16.0

  fn x(metre: Int) -> F64 {
    margin + scale.percent(metre, @whole) / 100.0 * (width - 2.0 * margin)
  }

  fn length(stretch: Span) -> F64 { x(stretch.to) - x(stretch.from) }

  <svg viewBox="0 0 {width} {@bottom}" role="img" aria-label="The trench, seen from the side">
    <rect class="ground" y={surface} width={width} height={@bottom - surface} rx="3"/>
    for i, job in @jobs key job.id {
      <rect
        class="dug"
        x={x(job.stretch.from)}
        y={surface}
        width={length(job.stretch)}
        height={@pipe_levels[i] + 7.0 - surface}
      />
    }
    <rect class="road" y={surface - 6.0} width={width} height="8"/>
    for piece in dig.pieces key piece.stretch.from {
      crew = trench.crew_size(@jobs, piece.stretch)
      left = x(piece.stretch.from)
      <rect
        class="patch"
        class.shared={crew > 1}
        x={left}
        y={surface - 6.0}
        width={length(piece.stretch)}
        height="8"
      />
      if length(piece.stretch) > 32.0 {
        <text
          class="length"
          class.shared={crew > 1}
          x={left + length(piece.stretch) / 2.0}
          y={surface - 11.0}
        >
          {words.metres(piece.stretch.size())}
          if crew > 1 and length(piece.stretch) > 72.0 { " shared" }
        </text>
      }
    }
    for i, job in @jobs key job.id {
      left = x(job.stretch.from)
      <rect
        class="pipe"
        data-utility={job.utility}
        x={left}
        y={@pipe_levels[i] - 3.0}
        width={length(job.stretch)}
        height="7"
        rx="3"
      />
      <text class="label" x={min(left + 4.0, width - 76.0)} y={@pipe_levels[i] - 6.0}>
        "{job.code()} at {words.depth(job.depth)}"
      </text>
    }
  </svg>
}
