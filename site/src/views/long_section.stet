// A drawing of the trench as if the street had been cut along its length.
import ../rules/plan { Dig }
import ../rules/span { Span }
import ../rules/trench
import ../rules/words
import ./pipes { surface, width }

pub view LongSection(dig: Dig) {
  live jobs = dig.opening.jobs
  live whole = dig.opening.stretch()
  live rows = pipes.rows(@jobs, @whole)
  live bottom = @rows[@rows.size - 1].level + 16.0

  fn x(metre: Int) -> F64 { pipes.x(metre, @whole) }

  fn length(stretch: Span) -> F64 { x(stretch.to) - x(stretch.from) }

  <svg viewBox="0 0 {width} {@bottom}" role="img" aria-label="The trench, seen from the side">
    <rect class="ground" y={surface} width={width} height={@bottom - surface} rx="3"/>
    for row in @rows key row.jobs[0].id {
      for job in row.jobs {
        <rect
          class="dug"
          x={x(job.stretch.from)}
          y={surface}
          width={length(job.stretch)}
          height={row.level + 7.0 - surface}
        />
      }
    }
    <rect class="road" y={surface - 6.0} width={width} height="8"/>
    for piece in dig.pieces key piece.stretch.from {
      crew = trench.crew_size(@jobs, piece.stretch)
      left = x(piece.stretch.from)
      <rect
        class="patch"
        class.shared={crew > 1}
        x={left}
        y={surface - 6.0}
        width={length(piece.stretch)}
        height="8"
      />
      if length(piece.stretch) > 32.0 {
        <text
          class="length"
          class.shared={crew > 1}
          x={left + length(piece.stretch) / 2.0}
          y={surface - 11.0}
        >
          {words.metres(piece.stretch.size())}
          if crew > 1 and length(piece.stretch) > 72.0 { " shared" }
        </text>
      }
    }
    for row in @rows key row.jobs[0].id {
      for job in row.jobs {
        <rect
          class="pipe"
          data-utility={job.utility}
          x={x(job.stretch.from)}
          y={row.level - 3.0}
          width={length(job.stretch)}
          height="7"
          rx="3"
        />
      }
      for label in row.labels key label.text {
        <text class="label" class.code={label.is_code} x={label.left} y={row.baseline(label)}>
          {label.text}
        </text>
      }
    }
  </svg>
}
