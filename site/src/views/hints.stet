// Marks on a lane that show where something was asked for, could go, or is being taken.
import ../rules/advice/suggestion { Suggestion }
import ../rules/moves { Footprint }
import ../rules/span { Span }
import ../rules/words
import ../rules/works { Job, Street }
import ./area { Area }

// Where the applicant asked for the job to be, and how far they can go from there.
pub view Request(job: Job, street: Street) {
  live asked = job.requested_days()
  live leeway = Span { from: @asked.from - job.leeway, to: @asked.to + job.leeway }

  <Area
    class="leeway"
    data-utility={job.utility}
    period={@leeway}
    stretch={job.stretch}
    street={street}
  />
  <Area
    class="asked"
    data-utility={job.utility}
    period={@asked}
    stretch={job.stretch}
    street={street}
  />
}

// It runs from the day on which a job starts to the day on which it could.
pub view Arrow(suggestion: Suggestion, street: Street) {
  (from, to) = (suggestion.from.period.from, suggestion.to.period.from)

  if from != to {
    <Area
      class="arrow"
      class.earlier={to < from}
      period={Span { from: min(from, to), to: max(from, to) }}
      stretch={suggestion.from.stretch}
      street={street}
    />
  }
}

pub view DragOutline(outline: Footprint, street: Street) {
  <Area class="outline" period={outline.period} stretch={outline.stretch} street={street}>
    <span class="readout">{words.short_date(outline.period.from)}</span>
  </Area>
}
