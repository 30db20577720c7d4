// An opening from the side, with the order of its crews and the division of its cost.
import ../rules/moves { Handle }
import ../rules/plan { Dig }
import ../rules/trench { Piece }
import ../rules/words
import ../rules/works { Job, Street }
import ../state/focus
import ./job_code { JobCode }
import ./long_section { LongSection }

pub view TrenchCard(dig: Dig, street: Street) {
  live jobs = dig.opening.jobs

  <section aria-label="Trench">
    <h3>
      if dig.opening.is_shared() { "One opening, deepest first" } else { "An opening to itself" }
    </h3>
    <p class="muted closed">
      "Closed {words.dates(dig.opening.days)}, {words.day_count(dig.opening.days.size())}"
    </p>
    <LongSection dig={dig}/>
    <ol class="crews">
      for booking in dig.bookings key booking.job.id {
        <li>
          <button
            class="plain"
            aria-current={focus.selected_job == booking.job.id}
            on.click={focus.select(Handle.job(booking.job.id))}
          >
            <JobCode job={booking.job}/>
            <span class="turn">{words.dates(booking.turn)}</span>
            <span class="number">{words.money(booking.charge)}</span>
          </button>
        </li>
      }
    </ol>
    <p class="total"><span>"Resurfacing"</span><b class="number">{words.money(dig.cost())}</b></p>
    if dig.opening.is_shared() {
      <p class="total saving">
        <span>"Saved by sharing"</span>
        <span class="number">{words.money(dig.saved_by_sharing(street))}</span>
      </p>
      <details>
        <summary>"How it's divided"</summary>
        <ul class="pieces">
          for piece in dig.pieces key piece.stretch.from {
            <li>
              <b>{words.stretch(piece.stretch)}</b>
              <div>
                for share in describe_shares(piece, @jobs) { <span>{share}</span> }
              </div>
            </li>
          }
        </ul>
      </details>
    }
  </section>
}

fn describe_shares(piece: Piece, jobs: [Job]) -> List<Text> {
  var parts = List<Text>()
  if piece.metres_waived > 0 { parts.push("{words.metres(piece.metres_waived)} waived") }
  for i, job in jobs {
    if job.stretch.covers(piece.stretch) {
      parts.push("{job.code()} pays {words.money(piece.shares[i])}")
    }
  }

  parts
}
