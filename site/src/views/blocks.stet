// The things on a lane that can be selected and moved.
import icons { Icon }
import ../rules/moves { Handle }
import ../rules/no_dig
import ../rules/plan { Booking, Dig }
import ../rules/words
import ../rules/works { Paving, Street }
import ../state/drag
import ../state/focus
import ./area { Area }

// A button that can be dragged, or moved by the arrow keys.
view Grip(handle: Handle, children: view(), ...button) {
  <button
    type="button"
    class="plain grip"
    on.pointerdown={drag.grab(handle, event)}
    on.click={focus.go_to(handle)}
    on.keydown={drag.press_key(handle, event)}
    ...
  >
    children()
  </button>
}

pub view PavingBlock(paving: Paving, street: Street) {
  live no_dig_days = no_dig.no_dig_days(paving)

  <Area class="no-dig no-dig-fill" period={@no_dig_days} stretch={paving.stretch} street={street}>
    <button
      class="plain"
      class.carried-over={@no_dig_days.from < focus.window.from}
      on.click={focus.select(Handle.paving(paving.id))}
    >
      "No digging until {words.date(@no_dig_days.to)}"
    </button>
  </Area>
  <Area period={no_dig.repaving_days(paving)} stretch={paving.stretch} street={street}>
    <Grip
      handle={:paving(paving.id)}
      id="paving-{paving.id}"
      class="block repaving-fill"
      aria-current={focus.selected == Handle.paving(paving.id)}
      aria-label="Repaving of {street.name}, {words.stretch(paving.stretch)}"
    >
      ""
    </Grip>
  </Area>
}

pub view OpeningBlock(dig: Dig, street: Street) {
  live opening = dig.opening

  if @opening.is_shared() {
    <Area class="frame" period={@opening.days} stretch={@opening.stretch()} street={street}>
      // An issued opening can't be dragged, and its tag would cover a job that's right after it.
      if not @opening.is_issued() {
        <Grip
          handle={:opening(@opening.jobs[0].id)}
          class="tag"
          aria-label="Opening of {words.list(@opening.jobs.map(job => job.code()))}"
        >
          <Icon name={icons.grip_vertical}/>
          "{@opening.jobs.size} share"
        </Grip>
      }
    </Area>
  }
  for booking in dig.bookings key booking.job.id {
    <Area class="trench-fill" period={booking.open} stretch={booking.job.stretch} street={street}/>
  }
  if @opening.resurfacing_days() is some(period) {
    <Area class="resurfacing-fill" period={period} stretch={@opening.stretch()} street={street}/>
  }
}

fn describe(booking: Booking, is_clashing: Bool) -> Text {
  job = booking.job
  var text = "{job.title}, {words.stretch(job.stretch)}, {words.dates(booking.turn)}"
  if job.digs_alone { text.add(", digs alone") }
  if job.is_issued() { text.add(", issued") }
  if not booking.flags.is_empty() { text.add(", flagged") }
  if is_clashing { text.add(", clashes with another job") }
  text
}

pub view JobBlock(booking: Booking, street: Street, is_clashing: Bool) {
  live job = booking.job
  live is_flagged = not booking.flags.is_empty()

  <Area class="job" period={booking.turn} stretch={@job.stretch} street={street}>
    <Grip
      handle={:job(@job.id)}
      id="job-{@job.id}"
      class="block"
      data-tip={if drag.is_dragging { none } else { some("{@job.title}, {@job.applicant}") }}
      aria-current={focus.selected_job == @job.id}
      class.flagged={@is_flagged}
      class.issued={@job.is_issued()}
      data-utility={@job.utility}
      aria-label={@job.code()}
      aria-description={describe(booking, is_clashing)}
    >
      <b>{@job.code()}</b>
      <span class="title">{@job.title}</span>
    </Grip>
    if @job.digs_alone { <span class="mark alone"><Icon name={icons.user}/></span> }
    if @job.is_issued() { <span class="mark lock"><Icon name={icons.lock}/></span> }
    if is_clashing {
      <span class="mark clash"><Icon name={icons.triangle_alert}/></span>
    }
    if @is_flagged {
      <span class="mark flag"><Icon name={icons.flag}/></span>
    } else if not @job.exemptions.is_empty() {
      <span class="mark exempt"><Icon name={icons.check}/></span>
    }
  </Area>
}
