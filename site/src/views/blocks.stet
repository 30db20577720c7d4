// The things on a lane that can be selected and moved.
import icons { Icon }
import ../rules/moves { Handle }
import ../rules/no_dig
import ../rules/plan { Booking, Dig }
import ../rules/words
import ../rules/works { Paving, Street }
import ../state/drag
import ../state/focus
import ./area { Area }
import ./layout { Look, Spot }
import ./room { Rect }

// A button that can be dragged, or moved by the arrow keys.
view Grip(handle: Handle, children: view(), ...button) {
  <button
    type="button"
    class="plain grip"
    on.pointerdown={drag.grab(handle, event)}
    on.click={focus.go_to(handle)}
    on.keydown={drag.press_key(handle, event)}
    ...
  >
    children()
  </button>
}

pub view PavingBlock(paving: Paving, street: Street) {
  live no_dig_days = no_dig.no_dig_days(paving)

  <Area class="no-dig no-dig-fill" period={@no_dig_days} stretch={paving.stretch} street={street}>
    <button
      class="plain"
      class.carried-over={@no_dig_days.from < focus.window.from}
      on.click={focus.select(Handle.paving(paving.id))}
    >
      "No digging until {words.date(@no_dig_days.to)}"
    </button>
  </Area>
  <Area period={no_dig.repaving_days(paving)} stretch={paving.stretch} street={street}>
    <Grip
      handle={:paving(paving.id)}
      id="paving-{paving.id}"
      class="block repaving-fill"
      aria-current={focus.selected == Handle.paving(paving.id)}
      aria-label="Repaving of {street.name}, {words.stretch(paving.stretch)}"
    >
      ""
    </Grip>
  </Area>
}

// A grip that stands apart from what it moves, with a line to that.
view Label(handle: Handle, spot: Spot, track: Rect, children: view(), ...button) {
  live from = spot.owner.nearest(spot.label.middle())
  live to = spot.label.nearest(@from)

  fn percent(x: F64) -> F64 { 100.0 * x / track.width }

  <svg class="leader" aria-hidden="true">
    <line x1="{percent(@from.0)}%" y1={@from.1} x2="{percent(@to.0)}%" y2={@to.1}/>
  </svg>
  <Grip
    handle={handle}
    style.left="{percent(spot.label.left)}%"
    style.top="{spot.label.top}px"
    style.width="{spot.label.width}px"
    style.height="{spot.label.height}px"
    ...
  >
    children()
  </Grip>
}

pub view OpeningBlock(dig: Dig, street: Street, tag: Spot?, track: Rect) {
  live opening = dig.opening

  if @opening.is_shared() {
    <Area class="frame" period={@opening.days} stretch={@opening.stretch()} street={street}/>
  }
  for booking in dig.bookings key booking.job.id {
    <Area class="trench-fill" period={booking.open} stretch={booking.job.stretch} street={street}/>
  }
  if @opening.resurfacing_days() is some(period) {
    <Area class="resurfacing-fill" period={period} stretch={@opening.stretch()} street={street}/>
  }
  if tag is some(spot) {
    <Label
      handle={:opening(@opening.id())}
      spot={spot}
      track={track}
      class="tag"
      aria-label="Opening of {words.list(@opening.jobs.map(job => job.code()))}"
    >
      <Icon name={icons.grip_vertical}/>
      "{@opening.jobs.size} share"
    </Label>
  }
}

fn describe(booking: Booking, is_clashing: Bool) -> Text {
  job = booking.job
  var text = "{job.title}, {words.stretch(job.stretch)}, {words.dates(booking.turn)}"
  if job.digs_alone { text.add(", digs alone") }
  if job.is_issued() { text.add(", issued") }
  if booking.is_flagged() { text.add(", flagged") }
  if is_clashing { text.add(", clashes with another job") }
  text
}

view Inscription(booking: Booking, is_clashing: Bool) {
  <span class="inscription">
    <b>{booking.job.code()}</b>
    for badge in layout.badges(booking, is_clashing) {
      <span class="mark {badge.name}">
        match badge {
          :digs_alone => <Icon name={icons.user}/>
          :lock => <Icon name={icons.lock}/>
          :clash => <Icon name={icons.triangle_alert}/>
          :flag => <Icon name={icons.flag}/>
          :exempt => <Icon name={icons.check}/>
        }
      </span>
    }
  </span>
}

pub view JobBlock(booking: Booking, street: Street, is_clashing: Bool, look: Look, track: Rect) {
  live job = booking.job

  <Area
    class="job"
    class.behind={look.is_behind}
    period={booking.turn}
    stretch={@job.stretch}
    street={street}
  >
    <Grip
      handle={:job(@job.id)}
      id="job-{@job.id}"
      class="block"
      data-tip={if drag.is_dragging { none } else { some("{@job.title}, {@job.applicant}") }}
      aria-current={focus.selected_job == @job.id}
      class.flagged={booking.is_flagged()}
      class.issued={@job.is_issued()}
      class.upright={look.lettering == :upright}
      data-utility={@job.utility}
      aria-label={@job.code()}
      aria-description={describe(booking, is_clashing)}
    >
      if look.lettering is not :caption(_) {
        <Inscription booking={booking} is_clashing={is_clashing}/>
        <span class="title">{@job.title}</span>
      }
    </Grip>
  </Area>

  // The block is the job's stop for Tab.
  if look.lettering is :caption(spot) {
    <Label
      handle={:job(@job.id)}
      spot={spot}
      track={track}
      class="caption"
      class.chosen={focus.selected_job == @job.id}
      class.issued={@job.is_issued()}
      tabindex="-1"
      data-utility={@job.utility}
      aria-label="Caption of {@job.code()}"
    >
      <Inscription booking={booking} is_clashing={is_clashing}/>
    </Label>
  }
}
