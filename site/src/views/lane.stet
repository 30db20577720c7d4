// One street, with time running across and distance running down. So two jobs that could share a
// trench are side by side, and a job in a no-dig period is on top of it.
import icons { Icon }
import widgets/menus
import ../rules/advice { Suggestion }
import ../rules/days
import ../rules/moves { Handle }
import ../rules/no_dig
import ../rules/plan { Booking, Dig, StreetPlan }
import ../rules/span { Span }
import ../rules/words
import ../rules/works { Job, Paving, Street }
import ../state/advisor
import ../state/desk
import ../state/drag
import ../state/focus
import ../state/forms
import ./scale
import ./street_form

pub view Lane(plan: StreetPlan) {
  live street = plan.street
  live bookings = plan.bookings().sorted_by(booking => booking.job.id)

  <section class="lane" aria-label={@street.name}>
    <header>
      <h3>{@street.name}</h3>
      <StreetMenu street={@street}/>
      <small>"resurfacing {words.money(@street.rate)} a metre"</small>
    </header>
    <div class="ruler" aria-hidden="true">
      <span>"0 m"</span>
      <span>{words.metres(@street.length)}</span>
    </div>
    // The track follows the pointer, since a block may be redrawn as openings merge and part.
    <div
      class="track"
      on.pointerdown={drag.begin(event)}
      on.pointermove={drag.follow(event)}
      on.pointerup={drag.drop(event)}
      on.pointercancel={drag.cancel()}
    >
      <Gridlines/>
      for paving in @street.pavings { <PavingBlock paving={paving} street={@street}/> }
      for booking in @bookings key booking.job.id {
        if focus.selected_job == booking.job.id { <Request job={booking.job} street={@street}/> }
      }
      for suggestion in advisor.suggestions key suggestion.movers[0].id {
        if suggestion.from.street_id == @street.id and drag.outline is none {
          <Arrow suggestion={suggestion} street={@street}/>
        }
      }
      for dig in plan.digs key dig.opening.jobs[0].id { <OpeningBlock dig={dig} street={@street}/> }
      for booking in @bookings key booking.job.id { <JobBlock booking={booking} street={@street}/> }
      if drag.outline is some(outline) and outline.street_id == @street.id {
        <Area class="outline" period={outline.period} stretch={outline.stretch} street={@street}>
          <span class="readout">{words.short_date(outline.period.from)}</span>
        </Area>
      }
    </div>
  </section>
}

view StreetMenu(street: Street) {
  <menus.Menu class="ghost icon small" aria-label="Options for {street.name}">
    view label() { <Icon name={icons.ellipsis}/> }
    <menus.MenuItem on.click={forms.open(:job(street.id, none))}>"Add a job here"</menus.MenuItem>
    <menus.MenuItem on.click={forms.open(:paving(street, none))}>"Add repaving"</menus.MenuItem>
    <menus.MenuItem on.click={forms.open(:street(street))}>"Edit street"</menus.MenuItem>
    <menus.MenuItem on.click={street_form.delete(street)}>"Delete street"</menus.MenuItem>
  </menus.Menu>
}

view Gridlines() {
  for month in days.months(focus.year) key month.from {
    <i class="gridline" style.left="{scale.percent(month.from, focus.window)}%"></i>
  }
  if focus.window.has(desk.today) {
    <i class="gridline today" style.left="{scale.percent(desk.today, focus.window)}%"></i>
  }
}

// A box that covers these days and this stretch, if any of the days are in the year on show.
view Area(period: Span, stretch: Span, street: Street, children: view(), ...div) {
  live across = scale.extent(period, focus.window)
  live down = scale.extent(stretch, Span { from: 0, to: street.length })

  if period.overlaps(focus.window) {
    <div
      class="area"
      style.left="{@across.start}%"
      style.width="{@across.size}%"
      style.top="{@down.start}%"
      style.height="{@down.size}%"
      ...
    >
      children()
    </div>
  }
}

// A button that can be dragged, or moved by the arrow keys.
view Grip(handle: Handle, children: view(), ...button) {
  <button
    type="button"
    class="plain grip"
    on.pointerdown={drag.grab(handle, event)}
    on.click={focus.select(handle)}
    on.keydown={drag.press_key(handle, event)}
    ...
  >
    children()
  </button>
}

view PavingBlock(paving: Paving, street: Street) {
  live no_dig_days = no_dig.no_dig_days(paving)

  <Area class="no-dig no-dig-fill" period={@no_dig_days} stretch={paving.stretch} street={street}>
    <button
      class="plain"
      class.carried-over={@no_dig_days.from < focus.window.from}
      on.click={focus.select(Handle.paving(paving.id))}
      on.pointerdown={event.stop_propagation()}
    >
      "No digging until {words.date(@no_dig_days.to)}"
    </button>
  </Area>
  <Area period={no_dig.repaving_days(paving)} stretch={paving.stretch} street={street}>
    <Grip
      handle={:paving(paving.id)}
      class="block repaving-fill"
      aria-label="Repaving of {street.name}, {words.stretch(paving.stretch)}"
    >
      ""
    </Grip>
  </Area>
}

// Where the applicant asked for the job to be, and how far they can go from there.
view Request(job: Job, street: Street) {
  live asked = job.requested_days()
  live leeway = Span { from: @asked.from - job.leeway, to: @asked.to + job.leeway }

  <Area
    class="leeway"
    data-utility={job.utility}
    period={@leeway}
    stretch={job.stretch}
    street={street}
  />
  <Area
    class="asked"
    data-utility={job.utility}
    period={@asked}
    stretch={job.stretch}
    street={street}
  />
}

// It runs from the day on which a job starts to the day on which it could.
view Arrow(suggestion: Suggestion, street: Street) {
  (from, to) = (suggestion.from.period.from, suggestion.to.period.from)

  if from != to {
    <Area
      class="arrow"
      class.earlier={to < from}
      period={Span { from: min(from, to), to: max(from, to) }}
      stretch={suggestion.from.stretch}
      street={street}
    />
  }
}

view OpeningBlock(dig: Dig, street: Street) {
  live opening = dig.opening

  if @opening.is_shared() {
    <Area class="frame" period={@opening.days} stretch={@opening.stretch()} street={street}>
      <Grip
        handle={:opening(@opening.jobs[0].id)}
        class="tag"
        aria-label="Opening of {words.list(@opening.jobs.map(job => job.code()))}"
      >
        <Icon name={icons.grip_vertical}/>
        "{@opening.jobs.size} share"
      </Grip>
    </Area>
  }
  for booking in dig.bookings key booking.job.id {
    <Area class="trench-fill" period={booking.open} stretch={booking.job.stretch} street={street}/>
  }
  if @opening.resurfacing_days() is some(period) {
    <Area class="resurfacing-fill" period={period} stretch={@opening.stretch()} street={street}/>
  }
}

view JobBlock(booking: Booking, street: Street) {
  live job = booking.job
  live is_flagged = not booking.flags.is_empty()
  live summary = "{@job.title}, {words.stretch(@job.stretch)}, {words.dates(booking.turn)}"

  <Area class="job" period={booking.turn} stretch={@job.stretch} street={street}>
    <Grip
      handle={:job(@job.id)}
      class="block"
      aria-current={focus.selected_job == @job.id}
      class.flagged={@is_flagged}
      data-utility={@job.utility}
      aria-label={@job.code()}
      aria-description="{@summary}{if @is_flagged { ", flagged" } else { "" }}"
    >
      <b>{@job.code()}</b>
      <span class="title">{@job.title}</span>
    </Grip>
    if @is_flagged {
      <span class="mark flag"><Icon name={icons.flag}/></span>
    } else if not @job.exemptions.is_empty() {
      <span class="mark exempt"><Icon name={icons.check}/></span>
    }
  </Area>
}
