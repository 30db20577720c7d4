// One street, with time running across and distance running down. So two jobs that could share a
// trench are side by side, and a job in a no-dig period is on top of it.
import icons { Icon }
import widgets/menus
import ../rules/days
import ../rules/plan { StreetPlan }
import ../rules/warnings/clashes
import ../rules/words
import ../rules/works { Street }
import ../state/advisor
import ../state/desk
import ../state/drag
import ../state/focus
import ../state/forms
import ./blocks { JobBlock, OpeningBlock, PavingBlock }
import ./hints { Arrow, DragOutline, Request }
import ./layout
import ./scale
import ./street_form

// The track has at least this width and height, in pixels.
pub view Lane(plan: StreetPlan, width: F64, height: F64) {
  live street = plan.street
  live bookings = plan.bookings().sorted_by(booking => booking.job.id)
  live clashing = clashes.among(plan).map(booking => booking.job.id)
  live placed = layout.lay_out(plan, @clashing, focus.window, width, height)
  live suggestions = advisor.suggestions.filter(it => it.from.street_id == @street.id)
  live outline = if drag.outline?.street_id == @street.id { copy drag.outline } else { none }

  <section class="lane" aria-label={@street.name}>
    <header>
      <h3>{@street.name}</h3>
      <StreetMenu street={@street}/>
      <small>"resurfacing {words.money(@street.rate)} a metre"</small>
    </header>
    <div class="ruler" aria-hidden="true">
      <span>"0 m"</span>
      <span>{words.metres(@street.length)}</span>
    </div>
    // The track follows the pointer, since a block may be redrawn as openings merge and part.
    <div
      class="track"
      style.height="{@placed.track.height}px"
      class.dragging={@outline is not none}
      on.pointerdown={drag.begin(event)}
      on.pointermove={drag.follow(event)}
      on.pointerup={drag.drop(event)}
      on.pointercancel={drag.cancel()}
    >
      <Gridlines/>
      for paving in @street.pavings { <PavingBlock paving={paving} street={@street}/> }
      for booking in @bookings key booking.job.id {
        if focus.selected_job == booking.job.id { <Request job={booking.job} street={@street}/> }
      }
      if @outline is none {
        for suggestion in @suggestions key suggestion.movers[0].id {
          <Arrow suggestion={suggestion} street={@street}/>
        }
      }
      for dig in plan.digs key dig.opening.id() {
        <OpeningBlock
          dig={dig}
          street={@street}
          tag={@placed.tags.get(dig.opening.id())}
          track={@placed.track}
        />
      }
      for booking in @bookings key booking.job.id {
        look = @placed.jobs.get(booking.job.id) else continue
        <JobBlock
          booking={booking}
          street={@street}
          is_clashing={@clashing.has(booking.job.id)}
          look={look}
          track={@placed.track}
        />
      }
      if @outline is some(outline) {
        <DragOutline outline={outline} street={@street}/>
      }
    </div>
  </section>
}

view StreetMenu(street: Street) {
  <menus.Menu class="ghost icon small" aria-label="Options for {street.name}">
    view label() { <Icon name={icons.ellipsis}/> }
    <menus.MenuItem on.click={forms.open(:job(street.id, none))}>"Add a job here"</menus.MenuItem>
    <menus.MenuItem on.click={forms.open(:paving(street, none))}>"Add repaving"</menus.MenuItem>
    <menus.MenuItem on.click={forms.open(:street(street))}>"Edit street"</menus.MenuItem>
    <menus.MenuItem on.click={street_form.delete(street)}>"Delete street"</menus.MenuItem>
  </menus.Menu>
}

view Gridlines() {
  for month in days.months(focus.year) key month.from {
    <i class="gridline" style.left="{scale.percent(month.from, focus.window)}%"></i>
  }
  if focus.window.has(desk.today) {
    <i class="gridline today" style.left="{scale.percent(desk.today, focus.window)}%"></i>
  }
}
