// The year runs across the calendar, and each street has a lane in it.
import icons { Icon }
import ../rules/days
import ../rules/words
import ../rules/works { Utility }
import ../state/desk
import ../state/drag
import ../state/focus
import ../state/forms
import ./lane { Lane }
import ./overdue_notice { OverdueNotice }
import ./scale

table Zoom | label: Str | percent: Int {
  year     | "Year"     | 100
  half     | "6 months" | 200
  quarter  | "3 months" | 400
}

const least_sheet_width = 600

var window_size = Window.size()

task follow_window {
  loop {
    await Window.wait_for(["resize"])
    @window_size = Window.size()
  }
}

// A little under what the style sheets give a track. It allows for the page's margins, two scroll
// bars, the side panel and the ruler.
fn track_width(window_width: Int, zoom: Zoom) -> F64 {
  beside = if window_width >= 1100 { 374 } else { 0 }
  sheet = max(min(window_width, 1728) - 80 - beside, least_sheet_width)
  F64(sheet * zoom.percent / 100 - 68)
}

// Four lanes fit the window, if it isn't too small.
fn track_height(window_height: Int) -> F64 { F64(((window_height - 460) / 4).clamp(76, 132)) }

pub view Calendar() {
  var zoom = Zoom.year

  <section class="panel" aria-label="Calendar">
    <div class="toolbar">
      <YearPicker/>
      <button class="ghost small" on.click={forms.open(:street(none))}>
        <Icon name={icons.plus}/>"Add street"
      </button>
      <div class="segmented" role="group" aria-label="Zoom">
        for choice in Zoom.all {
          <button
            aria-pressed={choice == @zoom}
            on.click={
              @zoom = choice
              focus.scroll_to_selection()
            }
          >
            {choice.label}
          </button>
        }
      </div>
    </div>
    <OverdueNotice/>
    <div class="scroller">
      <div
        class="sheet"
        style.width="{@zoom.percent}%"
        style.min-width="{least_sheet_width * @zoom.percent / 100}px"
      >
        <Months/>
        for street_plan in drag.plans key street_plan.street.id {
          <Lane
            plan={street_plan}
            width={track_width(@window_size.0, @zoom)}
            height={track_height(@window_size.1)}
          />
        }
      </div>
    </div>
    if desk.saved.streets.is_empty() {
      <div class="empty">
        <h3>"No streets yet"</h3>
        <p>"Add a street, and then the jobs and the repaving that are planned on it."</p>
      </div>
    }
    <Legend/>
  </section>
}

pub view YearPicker() {
  live elsewhere = drag.plans.sum(plan => {
    plan.bookings().count(booking => not booking.open.overlaps(focus.window))
  })

  <div class="year">
    <button
      class="ghost icon"
      aria-label="Previous year"
      disabled={focus.year <= days.first_year}
      on.click={focus.show_year(focus.year - 1)}
    >
      <Icon name={icons.chevron_left}/>
    </button>
    <h2>"{focus.year}"</h2>
    <button
      class="ghost icon"
      aria-label="Next year"
      disabled={focus.year >= days.last_year}
      on.click={focus.show_year(focus.year + 1)}
    >
      <Icon name={icons.chevron_right}/>
    </button>
    if @elsewhere > 0 {
      <small class="muted">"{@elsewhere.with_noun("job", "jobs")} in other years"</small>
    }
  </div>
}

pub view Months() {
  <div class="months" aria-hidden="true">
    for month in days.months(focus.year) key month.from {
      <span style.width="{scale.extent(month, focus.window).size}%">{words.month(month.from)}</span>
    }
  </div>
}

view Legend() {
  <ul class="legend" aria-label="Legend">
    for utility in Utility.all {
      <li><i class="swatch" data-utility={utility}></i>{utility.label}</li>
    }
    <li><i class="swatch trench-fill"></i>"Open trench"</li>
    <li><i class="swatch resurfacing-fill"></i>"Resurfacing"</li>
    <li><i class="swatch repaving-fill"></i>"Repaving"</li>
    <li><i class="swatch no-dig-fill"></i>"No digging"</li>
    <li><Icon name={icons.user}/>"Digs alone"</li>
    <li><Icon name={icons.lock}/>"Issued"</li>
    <li><Icon name={icons.triangle_alert}/>"Clash"</li>
    <li><i class="key suggested"></i>"Suggested move"</li>
    <li><i class="key today"></i>"Today"</li>
  </ul>
}
