// Moving things along the calendar. A drag is only a preview until it's dropped, so one that's
// interrupted leaves the register as it was.
import page
import ../rules/adjustments { Adjustment }
import ../rules/baseline
import ../rules/moves { Footprint, Handle }
import ../rules/plan { StreetPlan }
import ../rules/works { Policy, Street }
import ./desk
import ./focus

// A day is only a few pixels wide, so an unsteady click mustn't count as a drag.
const slack_pixels = 4.0

// Where the pointer was, and how wide its track and the page were then.
data Sighting { in_window: F64, on_track: F64, track_width: F64, page_width: F64? }

fn sight(event: PointerEvent) -> Sighting {
  Sighting {
    in_window: event.client_x,
    on_track: event.x,
    track_width: event.width,
    page_width: page.rect("html")?.width,
  }
}

// Scrolling the calendar carries a drag along. But a track also shifts when a scroll bar comes or
// goes, as one may when something is selected. That changes a width, and doesn't count.
fn Sighting.pixels_since(self, before: Sighting) -> F64 {
  is_steady = @track_width == before.track_width and @page_width == before.page_width
  if is_steady { @on_track - before.on_track } else { @in_window - before.in_window }
}

// `origin` is where in the window the press was, and `count` is none until the pointer has left
// there.
data Hold {
  handle: Handle,
  pointer: Int,
  origin: F64,
  last_seen: Sighting? = none,
  pixels: F64 = 0.0,
  count: Int? = none,
}

var held: Hold? = none

live pending: List<Adjustment> = moves_so_far() else []

// Works out the dragged street again, as it would be after the drop, and keeps the others.
fn previewed(saved: [StreetPlan], work_out: fn(Street, Policy) -> StreetPlan) -> List<StreetPlan> {
  saved.map(it => {
    if @outline?.street_id != it.street.id { return copy it }
    work_out(adjustments.applied(copy it.street, @pending), desk.saved.policy)
  })
}

pub live plans = previewed(desk.plans, plan.coordinated)

// A baseline depends on the repaving, which can be dragged too.
pub live baselines = previewed(desk.baselines, baseline.for_street)

// Where the pointer has taken the thing, which an opening may pull it away from.
pub live outline = outline_so_far()

fn moves_so_far() -> List<Adjustment>? {
  hold = try @held
  count = try hold.count
  if count == 0 { return none }
  moves.shift(try desk.plan_with(hold.handle), hold.handle, count)
}

fn outline_so_far() -> Footprint? {
  hold = try @held
  start = try desk.footprint(hold.handle)
  Footprint { ..start, period: start.period.shifted(try hold.count) }
}

// A block hears the press first, and then the track that it's on.
pub fn grab(handle: Handle, event: PointerEvent) {
  if event.button != 0 { return }
  @held = Hold { handle, pointer: event.id, origin: event.client_x }
  focus.select(handle)
}

pub fn begin(event: PointerEvent) {
  if edit @held is some(hold) and hold.pointer == event.id { hold.last_seen = sight(event) }
}

// Says why, if the thing can't be moved.
fn refuse_if_issued(handle: Handle) -> Bool {
  is_issued = desk.plans.any(it => moves.is_issued(it, handle))
  if is_issued {
    cancel()
    desk.explain(:issued)
  }

  is_issued
}

pub fn follow(event: PointerEvent) {
  var hold = copy (@held else return)
  if hold.pointer != event.id { return }
  seen = sight(event)
  hold.pixels += seen.pixels_since(hold.last_seen else panic("the track heard the press"))
  hold.last_seen = seen
  @held = hold
  if hold.count is none and (event.client_x - hold.origin).abs() < slack_pixels { return }
  if refuse_if_issued(hold.handle) { return }

  // Nothing is dragged out of sight.
  start = (desk.footprint(hold.handle) else return).period.from
  earliest = min(0, focus.window.from - start)
  latest = max(0, focus.window.to - 1 - start)
  count = (hold.pixels / event.width * F64(focus.window.size())).round()
  @held = Hold { ..hold, count: count.to_int_clamped(earliest, latest) }
}

fn is_drop_kept() -> Bool {
  before = desk.plan_with((@held else return false).handle) else return false
  moves.is_worth_keeping(before, plan.after(before, @pending, desk.saved.policy))
}

pub fn drop(event: PointerEvent) {
  if @held?.pointer != event.id { return }
  if is_drop_kept() { desk.adjust(@pending) }
  cancel()
}

pub live is_dragging = @held is not none

pub fn cancel() { @held = none }

// A button that's let go in another window is never reported.
task let_go_on_leaving {
  loop {
    await Window.wait_for(["blur"])
    cancel()
  }
}

pub fn press_key(handle: Handle, event: KeyEvent) {
  direction = match event.key {
    "ArrowLeft" => -1
    "ArrowRight" => 1
    else => return
  }

  // With Alt, these keys are the browser's Back and Forward.
  if event.alt or event.meta { return }
  event.prevent_default()
  cancel()
  if refuse_if_issued(handle) { return }
  step = if event.shift { 7 * direction } else { direction }
  chosen =
    moves.nudge(desk.plan_with(handle) else return, handle, step, desk.saved.policy) else return
  desk.adjust(chosen)
  focus.go_to(handle)
}
