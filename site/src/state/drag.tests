import test_tabs { BrowserTab, css, wait }
import ../clerk {
  drag, measure, open_high_street, open_office, pull, repaving, request, saved_plan, scores, track,
  water_main,
}

with test_tabs

const at_first: List<Text> = ["11", "237", "$560,428.50", "3"]

// C3 runs from 120 to 540 m, and the trench is already open from 60 to 460 m. So 340 m are saved,
// at $187.40 each.
const with_c3_sharing: List<Text> = ["10", "233", "$496,712.50", "3"]

test "a job that's dragged to an opening joins it, and the move is saved" {
  tab = open_office()
  drag(tab, "C3", "Mill Road", -75)
  expect measure(tab, "C3", "Mill Road", 600) == "2027-04-19 for 12 days, 120 to 540 m"
  expect scores(tab) == with_c3_sharing
  tab.reload()
  expect scores(tab) == with_c3_sharing
}

test "the totals follow a drag, and Escape puts everything back" {
  tab = open_office()
  pull(tab, "C3", "Mill Road", -75)
  expect scores(tab) == with_c3_sharing and tab.texts(css(".readout")) == ["31 Mar"]
  tab.press("escape")
  tab.pointer_up()
  expect scores(tab) == at_first and tab.is_disabled("Undo")
}

test "a drag that the browser interrupts changes nothing" {
  tab = open_office()
  pull(tab, "C3", "Mill Road", -75)
  tab.fire_event(track("Mill Road"), "pointercancel")
  tab.pointer_up()
  expect scores(tab) == at_first
}

test "an unsteady click, or a drop back into the same turn, isn't a change" {
  tab = open_office()
  drag(tab, "C3", "Mill Road", 1)
  drag(tab, "G2", "Mill Road", 5)
  expect tab.is_disabled("Undo")
}

test "an opening is dragged as a whole" {
  tab = open_office()
  drag(tab, "Opening of W1 and G2", "Mill Road", -30)
  expect measure(tab, "W1", "Mill Road", 600) == "2027-02-13 for 21 days, 60 to 380 m"
  expect measure(tab, "G2", "Mill Road", 600) == "2027-03-06 for 14 days, 180 to 460 m"
}

test "putting off the repaving clears the flag on the dig that came after it" {
  tab = open_office()
  drag(tab, "Repaving of Mill Road, 0–600 m", "Mill Road", 60)
  expect tab.texts(css(".flagged b")) == ["C6", "P13"]
}

test "a drag stops at the start of the year" {
  tab = open_office()
  drag(tab, "C14", "Station Lane", -265)
  expect measure(tab, "C14", "Station Lane", 320) == "2027-01-01 for 10 days, 100 to 300 m"
}

test "a drag stops at the end of the year" {
  tab = open_high_street([water_main()])
  tab.resize(1400, 1000)
  drag(tab, "W1", "High Street", 230)
  expect tab.texts(css(".dates")) == ["31 Dec 2027 – 9 Jan 2028, 213 days later"]
}

test "an arrow key with Alt is left to the browser" {
  tab = open_high_street([water_main()])
  tab.click("W1")
  tab.press_in("W1", "alt+right")
  expect tab.texts(css(".dates")) == ["1 Jun – 10 Jun 2027, as requested"]
}

test "the arrow keys move a job by a day, or by a week with Shift" {
  tab = open_office()
  tab.press_in("C3", "right")
  tab.press("shift+right")
  expect measure(tab, "C3", "Mill Road", 600) == "2027-06-22 for 12 days, 120 to 540 m"
}

test "the calendar follows a job that the keys take into the next year" {
  tab = open_office()
  tab.focus("W8")
  for _ in 0..12 { tab.press("shift+right") }
  expect tab.is_visible("2028") and tab.is_focused("W8")
}

test "a move can be undone and redone" {
  tab = open_office()
  drag(tab, "C3", "Mill Road", -75)
  tab.press("ctrl+z")
  expect scores(tab) == at_first
  tab.click("Redo")
  expect scores(tab) == with_c3_sharing
}

test "two tabs keep each other's moves, and neither can undo the other's" {
  (first, second) = (open_office(), open_office())
  drag(first, "C3", "Mill Road", -75)
  pull(first, "P4", "Mill Road", -80)
  drag(second, "C6", "Harbour Street", -60)
  expect first.is_disabled("Undo")
  first.pointer_up()
  for tab in [first, second] { expect scores(tab) == ["10", "233", "$422,304.50", "1"] }
}

// The tests' Chromium hides its scroll bars, so a window that's this much narrower stands for one
// that has gained a scroll bar.
const scroll_bar = 15

fn scroll_calendar(tab: BrowserTab, pixels: F64) {
  tab.scroll_by(css(".scroller"), pixels, 0.0)
  wait(1s)
}

// Presses on the target, and returns where in the window that was.
fn press_on(tab: BrowserTab, target: Str) -> (F64, F64) {
  tab.point_at(target, 3.0, 6.0)
  block = tab.bounding_box(target)
  tab.pointer_down()
  (block.x + 3.0, block.y + 6.0)
}

fn slide(tab: BrowserTab, from: (F64, F64), right: F64, down: F64 = 0.0) {
  whole = tab.bounding_box(css("html"))
  tab.point_at(css("html"), from.0 + right - whole.x, from.1 + down - whole.y)
}

fn day_width(tab: BrowserTab) -> F64 { tab.bounding_box(track("High Street")).width / 365.0 }

test "a job goes only as far as the pointer does, though selecting it brings a scroll bar" {
  set_time_limit(120s)
  (width, height) = each((1366, 625), (1280, 600), (1024, 768), (800, 900))
  (zoom, right, down) = each(("3 months", 1.0, 0.0), ("6 months", 0.0, 1.0))
  tab = open_high_street([water_main(start: (11, 15))], pavings: [repaving(2028, 1, 28)])
  tab.resize(width, height)
  tab.click(zoom)
  scroll_calendar(tab, 9000.0)
  clicked = press_on(tab, "W1")
  tab.resize(width - scroll_bar, height)
  slide(tab, clicked, right, down: down)
  tab.pointer_up()
  expect tab.texts(css(".dates")) == ["15 Nov – 24 Nov 2027, as requested"]
  expect scores(tab)[2] == "$0.00" and tab.is_disabled("Undo")

  tab.press("escape")
  tab.resize(width, height)
  scroll_calendar(tab, 9000.0)
  grabbed = press_on(tab, "W1")
  tab.resize(width - scroll_bar, height)
  slide(tab, grabbed, 7.0 * day_width(tab))
  tab.pointer_up()
  expect tab.texts(css(".dates")) == ["22 Nov – 1 Dec 2027, 7 days later"]
}

// Each thing that can be dragged, and which of the plan's four dates go with it.
const grips: List<(Text, List<Int>)> = [
  ("W1", [1, 0, 0, 0]),
  ("Opening of W1 and G2", [1, 1, 0, 0]),
  ("Caption of C3", [0, 0, 1, 0]),
  ("Repaving of High Street, 420–480 m", [0, 0, 0, 1]),
]

// It's all late in the year, so that it's in sight at the calendar's right end.
fn open_late_works() -> BrowserTab {
  open_high_street(
    [
      request(1, :water, (0, 200), 150, 10, (11, 20)),
      request(2, :gas, (0, 200), 100, 5, (11, 30)),
      request(3, :cable, (560, 566), 50, 1, (12, 1)),
    ],
    pavings: [repaving(2027, 12, 1, stretch: (420, 480))],
  )
}

fn saved_dates(tab: BrowserTab) -> List<Int> {
  filed = saved_plan(tab)
  filed.jobs().map(it => it.pencilled) + filed.streets[0].pavings.map(it => it.start)
}

// In the narrowest window, the track has its least width and keeps it.
test "however the page shifts under the pointer, a click moves nothing, and a drag goes its length" {
  set_time_limit(120s)
  (target, goes) = grips[each(0..grips.size)]
  (width, zoom, short_of_the_end) =
    each((400, "Year", 0.0), (800, "6 months", 5.0), (1366, "3 months", 0.0))
  (widening, slip, count) = each((-scroll_bar, 3.0, 7), (scroll_bar, -3.0, -12))
  tab = open_late_works()
  before = saved_dates(tab)
  tab.click(zoom)
  for is_drag in [false, true] {
    tab.press("escape")
    tab.resize(width, 900)
    scroll_calendar(tab, 9000.0)
    scroll_calendar(tab, -short_of_the_end)
    pressed = press_on(tab, target)
    tab.resize(width + widening, 900)
    slide(tab, pressed, if is_drag { F64(count) * day_width(tab) } else { slip }, down: slip)
    tab.pointer_up()
    expect saved_dates(tab)
      == List.filled_by(4, i => before[i] + if is_drag { goes[i] * count } else { 0 })
  }
}

test "a job that's being dragged goes along as the calendar is scrolled, but a clicked one stays" {
  (is_drag, dates) = each(
    (false, "20 Nov – 29 Nov 2027, as requested"),
    (true, "7 Nov – 16 Nov 2027, 13 days earlier"),
  )
  tab = open_high_street([water_main(start: (11, 20))])
  tab.click("3 months")
  scroll_calendar(tab, 9000.0)
  pressed = press_on(tab, "W1")
  if is_drag { slide(tab, pressed, -3.0 * day_width(tab)) }
  scroll_calendar(tab, -10.0 * day_width(tab))
  slide(tab, pressed, if is_drag { -3.0 * day_width(tab) } else { 1.0 })
  tab.pointer_up()
  expect tab.texts(css(".dates")) == [dates]
}

// Each total as it's planned, its change, and what it would be if each job dug alone.
fn totals(tab: BrowserTab) -> List<Text> {
  tab.texts(css(".score :is(b, .change, .before)")).map(it => it.replace(" if each dug", ""))
}

test "the figures for digging alone follow a drag of repaving" {
  tab = open_high_street([water_main()], pavings: [repaving(2027, 9, 1)])
  pressed = press_on(tab, "Repaving of High Street, 0–600 m")
  slide(tab, pressed, -48.0 * day_width(tab))
  expect tab.texts(css(".readout")) == ["15 Jul"]
  expect totals(tab)[4..] == ["$0.00", "$0.00 alone", "0", "0 alone"]
  slide(tab, pressed, -123.0 * day_width(tab))
  expect tab.texts(css(".readout")) == ["1 May"]
  expect totals(tab)[4..] == ["$40,000.00", "$40,000.00 alone", "1", "1 alone"]
  tab.press("escape")
  expect totals(tab)[4..] == ["$40,000.00", "$40,000.00 alone", "0", "0 alone"]
}

// Every total and count that's on the screen with the calendar.
fn figures(tab: BrowserTab) -> List<Text> {
  totals(tab)
    + tab.texts(css(".year small, .overdue :is(p, .includes), aside :is(.closed, .number)"))
}

fn expect_the_drop_to_keep_the_figures(tab: BrowserTab, target: Str, count: Int) {
  slide(tab, press_on(tab, target), F64(count) * day_width(tab))
  shown = figures(tab)
  tab.pointer_up()
  expect figures(tab) == shown
}

// The drags reach the past, a waiver, a flag, another opening and the next year.
test "every figure that's shown during a drag is what the drop gives" {
  set_time_limit(120s)
  tab = open_high_street(
    [
      request(1, :water, (0, 200), 150, 10, (6, 1)),
      request(2, :gas, (0, 200), 100, 5, (6, 11)),
      request(3, :cable, (100, 400), 50, 10, (7, 20)),
      request(4, :sewer, (500, 600), 250, 10, (1, 10)),
    ],
    pavings: [repaving(2027, 10, 1, stretch: (150, 450))],
  )
  target = each("W1", "C3", "Opening of W1 and G2", "Repaving of High Street, 150–450 m")
  expect_the_drop_to_keep_the_figures(tab, target, each(-150, -40, 45, 210))
}

// No job has road in common with the next. Dragged near G2, S4 draws all four into one opening, in
// which their turns are the dates that they already had.
test "a drag that merges jobs without changing their turns is dropped as it was shown" {
  tab = open_high_street([
    request(1, :water, (0, 200), 200, 15, (6, 1)),
    request(2, :gas, (400, 600), 150, 15, (6, 16)),
    request(3, :cable, (0, 100), 100, 15, (7, 1)),
    request(4, :sewer, (150, 500), 50, 15, (7, 16)),
  ])
  expect_the_drop_to_keep_the_figures(tab, "S4", -5)
  expect scores(tab) == ["1", "64", "$60,000.00", "0"]
}
