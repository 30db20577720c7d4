import test_tabs { css, open_tab }
import ../clerk { drag, measure, open_office, pull, scores, track }

with test_tabs

const at_first: List<Text> = ["11", "237", "$560,428.50", "3"]

// C3 runs from 120 to 540 m, and the trench is already open from 60 to 460 m. So 340 m are saved,
// at $187.40 each.
const with_c3_sharing: List<Text> = ["10", "233", "$496,712.50", "3"]

test "a job that's dragged to an opening joins it, and the move is saved" {
  tab = open_office()
  drag(tab, "C3", "Mill Road", -75)
  expect measure(tab, "C3", "Mill Road", 600) == "2027-04-19 for 12 days, 120 to 540 m"
  expect scores(tab) == with_c3_sharing
  tab.reload()
  expect scores(tab) == with_c3_sharing
}

test "the totals follow a drag, and Escape puts everything back" {
  tab = open_office()
  pull(tab, "C3", "Mill Road", -75)
  expect scores(tab) == with_c3_sharing and tab.texts(css(".readout")) == ["31 Mar"]
  tab.press("escape")
  tab.pointer_up()
  expect scores(tab) == at_first and tab.is_disabled("Undo")
}

test "a drag that the browser interrupts changes nothing" {
  tab = open_office()
  pull(tab, "C3", "Mill Road", -75)
  tab.fire_event(track("Mill Road"), "pointercancel")
  tab.pointer_up()
  expect scores(tab) == at_first
}

test "an unsteady click, or a drop back into the same turn, isn't a change" {
  tab = open_office()
  drag(tab, "C3", "Mill Road", 1)
  drag(tab, "G2", "Mill Road", 5)
  expect tab.is_disabled("Undo")
}

test "an opening is dragged as a whole" {
  tab = open_office()
  drag(tab, "Opening of W1 and G2", "Mill Road", -30)
  expect measure(tab, "W1", "Mill Road", 600) == "2027-02-13 for 21 days, 60 to 380 m"
  expect measure(tab, "G2", "Mill Road", 600) == "2027-03-06 for 14 days, 180 to 460 m"
}

test "putting off the repaving clears the flag on the dig that came after it" {
  tab = open_office()
  drag(tab, "Repaving of Mill Road, 0–600 m", "Mill Road", 60)
  expect tab.texts(css(".flagged b")) == ["C6", "P13"]
}

test "a drag stops at the start of the year" {
  tab = open_office()
  drag(tab, "C14", "Station Lane", -265)
  expect measure(tab, "C14", "Station Lane", 320) == "2027-01-01 for 10 days, 100 to 300 m"
}

test "the arrow keys move a job by a day, or by a week with Shift" {
  tab = open_office()
  tab.press_in("C3", "right")
  tab.press("shift+right")
  expect measure(tab, "C3", "Mill Road", 600) == "2027-06-22 for 12 days, 120 to 540 m"
}

test "the calendar follows a job that the keys take into the next year" {
  tab = open_office()
  tab.focus("W8")
  for _ in 0..12 { tab.press("shift+right") }
  expect tab.is_visible("2028") and tab.is_focused("W8")
}

test "a move can be undone and redone" {
  tab = open_office()
  drag(tab, "C3", "Mill Road", -75)
  tab.press("ctrl+z")
  expect scores(tab) == at_first
  tab.click("Redo")
  expect scores(tab) == with_c3_sharing
}

test "two tabs keep each other's moves, and neither can undo the other's" {
  (first, second) = (open_office(), open_office())
  drag(first, "C3", "Mill Road", -75)
  pull(first, "P4", "Mill Road", -80)
  drag(second, "C6", "Harbour Street", -60)
  expect first.is_disabled("Undo")
  first.pointer_up()
  for tab in [first, second] { expect scores(tab) == ["10", "233", "$422,304.50", "1"] }
}
