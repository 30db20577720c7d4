import test_tabs { css, open_tab, wait }
import ../clerk {
  change_unheard, click_all, open_after, open_high_street, saved_plan, scores, water_main,
}
import ../rules/register

with test_tabs

test "Undo doesn't erase a save that this tab hasn't heard of" {
  tab = open_tab("/")
  tab.click("Move C3")
  _ = change_unheard(tab, it => { it.office = "Renamed Office" })
  tab.click("Undo")
  expect saved_plan(tab).office == "Renamed Office"
}

test "only the last 200 changes can be undone" {
  set_time_limit(120s)
  tab = open_high_street([water_main()])
  tab.focus("W1")
  for _ in 0..201 { tab.press("right") }
  for _ in 0..201 { tab.press("ctrl+z") }
  expect tab.texts(css(".dates")) == ["2 Jun – 11 Jun 2027, 1 day later"]
}

const controls: List<List<Text>> = [
  ["Undo"],
  ["Redo"],
  ["Move P13"],
  ["Coordinate them all"],
  ["G2", "Delete job"],
  ["G2", "Edit job", "Save"],
  ["G5", "Withdraw the exemption"],
  ["Office", "Put every job back"],
  ["Office", "Save to a file"],
]

test "whatever is saved or downloaded next has another tab's work in it, heard of or not" {
  tab = open_tab("/")
  click_all(tab, ["Move C3", "Move W8", "Undo"])
  _ = change_unheard(tab, it => { it.office = "Renamed Office" })
  click_all(tab, controls[each(0..controls.size)])
  for _ in 0..2 { tab.press("ctrl+z") }

  expect saved_plan(tab).office == "Renamed Office"
  for file in tab.downloads() { expect register.read(file.text()) == saved_plan(tab) }
}

test "changes that a full browser couldn't save can still be undone, and saved to a file" {
  tab = open_tab("/")
  tab.click("Move C3")
  tab.set_storage_full(true)
  click_all(tab, ["Move W8", "Move P13", "Undo", "Office", "Save to a file"])
  expect scores(tab) == ["9", "229", "$466,927.50", "3"]

  other = open_tab("/", browser: "at home")
  other.store(:local, "register", tab.downloads()[0].text())
  expect scores(other) == scores(tab)
}

// The clock starts at 09:00 UTC on 1 March, and C6 would go to 3 April.
test "a minute after midnight, the letters and the suggestions go by the new date" {
  (zone, until_midnight) =
    each(("Asia/Kathmandu", 9h + 15m), ("Asia/Kolkata", 9h + 30m), ("Pacific/Marquesas", 24h + 30m))
  tab = open_after(24h * 33, zone: zone)
  wait(until_midnight - 1m)
  expect tab.is_visible("Move C6")
  wait(2m)
  expect not tab.is_visible("Move C6")
  tab.click("Letters")
  expect tab.texts(css(".paper header span")) == ["4 Apr 2027"]
}
