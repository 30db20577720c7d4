import json
import test_tabs { BrowserTab, css, open_tab }
import ../rules/register { Register }

with test_tabs

fn stored_plan(tab: BrowserTab) -> Register {
  register.read(tab.stored(:local, "register") else "") else panic("a plan has been saved")
}

// A tab that's frozen in the background isn't told of a save.
fn rename_the_office_unheard(tab: BrowserTab) {
  var plan = stored_plan(tab)
  plan.office = "Renamed Office"
  tab.store(:local, "register", json.encode(plan), is_heard: false)
}

test "Undo doesn't erase a save that this tab hasn't heard of" {
  tab = open_tab("/")
  tab.click("Move C3")
  rename_the_office_unheard(tab)
  tab.click("Undo")
  expect stored_plan(tab).office == "Renamed Office"
}
