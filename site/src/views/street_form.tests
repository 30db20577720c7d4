import test_tabs { BrowserTab, css, open_tab }
import ../clerk { problems, scores }

with test_tabs

fn choose(tab: BrowserTab, street: Str, item: Str) {
  tab.click("Options for {street}")
  tab.click(item)
}

test "a new street gets a lane, unless its name is taken" {
  tab = open_tab("/")
  tab.click("Add street")
  tab.type("Name", "mill road")
  tab.type("Length (m)", "250")
  tab.click("Save")
  expect problems(tab) == ["There's already a street with that name."]
  tab.type("Name", "Mill Lane")
  tab.click("Save")
  expect tab.texts(css(".lane h3")).last() == "Mill Lane"

  choose(tab, "Mill Lane", "Add a job here")
  expect tab.texts(css("option:checked")).has("Mill Lane (250 m)")
}

test "a street can have a new rate, but can't be shorter than its works" {
  tab = open_tab("/")
  choose(tab, "Station Lane", "Edit street")
  expect tab.value("Resurfacing ($ a metre)") == "198.30"
  tab.type("Length (m)", "319")
  tab.click("Save")
  expect problems(tab) == ["The street has works as far as 320 m."]

  // Its 420 m of trench cost a cent more each.
  tab.type("Length (m)", "320")
  tab.type("Resurfacing ($ a metre)", "198.31")
  tab.click("Save")
  expect scores(tab)[2] == "$560,432.70"
}

test "deleting every street leaves an empty calendar" {
  tab = open_tab("/")
  for street in tab.texts(css(".lane h3")) { choose(tab, street, "Delete street") }
  expect scores(tab) == ["0", "0", "$0.00", "0"] and tab.is_visible("No streets yet")
}
