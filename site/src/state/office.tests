import test_tabs { BrowserTab, css, open_tab }
import ../clerk { scores }

with test_tabs

fn choose(tab: BrowserTab, item: Str) {
  tab.click("Office")
  tab.click(item)
}

fn open_file(tab: BrowserTab, contents: [u8]) {
  tab.add_file("plan.json", "application/json", contents)
  choose(tab, "Open a file…")
  tab.drop_files(css(".drop-zone"), ["plan.json"])
}

test "the policy decides what merges, and how long streets are closed" {
  tab = open_tab("/")
  choose(tab, "Office policy…")
  tab.type("Longest gap (days)", "0")
  tab.type("Resurfacing (days)", "0")
  tab.click("Save")
  expect scores(tab) == ["14", "193", "$699,681.50", "3"]
}

test "every job can be put back where it asked to be" {
  tab = open_tab("/")
  tab.click("Coordinate them all")
  choose(tab, "Put every job back")
  expect scores(tab) == ["11", "237", "$560,428.50", "3"]
}

test "a plan that's saved to a file opens in another browser" {
  tab = open_tab("/")
  tab.click("Coordinate them all")
  choose(tab, "Save to a file")

  other = open_tab("/", browser: "at home")
  open_file(other, tab.downloads()[0].body)
  expect scores(other) == ["8", "225", "$435,199.50", "0"]
}

test "a file that isn't a plan changes nothing" {
  tab = open_tab("/")
  open_file(tab, `{"streets": 3}`.bytes)
  expect tab.has_text(css("dialog"), "Nothing was changed.") and scores(tab)[0] == "11"
}

test "starting empty asks first, and leaves every screen usable" {
  tab = open_tab("/")
  choose(tab, "Start empty…")
  tab.click("Cancel")
  expect scores(tab)[0] == "11"

  choose(tab, "Start empty…")
  tab.click("Replace")
  tab.reload()
  expect tab.is_visible("No streets yet")
  for (screen, words) in [
    ("Jobs", "There are no jobs yet."),
    ("Comparison", "There are no streets yet."),
    ("Letters", "No letters yet"),
  ] {
    tab.click(screen)
    expect tab.is_visible(words)
  }

  choose(tab, "Load the example…")
  tab.click("Replace")
  expect scores(tab)[0] == "11"
}

test "the clerk is told if what was saved can't be read" {
  tab = open_tab("/")
  expect tab.count(css(".unreadable")) == 0
  tab.store(:local, "register", "\{")
  tab.reload()
  expect tab.count(css(".unreadable")) == 1
}
