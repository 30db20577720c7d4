import test_tabs { BrowserTab, css, open_tab }
import ../clerk {
  click_all, february, open_high_street, open_office, open_with_february_settled, opening_of, pull,
  rows, scores, sewer_and_leak,
}

with test_tabs

fn open_file(tab: BrowserTab, contents: [u8]) {
  tab.add_file("plan.json", "application/json", contents)
  click_all(tab, ["Office", "Open a file…"])
  tab.drop_files(css(".drop-zone"), ["plan.json"])
}

// With no gap and no days for resurfacing, nothing in the example town merges.
fn open_with_a_strict_policy() -> BrowserTab {
  tab = open_office()
  click_all(tab, ["Office", "Office policy…"])
  tab.type("Longest gap (days)", "0")
  tab.type("Resurfacing (days)", "0")
  tab.click("Save")
  tab
}

test "the policy decides what merges, and how long streets are closed" {
  tab = open_with_a_strict_policy()
  expect scores(tab) == ["14", "193", "$699,681.50", "3"]
}

// Mill Road's four jobs take 57 days, and dig 1,190 m at $187.40.
test "the figures for digging alone go by the office's policy" {
  tab = open_with_a_strict_policy()
  expect tab.texts(css(".score .before"))[1] == "193 if each dug alone"
  tab.click("Comparison")
  expect rows(tab, "By street", 6).has("Mill Road | 57 | 57 | $223,006.00 | $223,006.00 | $0.00")
}

// P4's ten days can now run right up to the repaving of 6 September.
test "suggestions go by the office's policy" {
  tab = open_with_a_strict_policy()
  tab.click("Move P4")
  tab.click("P4")
  expect tab.texts(css(".dates")) == ["27 Aug – 5 Sep 2027, 52 days earlier"]
}

// W1 ends on 4 April, so under the usual policy G2 would share its trench from any of these dates.
test "a drag and the arrow keys go by the office's policy" {
  tab = open_with_a_strict_policy()
  tab.press_in("G2", "right")
  expect tab.texts(css(".dates")) == ["13 Apr – 26 Apr 2027, 1 day later"]
  pull(tab, "G2", "Mill Road", -4)
  expect scores(tab)[0] == "14"
  tab.pointer_up()
  expect tab.texts(css(".dates")) == ["9 Apr – 22 Apr 2027, 3 days earlier"]
}

test "every job can be put back where it asked to be" {
  tab = open_tab("/")
  tab.click("Coordinate them all")
  click_all(tab, ["Office", "Put every job back"])
  expect scores(tab) == ["11", "237", "$560,428.50", "3"]
}

test "a plan that's saved to a file opens in another browser" {
  tab = open_tab("/")
  tab.click("Coordinate them all")
  click_all(tab, ["Office", "Save to a file"])

  other = open_tab("/", browser: "at home")
  open_file(other, tab.downloads()[0].body)
  expect scores(other) == ["8", "225", "$360,791.50", "0"]
}

test "a file that isn't a plan changes nothing" {
  tab = open_tab("/")
  open_file(tab, `{"streets": 3}`.bytes)
  expect tab.has_text(css("dialog"), "Nothing was changed.") and scores(tab)[0] == "11"
}

test "starting empty asks first, and leaves every screen usable" {
  tab = open_tab("/")
  click_all(tab, ["Office", "Start empty…"])
  tab.click("Cancel")
  expect scores(tab)[0] == "11"

  click_all(tab, ["Office", "Start empty…"])
  tab.click("Replace")
  tab.reload()
  expect tab.is_visible("No streets yet")
  for (screen, words) in [
    ("Jobs", "There are no jobs yet."),
    ("Comparison", "There are no streets yet."),
    ("Letters", "No letters yet"),
  ] {
    tab.click(screen)
    expect tab.is_visible(words)
  }

  click_all(tab, ["Office", "Load the example…"])
  tab.click("Replace")
  expect scores(tab)[0] == "11"
}

test "the clerk is told if what was saved can't be read" {
  tab = open_tab("/")
  expect tab.count(css(".unreadable")) == 0
  tab.store(:local, "register", "\{")
  tab.reload()
  expect tab.count(css(".unreadable")) == 1
}

test "a saved plan that can't be read can be downloaded, just as it is" {
  damaged = each("\{", `{"office":"Ada's","streets":[{"name":"Mill Road"}]}`, "Mill Road, 60–380 m")
  tab = open_tab("/")
  tab.store(:local, "register", damaged)
  tab.reload()
  tab.click("Download what was saved")
  expect tab.downloads().map(file => file.text()) == [damaged]
}

test "permits are kept in a file" {
  tab = open_with_february_settled()
  click_all(tab, ["Office", "Save to a file"])

  other = open_tab("/", browser: "at home")
  open_file(other, tab.downloads()[0].body)
  expect opening_of(other, "G2") == february and scores(other) == ["2", "26", "$25,000.00", "0"]
}

test "marks are kept in a file" {
  tab = open_high_street(sewer_and_leak((4, 26)))
  click_all(tab, ["G2", "Dig alone"])
  click_all(tab, ["Office", "Save to a file"])

  other = open_tab("/", browser: "at home")
  open_file(other, tab.downloads()[0].body)
  expect opening_of(other, "G2")[1..] == ["G2 | 26 Apr – 27 Apr 2027 | $600.00"]
  expect scores(other) == ["2", "55", "$40,600.00", "0"]
}

test "an issued opening keeps its rate and its days of resurfacing, even for digging alone" {
  tab = open_with_february_settled()
  tab.click("Options for High Street")
  tab.click("Edit street")
  tab.type("Resurfacing ($ a metre)", "120")
  tab.click("Save")
  click_all(tab, ["Office", "Office policy…"])
  tab.type("Resurfacing (days)", "6")
  tab.click("Save")

  expect opening_of(tab, "G2") == february
  expect tab.texts(css(".total .number")) == ["$15,000.00", "$5,000.00"]
  expect opening_of(tab, "S3")
    == ["Closed 2 Mar – 10 Mar 2027, 9 days", "S3 | 2 Mar – 4 Mar 2027 | $12,000.00"]
  expect scores(tab) == ["2", "28", "$27,000.00", "0"]
  tab.click("Comparison")
  expect rows(tab, "By street", 6)
    == ["High Street | 25 | 28 | $32,000.00 | $27,000.00 | $5,000.00"]
  expect rows(tab, "By applicant", 6)[0] == "Gas Co | 1 | 1 | $10,000.00 | $7,500.00 | $2,500.00"
}
