import test_tabs { css, open_blank_tab, open_tab, wait }
import ./clerk { february, open_with_february_settled, opening_of, scores }

with test_tabs

// Alone, the 14 jobs need 193 days of work and 56 of resurfacing, and two of them have a day in
// common. Sharing saves 200 m on Mill Road at $187.40, and 620 m on Orchard Avenue at $164.15.
test "the totals compare the plan with every job digging alone" {
  tab = open_tab("/")
  expect scores(tab) == ["11", "237", "$560,428.50", "3"]
  expect tab.texts(css(".score .change")) == ["−3", "−11", "−$139,253.00"]
  expect tab.texts(css(".score .before")).map(it => it.replace(" if each dug alone", ""))
    == ["14", "248", "$699,681.50", "3"]
}

test "a plan that's worse than what was asked for says so" {
  tab = open_tab("/")
  tab.click("C3")
  tab.type("New start", "2027-12-01")
  tab.click("Move there")
  expect scores(tab)[3] == "4" and tab.texts(css(".score .worse")) == ["+1"]
}

test "the help gives the office's own policy" {
  tab = open_tab("/")
  tab.click("How it works")
  expect tab.has_text(css("dialog"), "no more than 7 days apart")
}

test "every screen fits a phone" {
  tab = open_tab("/")
  tab.resize(360, 740)
  for screen in ["Jobs", "Comparison", "Letters", "Calendar"] {
    tab.click(screen)
    expect not tab.overflows_horizontally(css("html"))
  }
}

test "on a phone, a finger drags a job, and its panel then comes into sight" {
  tab = open_blank_tab()
  tab.add_touch_screen()
  tab.resize(390, 800)
  tab.visit("/")
  tab.finger_down("C3", 8.0, 30.0)
  tab.finger_move("G2", 8.0, 20.0)
  tab.finger_up()
  wait(1s)
  expect scores(tab)[0] == "10"
  expect tab.bounding_box(css("aside h2")).y < 600.0
}

test "a job that's chosen from the list is scrolled into sight" {
  tab = open_tab("/")
  tab.resize(1200, 650)
  tab.click("Jobs")
  tab.click("C14 Link the bus depot")
  tab.click("3 months")
  expect tab.bounding_box("C14").overlaps(tab.bounding_box(css(".scroller")))
}

test "the page survives a clerk who clicks at random" {
  set_time_limit(120s)
  open_tab("/").run_random_steps(80)
}

test "on every screen, whatever has a tooltip can take the focus" {
  tab = open_tab("/")
  tab.click("C6")
  tab.click(each("Calendar", "Jobs", "Comparison", "Letters"))
  expect tab.count(css("[data-tip]")) > 0
  expect tab.count(css(`[data-tip]:not(button, [tabindex="0"])`)) == 0
}

test "settled work isn't rebooked or billed again when a deeper job is entered" {
  tab = open_with_february_settled()
  if each(false, true) { tab.reload() }
  expect opening_of(tab, "G2") == february
  expect opening_of(tab, "S3")
    == ["Closed 2 Mar – 8 Mar 2027, 7 days", "S3 | 2 Mar – 4 Mar 2027 | $10,000.00"]
  expect scores(tab) == ["2", "26", "$25,000.00", "0"]
}
