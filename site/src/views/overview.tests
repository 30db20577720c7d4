import test_tabs { css, open_tab }
import ../clerk { click_all, listed, open_high_street, scores, sewer_and_leak }

with test_tabs

test "taking every suggestion is one step for Undo" {
  tab = open_tab("/")
  tab.click("Coordinate them all")
  expect scores(tab) == ["8", "225", "$360,791.50", "0"]
  expect tab.count(css(".suggestions li")) == 0 and tab.count(css(".concern")) == 0
  tab.click("Undo")
  expect listed(tab, :flag) == ["P4", "C6", "P13"]
}

test "a job that has been moved too far is pointed out" {
  tab = open_tab("/")
  tab.press_in("G5", "right")
  tab.click("Close the panel")
  expect listed(tab, :leeway) == ["G5"]
}

test "a job that's issued leaves the list of those past their leeway" {
  tab = open_high_street(sewer_and_leak((4, 26)))
  expect listed(tab, :leeway) == ["G2"]
  click_all(tab, ["Show G2", "Issue the permit"])
  expect listed(tab, :leeway) == [] and tab.is_visible("Suggestions")
}
