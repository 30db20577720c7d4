import test_tabs { css, open_tab }
import ../clerk { measure, open_office }

with test_tabs

test "the calendar shows what the selected job asked for, and its leeway" {
  tab = open_office()
  tab.click("G2")
  expect tab.texts(css(".dates")) == ["5 Apr – 18 Apr 2027, 7 days earlier"]
  expect measure(tab, css(".asked"), "Mill Road", 600) == "2027-04-12 for 14 days, 180 to 460 m"
  expect measure(tab, css(".leeway"), "Mill Road", 600) == "2027-02-26 for 104 days, 180 to 460 m"
  tab.press("escape")
  expect tab.count(css(".asked")) == 0 and tab.count(css(".dates")) == 0
}

test "a job can be moved to a typed date, and put back" {
  too_far = "That's further than Northgate Gas said it could move."
  tab = open_tab("/")
  tab.click("G12")
  tab.type("New start", "2028-02-01")
  tab.click("Move there")
  expect tab.texts(css(".dates")) == ["1 Feb – 12 Feb 2028, 120 days later"]
  expect tab.is_visible(too_far) and tab.is_visible("2028")
  tab.click("Put it back")
  expect tab.texts(css(".dates")) == ["4 Oct – 15 Oct 2027, as requested"]
  expect not tab.is_visible(too_far)
}

test "a job that an opening holds on to says why it isn't on the date that was typed" {
  tab = open_tab("/")
  tab.click("G2")
  tab.type("New start", "2027-04-08")
  tab.click("Move there")
  expect tab.texts(css(".dates")) == ["5 Apr – 18 Apr 2027, 7 days earlier"]
  expect tab.is_visible("It was put on 8 Apr, and takes its turn in the shared opening.")
}
