import test_tabs { css }
import ../clerk { open_after_february, open_high_street, request }

with test_tabs

test "the calendar says that an opening has begun, until it's issued" {
  tab = open_after_february()
  expect tab.texts(css(".overdue p")) == ["1 opening began before today and isn't issued."]
  tab.click("Issue its permit")
  expect tab.count(css(".overdue")) == 0
}

test "the openings that began before today are issued in one step of Undo" {
  tab = open_high_street([
    request(1, :water, (0, 100), 150, 10, (1, 4)),
    request(2, :gas, (100, 200), 100, 5, (2, 28)),
    request(3, :cable, (200, 300), 50, 5, (3, 1)),
  ])
  tab.click("Issue their permits")
  expect tab.count(css(".overdue")) == 0
  tab.click("Undo")
  expect tab.texts(css(".overdue p")) == ["2 openings began before today and aren't issued."]
  expect tab.is_disabled("Undo")
}
