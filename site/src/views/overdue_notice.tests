import test_tabs { css, wait }
import ../clerk { listed, open_after_february, open_high_street, pull, request, water_main }

with test_tabs

test "the calendar says that an opening has begun, until it's issued" {
  tab = open_after_february()
  expect tab.texts(css(".overdue p")) == ["1 opening began before today and isn't issued."]
  tab.click("Issue its permit")
  expect tab.count(css(".overdue")) == 0
}

test "the openings that began before today are issued in one step of Undo" {
  tab = open_high_street([
    request(1, :water, (0, 100), 150, 10, (1, 4)),
    request(2, :gas, (100, 200), 100, 5, (2, 28)),
    request(3, :cable, (200, 300), 50, 5, (3, 1)),
  ])
  tab.click("Issue their permits")
  expect tab.count(css(".overdue")) == 0
  tab.click("Undo")
  expect tab.texts(css(".overdue p")) == ["2 openings began before today and aren't issued."]
  expect tab.is_disabled("Undo")
}

test "the offer counts jobs and not openings, and a start passes at midnight" {
  tab = open_high_street([
    request(1, :water, (0, 100), 150, 10, (2, 14)),
    request(2, :gas, (0, 100), 100, 5, (3, 3)),
    request(3, :cable, (0, 100), 50, 5, (3, 4)),
  ])
  expect listed(tab, :passed_start) == ["G2"]
  wait(16h)
  expect listed(tab, :passed_start) == ["G2", "C3"]
  expect tab.texts(css(".overdue :is(p, .includes)")) == [
    "1 opening began before today and isn't issued.",
    "That includes 2 jobs whose proposed start has passed.",
  ]
}

test "the offer's count follows a drag, but the offer goes only at the drop" {
  tab = open_high_street([water_main(start: (2, 10))])
  tab.resize(1400, 1000)
  pull(tab, "W1", "High Street", 50)
  expect tab.texts(css(".overdue p")) == ["0 openings began before today and aren't issued."]
  tab.pointer_up()
  expect tab.count(css(".overdue")) == 0
  expect tab.texts(css(".dates")) == ["1 Apr – 10 Apr 2027, 50 days later"]
}
