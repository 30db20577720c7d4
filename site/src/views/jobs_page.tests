import test_tabs { css, wait }
import ../clerk { open_office, rows }

with test_tabs

test "jobs are listed by their planned dates" {
  tab = open_office()
  tab.click("Jobs")
  listed = rows(tab, "All jobs", 11)
  expect listed.size == 14
  expect listed[1]
    == "G2 Renew gas main | Northgate Gas | Mill Road | 180–460 m | 1.10 m | 5 Apr 2027 | 7 days earlier | $33,732.00 | Sharing | None | Not issued"
  expect tab.texts(css("tbody .badge"))[..5]
    == ["Sharing", "Sharing", "Sharing", "Flagged", "Sharing"]
}

test "a job that's found by searching opens on the calendar" {
  tab = open_office()
  tab.click("Jobs")
  tab.type(css("input[type=search]"), "hydrant")
  wait(1s)
  expect tab.texts(css("tbody .link")) == ["W8 Add fire hydrants"]
  tab.click("W8 Add fire hydrants")
  expect tab.texts(css("aside h2")) == ["Add fire hydrants"]
}
