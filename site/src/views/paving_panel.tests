import test_tabs { css, open_tab }
import ../clerk { scores }

with test_tabs

test "new repaving flags the digs on its own stretch that come after it" {
  tab = open_tab("/")
  tab.click("Options for Orchard Avenue")
  tab.click("Add repaving")
  tab.type("First day", "2027-04-01")
  tab.type("From (m)", "520")
  tab.type("No digging (months)", "6")
  tab.click("Save")
  expect tab.texts(css("aside dd")) == ["1 Apr – 10 Apr 2027", "11 Apr – 10 Oct 2027"]
  expect tab.texts(css(".cutter .job-code")) == ["W10", "C11"] and scores(tab)[3] == "5"

  tab.click("Delete repaving")
  expect scores(tab)[3] == "3"
}

test "a project lists its flagged and exempt digs" {
  tab = open_tab("/")
  tab.click("Repaving of Harbour Street, 0–260 m")
  expect tab.texts(css(".cutter .job-code")) == ["C6", "G5"]
  expect tab.texts(css(".cutter .badge")) == ["Flagged", "Exempt"]
}

test "last year's repaving is reached through its no-dig period" {
  tab = open_tab("/")
  tab.click("No digging until 18 Jul 2027")
  tab.click("Edit repaving")
  tab.type("No digging (months)", "10")
  tab.click("Save")
  expect tab.is_visible("No dig cuts into it.") and scores(tab)[3] == "2"
}
