import test_tabs { css, open_tab }
import ../clerk { measure, open_office }

with test_tabs

test "each block is drawn over its own days and metres" {
  tab = open_office()
  expect measure(tab, "W1", "Mill Road", 600) == "2027-03-15 for 21 days, 60 to 380 m"

  // G2 asked for 12 April, but it follows W1 into the trench.
  expect measure(tab, "G2", "Mill Road", 600) == "2027-04-05 for 14 days, 180 to 460 m"
  expect measure(tab, css(".lane:nth-of-type(1) .frame"), "Mill Road", 600)
    == "2027-03-15 for 39 days, 60 to 460 m"
  expect measure(tab, "Repaving of Harbour Street, 0–260 m", "Harbour Street", 450)
    == "2027-04-19 for 12 days, 0 to 260 m"

  // Station Lane was repaved last July, and can be dug again on 18 July.
  expect measure(tab, css(".lane:nth-of-type(4) .no-dig"), "Station Lane", 320)
    == "2027-01-01 for 198 days, 0 to 320 m"
}

test "digs in a no-dig period are flagged, apart from the one that's exempt" {
  tab = open_tab("/")
  expect tab.texts(css(".flagged b")) == ["P4", "C6", "P13"]
  expect tab.texts(css(".job:has(.exempt) b")) == ["G5"]
}

test "no-dig periods run on into later years" {
  tab = open_tab("/")
  tab.click("Next year")
  expect tab.is_visible("14 jobs in other years") and tab.count(css(".job")) == 0
  expect tab.texts(css(".no-dig"))
    == ["No digging until 18 Sep 2030", "No digging until 1 May 2029"]
}

test "a trench is drawn open until it's resurfaced, and today is marked" {
  tab = open_office()
  mill_road = ".lane:nth-of-type(1)"
  expect measure(tab, css("{mill_road} .frame + .trench-fill"), "Mill Road", 600)
    == "2027-03-15 for 39 days, 60 to 380 m"
  expect measure(tab, css("{mill_road} :nth-child(1 of .resurfacing-fill)"), "Mill Road", 600)
    == "2027-04-19 for 4 days, 60 to 460 m"
  expect measure(tab, css("{mill_road} .today"), "Mill Road", 600).starts_with("2027-03-01")
}
