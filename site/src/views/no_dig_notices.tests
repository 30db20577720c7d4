import test_tabs { BrowserTab, css, open_tab, role }
import ../clerk { move_to, open_high_street, repaving, request, scores }
import ../rules/helpers { leak_exemption }

with test_tabs

test "a flag stays until an exemption is recorded in full, and comes back if that's withdrawn" {
  tab = open_tab("/")
  tab.click("C6")
  expect tab.texts(css(".notice p"))
    == ["This dig cuts 200 m of new surface, which can't be dug until 1 May 2029."]

  tab.click("Record an exemption")
  tab.type("Reason", "Hospital link")
  tab.type("Approved by", "  ")
  tab.click("Record")
  expect tab.texts(css("dialog [role=alert]")) == ["Enter who approved it."]
  expect scores(tab)[3] == "3"

  tab.type("Approved by", "A. Wong")
  tab.click("Record")
  expect scores(tab)[3] == "2" and tab.is_visible("“Hospital link” Approved by A. Wong.")

  tab.click("Withdraw the exemption")
  expect scores(tab)[3] == "3" and not tab.is_visible(role(:dialog))
}

test "a dig that's still open when the pavers arrive is flagged too" {
  tab = open_tab("/")
  tab.click("P4")

  // Ten days of work end on 2 September, and four of resurfacing on the 6th.
  tab.type("New start", "2027-08-24")
  tab.click("Move there")
  expect tab.texts(css(".notice p"))
    == ["This dig is open during the repaving of 6 Sep – 17 Sep 2027. It needs other dates."]
  tab.press_in("P4", "left")
  expect tab.count(css(".notice")) == 0
}

// G5 is exempt for 70–190 m of Harbour Street.
test "a job that's extended towards 0 m loses its exemption, and is flagged" {
  tab = open_tab("/")
  tab.click("G5")
  for (from, flagged) in [("71", "3"), ("70", "4")] {
    tab.click("Edit job")
    tab.type("From (m)", from)
    tab.click("Save")
    expect scores(tab)[3] == flagged
  }

  expect tab.count(css(".notice.flag")) == 1 and tab.count(css(".notice.exempt")) == 0
}

// G5 digs 70–190 m, and the repaving that it's exempt from runs from 0 m.
test "repaving that's extended along an exempt job flags it" {
  tab = open_tab("/")
  tab.click("Repaving of Harbour Street, 0–260 m")
  for (to, flagged) in [("71", "3"), ("260", "4")] {
    tab.click("Edit repaving")
    expect tab.has_text(css("dialog"), "exemption lapses")
    tab.type("To (m)", to)
    tab.click("Save")
    expect scores(tab)[3] == flagged
  }
}

// The pavers are on 0–200 m from 1 to 10 June, and G1 is exempt from their no-dig period.
fn open_with_an_exempt_job() -> BrowserTab {
  exempt = Job { ..request(1, :gas, (10, 20), 100, 2, (7, 1)), exemptions: [leak_exemption(2)] }
  open_high_street([exempt], pavings: [repaving(2027, 6, 1, stretch: (0, 200))])
}

test "an exempt job is flagged under the pavers, and its exemption works again once it's clear" {
  tab = open_with_an_exempt_job()
  for (start, flagged) in [
    ("2027-06-03", "1"),
    ("2027-06-10", "1"),
    ("2027-06-11", "0"),
    ("2027-05-27", "1"),
    ("2027-05-26", "0"),
    ("2028-07-01", "0"),
  ] {
    move_to(tab, "G1", start)
    expect scores(tab)[3] == flagged and tab.count(css(".notice.exempt")) == 1
  }
}

test "a dig under the pavers is asked for other dates, and isn't offered an exemption" {
  tab = open_with_an_exempt_job()
  move_to(tab, "G1", "2027-06-03")
  if each(false, true) { tab.click("Withdraw the exemption") }
  warning = "This dig is open during the repaving of 1 Jun – 10 Jun 2027. It needs other dates."
  expect tab.texts(css(".notice.flag p")) == [warning]
    and tab.count(css(".notice.flag button")) == 0
  tab.click("Letters")
  expect tab.texts(css(".paper dd.danger")) == [warning]
}
