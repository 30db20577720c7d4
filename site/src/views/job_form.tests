import test_tabs { BrowserTab, css, open_tab, role }
import ../clerk {
  add_job, click_all, open_high_street, problems, request, rows, saved_plan, scores, water_main,
}
import ../rules/works { Job }

with test_tabs

// A shallow job that lies across the end of C14, which is at 100–300 m from 13 to 22 September.
fn fill_in(tab: BrowserTab) {
  tab.click("Add job")
  tab.type("Work", "Mend duct")
  tab.type("Applicant", "Signal Co")
  tab.type("Utility", "Cable")
  tab.type("Street", "Station Lane (320 m)")
  tab.type("From (m)", "299")
  tab.type("To (m)", "320")
  tab.type("Depth (cm)", "40")
  tab.type("Requested start", "2027-09-15")
  tab.type("Days of work", "3")
}

test "a new job shares the one metre that it overlaps" {
  tab = open_tab("/")
  fill_in(tab)
  tab.click("Save")
  expect tab.texts(css(".dates")) == ["23 Sep – 25 Sep 2027, 8 days later"]
  expect tab.texts(css(".crews .job-code")) == ["C14", "C15"]

  // At $198.30, that's 199 and a half metres, and 20 and a half.
  expect tab.texts(css(".crews .number")) == ["$39,560.85", "$4,065.15"]
}

test "a form with a mistake says what it is, and keeps what was typed" {
  tab = open_tab("/")
  tab.click("Add job")
  tab.click("Save")
  expect problems(tab) == ["Enter what the work is."]
  tab.click("Cancel")

  fill_in(tab)
  tab.type("To (m)", "299")
  tab.click("Save")
  expect problems(tab) == ["The stretch has to end further along than it begins."]
  tab.type("To (m)", "321")
  tab.click("Save")
  expect problems(tab) == ["The street is only 320 m long."]
  tab.type("To (m)", "320")
  tab.type("Depth (cm)", "1.2")
  tab.click("Save")
  expect tab.value("Work") == "Mend duct"

  tab.press("escape")
  expect not tab.is_visible(role(:dialog)) and tab.is_disabled("Undo")
}

test "making a job deeper puts it first in its opening" {
  tab = open_tab("/")
  tab.click("G2")
  tab.click("Edit job")
  expect tab.value("From (m)") == "180" and tab.value("Requested start") == "2027-04-12"
  tab.type("Depth (cm)", "200")
  tab.click("Save")
  expect tab.texts(css(".crews .job-code")) == ["G2", "W1"]
  expect tab.texts(css(".crews .turn")) == ["12 Apr – 25 Apr 2027", "26 Apr – 16 May 2027"]
}

test "a deleted job leaves the totals, and Undo brings it back" {
  tab = open_tab("/")
  tab.click("P13")
  tab.click("Delete job")
  expect scores(tab) == ["10", "221", "$516,802.50", "2"]
  tab.click("Undo")
  expect scores(tab) == ["11", "237", "$560,428.50", "3"]
}

test "a job that another tab deletes while it's being edited isn't brought back" {
  (first, second) = (open_tab("/"), open_tab("/"))
  first.click("P13")
  first.click("Edit job")
  second.click("P13")
  second.click("Delete job")
  first.click("Save")
  expect problems(first) == ["That has been deleted in another tab."]
}

test "an applicant's capitals can be corrected, and they still get one letter" {
  tab = open_tab("/")
  tab.click("G2")
  tab.click("Edit job")
  tab.type("Applicant", "NorthGate Gas")
  tab.click("Save")

  // A new job takes the spelling that's on file.
  fill_in(tab)
  tab.type("Applicant", "northgate gas")
  tab.click("Save")
  tab.click("Letters")
  expect tab.texts(css(".applicants b"))
    == ["Alderbrook Water", "Brightline Fibre", "City Sewers", "NorthGate Gas", "Valley Power"]
}

test "correcting an applicant's capitals reaches their issued jobs, so they're still one applicant" {
  tab = open_tab("/")
  click_all(tab, ["G2", "Issue the permit", "G5", "Edit job"])
  tab.type("Applicant", "NorthGate Gas")
  click_all(tab, ["Save", "G2"])
  expect tab.has_text(css("aside"), "NorthGate Gas") and tab.is_visible("Withdraw the permit")
}

fn main_for(applicant: Str) -> Job { Job { ..water_main(), applicant } }

fn service_for(applicant: Str) -> Job {
  Job { ..request(2, :gas, (500, 510), 100, 2, (9, 1)), applicant }
}

// What the page shows has its spaces run together, so this reads what's saved.
fn spellings(tab: BrowserTab) -> List<Text> { saved_plan(tab).jobs().map(it => it.applicant) }

fn expect_one_applicant(tab: BrowserTab) {
  tab.click("Letters")
  expect tab.texts(css(".applicants b")) == ["Northgate Gas"]
  expect tab.texts(css(".paper .job-code")) == ["W1", "G2"]
  expect tab.is_visible("Your resurfacing comes to $41,000.00 in all.")
  tab.click("Comparison")
  expect rows(tab, "By applicant", 6) == ["Northgate Gas | 2 | 0 | $41,000.00 | $41,000.00 | $0.00"]
}

test "a name that's typed with other spaces between its words is the applicant on file" {
  tab = open_high_street([main_for("Northgate Gas")])
  add_job(tab, service_for(each("northgate  gas", "northgate\u{a0}gas")))
  expect spellings(tab) == ["Northgate Gas", "Northgate Gas"]
  expect_one_applicant(tab)
}

test "a space inside a word makes another applicant" {
  tab = open_high_street([main_for("Northgate Gas")])
  add_job(tab, service_for("North gate Gas"))
  tab.click("Letters")
  expect tab.texts(css(".applicants b")) == ["North gate Gas", "Northgate Gas"]
}

test "a plan that has both spellings has one applicant, and saving a job gives them all its own" {
  tab = open_high_street([main_for("Northgate Gas"), service_for("northgate  gas")])
  expect_one_applicant(tab)
  tab.click(role(:tab, "Jobs"))
  expect tab.count(css("td", text: "Northgate Gas")) == 2

  (code, spelling) = each(("W1", "Northgate Gas"), ("G2", "northgate  gas"))
  click_all(tab, ["Calendar", code, "Edit job", "Save"])
  expect spellings(tab) == [spelling, spelling]
}
