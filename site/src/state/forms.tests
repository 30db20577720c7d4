import test_tabs { BrowserTab, css, open_tab }
import ../clerk { click_all, problems, scores }

with test_tabs

test "a form that was left open doesn't put back what another tab has changed" {
  (first, second) = (open_tab("/"), open_tab("/"))
  for tab in [first, second] {
    tab.click("G2")
    tab.click("Edit job")
  }

  second.type("Depth (cm)", "200")
  second.click("Save")
  first.type("Work", "Renew the gas main")
  first.click("Save")
  expect second.texts(css(".crews .job-code")) == ["G2", "W1"]
}

const edit_job: List<Text> = ["C6", "Edit job"]
const edit_paving: List<Text> = ["Repaving of Harbour Street, 0–260 m", "Edit repaving"]
const edit_street: List<Text> = ["Options for Harbour Street", "Edit street"]
const edit_policy: List<Text> = ["Office", "Office policy…"]

// How to reach each field of each form, and something new to type there.
table Edit         | controls: List<Text> | field: Str                | text: Str {
  job_title        | edit_job             | "Work"                    | "Fibre to the dock"
  job_applicant    | edit_job             | "Applicant"               | "Signal Co"
  job_utility      | edit_job             | "Utility"                 | "Power"
  job_street       | edit_job             | "Street"                  | "Station Lane (320 m)"
  job_from         | edit_job             | "From (m)"                | "10"
  job_to           | edit_job             | "To (m)"                  | "250"
  job_depth        | edit_job             | "Depth (cm)"              | "70"
  job_start        | edit_job             | "Requested start"         | "2027-05-18"
  job_days         | edit_job             | "Days of work"            | "13"
  job_leeway       | edit_job             | "Leeway (days)"           | "5"
  paving_start     | edit_paving          | "First day"               | "2027-04-20"
  paving_days      | edit_paving          | "Days of work"            | "13"
  paving_months    | edit_paving          | "No digging (months)"     | "30"
  paving_from      | edit_paving          | "From (m)"                | "10"
  paving_to        | edit_paving          | "To (m)"                  | "300"
  street_name      | edit_street          | "Name"                    | "Harbour Road"
  street_length    | edit_street          | "Length (m)"              | "500"
  street_rate      | edit_street          | "Resurfacing ($ a metre)" | "200"
  office_name      | edit_policy          | "Office's name"           | "Renamed Office"
  merge_gap        | edit_policy          | "Longest gap (days)"      | "3"
  resurfacing_days | edit_policy          | "Resurfacing (days)"      | "2"
}

const changed: List<Text> = [
  "That has been changed in another tab. Cancel, and open it again to see how.",
]

fn make_edit(tab: BrowserTab, change: Edit) {
  click_all(tab, change.controls)
  tab.type(change.field, change.text)
  tab.click("Save")
}

fn begin_exemption(tab: BrowserTab) {
  click_all(tab, ["C6", "Record an exemption"])
  tab.type("Reason", "Hospital link")
  tab.type("Approved by", "A. Wong")
}

test "no form is saved over a change to any of its fields" {
  set_time_limit(120s)
  change = each(Edit.all)
  (first, second) = (open_tab("/"), open_tab("/"))
  click_all(first, change.controls)
  make_edit(second, change)
  newest = second.stored(:local, "register")
  first.click("Save")
  expect first.stored(:local, "register") == newest and problems(first) == changed
}

test "an exemption is only recorded for the job and the repaving that the clerk saw" {
  set_time_limit(120s)
  change = each(Edit.all)
  (first, second) = (open_tab("/"), open_tab("/"))
  begin_exemption(first)
  make_edit(second, change)
  first.click("Record")
  is_affected = change.controls == edit_job or change.controls == edit_paving
  expect first.count(css(".notice.exempt")) == if is_affected { 0 } else { 1 }
  if is_affected {
    expect problems(first) == changed and first.value("Reason") == "Hospital link"
  }
}

test "a form is saved although another tab has moved its job, or changed the street's other works" {
  change = each<Edit>(:job_title, :paving_days, :street_rate, :office_name)
  (first, second) = (open_tab("/"), open_tab("/"))
  click_all(first, change.controls)
  first.type(change.field, change.text)
  click_all(second, ["Move C6", "Move W8"])
  first.click("Save")
  expect first.count(css("dialog form")) == 0 and scores(first)[0] == "10"
}

test "repaving isn't added to a street that has become another since the form opened" {
  (first, second) = (open_tab("/"), open_tab("/"))
  click_all(first, ["Options for Mill Road", "Add repaving"])
  first.type("First day", "2027-04-01")
  click_all(second, ["Office", "Start empty…", "Replace", "Add the first street"])
  second.type("Name", "High Street")
  second.type("Length (m)", "900")
  second.click("Save")
  first.click("Save")
  expect problems(first) == changed
}

test "any name can be respelled, and the old spelling is then gone" {
  (controls, field) = each(
    (edit_job, "Work"),
    (edit_job, "Applicant"),
    (edit_street, "Name"),
    (edit_policy, "Office's name"),
  )
  tab = open_tab("/")
  click_all(tab, controls)
  before = tab.value(field)
  typed = if each(true, false) { before.upper_ascii() } else { before.lower_ascii() }
  tab.type(field, typed)
  tab.click("Save")
  saved = tab.stored(:local, "register") else ""
  expect saved.contains(typed) and not saved.contains(before)
}

test "once another tab issues a job, an open form can still exempt it, but can't edit it" {
  (exempting, editing, issuing) = (open_tab("/"), open_tab("/"), open_tab("/"))
  begin_exemption(exempting)
  click_all(editing, edit_job)
  click_all(issuing, ["C6", "Issue the permit"])
  editing.click("Save")
  expect problems(editing)
    == ["That job's permit is issued. Withdraw it to move, edit, mark or delete the job."]
  exempting.click("Record")
  expect issuing.count(css(".notice.exempt")) == 1 and issuing.is_visible("Withdraw the permit")
}
