// Every kind of warning at once: which jobs are listed, and the order in which things are said.
import test_tabs { BrowserTab, css }
import ../clerk { click_all, open_high_street, record_exemption, repaving, request }
import ../rules/helpers { marked }
import ../rules/works { Job, Paving }

with test_tabs

const january = "Repaving of High Street, 180–200 m"
const april = "Repaving of High Street, 100–150 m"

// G2 follows W1 on 20 February, which has passed and is beyond its leeway. It then clashes with C3,
// and both cut January's new surface. April's repaving waives 50 m of G2.
fn open_with_many_warnings() -> BrowserTab {
  open_high_street(
    [
      request(1, :water, (0, 100), 150, 10, (2, 10)),
      Job { ..request(2, :gas, (0, 200), 100, 5, (3, 3)), leeway: 5 },
      marked(request(3, :cable, (150, 250), 50, 2, (2, 22))),
    ],
    pavings: [
      repaving(2027, 1, 4, stretch: (180, 200)),
      Paving { ..repaving(2027, 4, 1, stretch: (100, 150)), id: 3 },
    ],
  )
}

// Each list's heading, and then its jobs.
fn lists(tab: BrowserTab) -> List<Text> {
  tab.press("escape")
  tab.texts(css(".concern :is(b, .job-code)"))
}

fn delete_repaving(tab: BrowserTab, project: Str) {
  tab.press_in(project, "enter")
  tab.click("Delete repaving")
}

// W1's, G2's and C3's.
fn statuses(tab: BrowserTab) -> List<Text> {
  tab.click("Jobs")
  shown = tab.texts(css("tbody .badge"))
  tab.click("Calendar")
  shown
}

test "the lists beside the calendar, and the notes in a letter, each come in their order" {
  tab = open_with_many_warnings()
  expect lists(tab) == [
    "Flagged for new surface", "G2", "C3",
    "Clashing with another job", "G2", "C3",
    "Moved past their leeway", "G2",
    "Proposed start has passed", "G2",
  ]

  click_all(tab, ["Letters", "Gas Co"])
  expect tab.texts(css(".paper dt")) == [
    "Requested", "Proposed", "Start", "Leeway", "Shared trench", "Flagged", "Clash", "Waiver",
    "Resurfacing",
  ]

  notes = tab.texts(css(".paper dd"))
  expect notes.has(
    "This dig cuts 20 m of new surface, which can't be dug until 14 Jan 2030. It needs other dates or an exemption."
  )
  expect notes.last() == "$10,000.00, instead of $15,000.00 alone."
}

test "an issued job is listed only for its flags and its permit, but its panel still gives its leeway" {
  tab = open_with_many_warnings()
  click_all(tab, ["G2", "Issue the permit"])
  delete_repaving(tab, april)
  expect lists(tab) == [
    "Flagged for new surface", "G2", "C3",
    "Clashing with another job", "C3",
    "Permit doesn't fit the repaving", "G2",
  ]

  tab.click("G2")
  expect tab.texts(css("aside .alert.warning")) == [
    "That's further than Gas Co said it could move.",
    "Its permit doesn't fit the present repaving: 50 waived metres would now be charged. Its charge stays as it was issued.",
  ]
  expect tab.texts(css(".crews .number")) == ["$5,000.00", "$10,000.00"]
}

test "a job's status gives a flag before a broken leeway, and that before an exemption" {
  tab = open_with_many_warnings()
  expect statuses(tab) == ["Sharing", "Flagged", "Flagged"]
  for code in ["G2", "C3"] { record_exemption(tab, code) }
  expect statuses(tab) == ["Sharing", "Past leeway", "Exempt"]
  click_all(tab, ["G2", "Issue the permit"])
  expect statuses(tab) == ["Sharing", "Past leeway", "Exempt"]
}

test "a job that has no warning and shares no opening is listed as alone" {
  tab = open_with_many_warnings()
  delete_repaving(tab, january)
  expect statuses(tab) == ["Sharing", "Past leeway", "Alone"]

  click_all(tab, ["Jobs", css("th button", text: "Status")])
  expect tab.texts(css("tbody .badge")) == ["Past leeway", "Sharing", "Alone"]
}
