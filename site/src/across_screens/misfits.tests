// What the page says of a permit that doesn't fit the repaving, in its list and in a job's panel.
import test_tabs { BrowserTab, css }
import ../clerk { click_all, listed, open_high_street, repaving, request, scores, water_main }
import ../rules/helpers { Small }
import ../rules/works { Job, Paving, Permit, Policy }

with test_tabs

fn issue_water_main(pavings: [Paving]) -> BrowserTab {
  tab = open_high_street([water_main()], pavings: pavings)
  click_all(tab, ["W1", "Issue the permit"])
  tab
}

// The jobs that are listed for their waivers, what W1's panel says of that, and what's paid.
fn misfits(tab: BrowserTab) -> List<Text> {
  codes = listed(tab, :misfit)
  tab.click("W1")
  expect scores(tab)[3] == "0" and tab.texts(css(".dates")) == ["1 Jun – 10 Jun 2027, as requested"]
  codes + tab.texts(css("aside .alert.misfit")) + [scores(tab)[2]]
}

fn misfit(metres: Str) -> Text {
  "Its permit doesn't fit the present repaving: {metres}. Its charge stays as it was issued."
}

fn edit_repaving(tab: BrowserTab, fields: [(Str, Str)]) {
  tab.click(css(".block.repaving-fill"))
  tab.click("Edit repaving")
  for (field, text) in fields { tab.type(field, text) }
  tab.click("Save")
}

test "an issued job is listed while the repaving that it was waived for is gone or too late" {
  tab = issue_water_main([repaving(2027, 7, 1)])
  unpaid: List<Text> = ["W1", misfit("400 waived metres would now be charged"), "$0.00"]
  expect misfits(tab) == ["$0.00"]
  click_all(tab, ["Repaving of High Street, 0–600 m", "Delete repaving"])
  expect misfits(tab) == unpaid
  tab.click("Undo")
  expect misfits(tab) == ["$0.00"]
  edit_repaving(tab, [("First day", "2027-08-14")])
  expect misfits(tab) == ["$0.00"]
  edit_repaving(tab, [("First day", "2027-08-15")])
  expect misfits(tab) == unpaid
  tab.reload()
  expect misfits(tab) == unpaid

  tab.press("escape")
  expect tab.count(css(".settled")) == 1
  tab.click("Letters")
  expect tab.is_visible("No letters yet")
}

test "an issued job is listed if repaving is entered after it, until its permit is withdrawn" {
  tab = issue_water_main([])
  click_all(tab, ["Options for High Street", "Add repaving"])
  tab.type("First day", "2027-07-01")
  tab.click("Save")
  expect misfits(tab) == ["W1", misfit("400 charged metres would now be waived"), "$40,000.00"]
  tab.click("Withdraw the permit")
  expect misfits(tab) == ["$0.00"]
}

test "an issued job is listed if as many metres would be waived, but other ones" {
  tab = issue_water_main([repaving(2027, 7, 1, stretch: (0, 100))])
  edit_repaving(tab, [("From (m)", "100"), ("To (m)", "200")])
  both = "100 waived metres would now be charged, and 100 charged metres would now be waived"
  expect misfits(tab) == ["W1", misfit(both), "$30,000.00"]
}

// For an opening that's closed through 19 June.
table Timing | month: Int | day: Int | waives: Bool {
  too_soon   | 6          | 19       | false
  soonest    | 6          | 20       | true
  latest     | 8          | 19       | true
  too_late   | 8          | 20       | false
}

data Project { from: Small, metres: Small, timing: Timing }
type Projects = List<Project> where it.size <= 3

fn pavings_of(projects: Projects) -> List<Paving> {
  List.filled_by(projects.size, i => {
    it = projects[i]
    stretch = (Int(it.from), it.from + it.metres + 1)
    Paving { ..repaving(2027, it.timing.month, it.timing.day, stretch: stretch), id: i + 2 }
  })
}

fn waives(projects: Projects, metre: Int) -> Bool {
  projects.any(it => it.timing.waives and it.from <= metre <= it.from + it.metres)
}

// A permit that has no projects is also what one from before there were waivers reads as.
test "an issued job is warned of just when some metre of its own would now be billed differently" (
  then: Projects,
  now: Projects,
) {
  permit = Permit { id: 9, rate: 10_000, policy: Policy {}, pavings: pavings_of(then) }
  jobs = [
    Job { ..request(1, :water, (2, 9), 150, 10, (6, 1)), permit },
    Job { ..request(2, :gas, (7, 16), 100, 5, (6, 4)), permit },
  ]
  tab = open_high_street(jobs, pavings: pavings_of(now))
  codes = listed(tab, :misfit)
  for job in jobs {
    metres = List.filled_by(job.stretch.size(), i => job.stretch.from + i)
    charged = metres.count(it => waives(then, it) and not waives(now, it))
    waived = metres.count(it => waives(now, it) and not waives(then, it))
    var changes = List<Text>()
    if charged > 0 {
      changes.push("{charged.with_noun("waived metre", "waived metres")} would now be charged")
    }

    if waived > 0 {
      changes.push("{waived.with_noun("charged metre", "charged metres")} would now be waived")
    }

    expect codes.has(job.code()) == not changes.is_empty()
    tab.press_in(job.code(), "enter")
    expect tab.texts(css("aside .alert.misfit"))
      == if changes.is_empty() { [] } else { [misfit(changes.join(", and "))] }
  }
}
