import test_tabs { BrowserTab, css, open_tab }
import ../clerk {
  change_unheard, click_all, drag, february, listed, move_to, open_after_february, open_high_street,
  open_with_february_settled, opening_of, repaving, request, scores, water_main,
}
import ../rules/helpers { Small }
import ../rules/register { Refusal }
import ../rules/works { Job, Paving, Permit, Policy }

with test_tabs

test "an opening that's still to come is issued in one step, which every screen shows" {
  tab = open_tab("/")
  tab.click("G2")
  tab.click("Issue the permit")
  expect tab.texts(css(".permit b")) == ["The permit for W1 and G2 is issued."]
  expect tab.texts(css(".job:has(.mark.lock) b")) == ["W1", "G2"]
  expect scores(tab) == ["11", "237", "$560,428.50", "3"]
  tab.click("Jobs")
  expect tab.texts(css("tbody td:last-child"))[..3] == ["Issued", "Issued", "Not issued"]
  tab.click("Undo")
  expect tab.is_disabled("Undo") and not tab.texts(css("tbody td:last-child")).has("Issued")
}

test "a withdrawn permit's jobs merge again, and one Undo brings it back" {
  tab = open_with_february_settled()
  tab.click("G2")
  tab.click("Withdraw the permit")
  expect opening_of(tab, "G2")[1..] == [
    "S3 | 2 Mar – 4 Mar 2027 | $4,166.67",
    "W1 | 5 Mar – 14 Mar 2027 | $4,166.67",
    "G2 | 15 Mar – 19 Mar 2027 | $6,666.66",
  ]
  tab.click("Undo")
  expect opening_of(tab, "G2") == february and scores(tab) == ["2", "26", "$25,000.00", "0"]
}

test "an issued job's panel has no way to move, edit or delete it" {
  tab = open_after_february()
  tab.click("G2")
  tab.click("Issue the permit")
  for control in ["New start", "Move there", "Edit job", "Delete job"] {
    expect tab.is_disabled(control)
  }
}

type Attempt = drag | arrow | delete_street | drag_opening | typed_date | rewrite | delete

// Returns why it should be refused.
fn make_attempt(tab: BrowserTab, attempt: Attempt) -> Refusal {
  match attempt {
    :drag => drag(tab, "G2", "High Street", 60)
    :drag_opening => drag(tab, "Opening of W1 and G2", "High Street", 60)
    :arrow => tab.press_in("G2", "right")
    :delete_street => click_all(tab, ["Options for High Street", "Delete street"])
    :typed_date => move_to(tab, "G2", "2027-05-01")
    :rewrite => click_all(tab, ["G2", "Edit job", "Save"])
    :delete => click_all(tab, ["G2", "Delete job"])
  }

  if attempt == :delete_street { :has_permits } else { :issued }
}

test "an issued job isn't moved, nor its street deleted, and the page says why" {
  tab = open_after_february()
  tab.click("Issue its permit")
  issued = tab.stored(:local, "register")
  refusal = make_attempt(tab, Attempt.all[each(0..3)])
  expect tab.stored(:local, "register") == issued and tab.is_visible(refusal.message())
}

test "a tab that hasn't heard of a permit can't change its jobs either" {
  set_time_limit(120s)
  tab = open_after_february()
  issued = change_unheard(tab, it => it.issue(1, [1, 2]))
  refusal = make_attempt(tab, Attempt.all[each(0..Attempt.all.size)])
  expect tab.stored(:local, "register") == issued and tab.is_visible(refusal.message())
}

test "a permit isn't issued at charges that the clerk hasn't seen" {
  tab = open_after_february()
  tab.click("G2")
  newest = change_unheard(tab, it => {
    _ = it.save_street(works.Street { ..it.streets[0], rate: 12_000 })
  })

  button = each("Issue the permit", "Issue its permit")
  tab.click(button)
  expect tab.stored(:local, "register") == newest and tab.is_visible(Refusal.overtaken.message())

  expect tab.texts(css(".crews .number")) == ["$9,000.00", "$9,000.00"]
  tab.click(button)
  expect tab.is_visible("Withdraw the permit")
}

test "putting every job back leaves the issued ones" {
  tab = open_after_february()
  move_to(tab, "W1", "2027-05-01")
  tab.click("Issue the permit")
  move_to(tab, "G2", "2027-07-01")
  click_all(tab, ["Office", "Put every job back"])
  expect opening_of(tab, "W1")[1] == "W1 | 1 May – 10 May 2027 | $10,000.00"
  expect opening_of(tab, "G2")[1] == "G2 | 15 Feb – 19 Feb 2027 | $10,000.00"
}

test "an issued job is flagged, and exempted, by its fixed dates" {
  tab = open_with_february_settled()
  click_all(tab, ["Options for High Street", "Add repaving"])
  tab.type("First day", "2027-01-04")
  tab.type("From (m)", "100")
  tab.type("To (m)", "200")
  tab.type("No digging (months)", "12")
  tab.click("Save")
  expect tab.attribute(css(".flagged"), "aria-label") == "G2" and scores(tab)[3] == "1"

  click_all(tab, ["G2", "Record an exemption"])
  tab.type("Reason", "Gas leak")
  tab.type("Approved by", "R. Osei")
  tab.click("Record")
  expect opening_of(tab, "G2") == february and scores(tab) == ["2", "26", "$25,000.00", "0"]
}

// W1 closes the street through 14 June.
fn issue_water_main(pavings: [Paving]) -> BrowserTab {
  tab = open_high_street([water_main()], pavings: pavings)
  click_all(tab, ["W1", "Issue the permit"])
  tab
}

// The jobs that are listed for their waivers, what W1's panel says of that, and what's paid.
fn misfits(tab: BrowserTab) -> List<Text> {
  codes = listed(tab, "misfit")
  tab.click("W1")
  expect scores(tab)[3] == "0" and tab.texts(css(".dates")) == ["1 Jun – 10 Jun 2027, as requested"]
  codes + tab.texts(css("aside .alert.misfit")) + [scores(tab)[2]]
}

fn misfit(metres: Str) -> Text {
  "Its permit doesn't fit the present repaving: {metres}. Its charge stays as it was issued."
}

fn edit_repaving(tab: BrowserTab, fields: [(Str, Str)]) {
  tab.click(css(".block.repaving-fill"))
  tab.click("Edit repaving")
  for (field, text) in fields { tab.type(field, text) }
  tab.click("Save")
}

test "an issued job is listed while the repaving that it was waived for is gone or too late" {
  tab = issue_water_main([repaving(2027, 7, 1)])
  unpaid: List<Text> = ["W1", misfit("400 waived metres would now be charged"), "$0.00"]
  expect misfits(tab) == ["$0.00"]
  click_all(tab, ["Repaving of High Street, 0–600 m", "Delete repaving"])
  expect misfits(tab) == unpaid
  tab.click("Undo")
  expect misfits(tab) == ["$0.00"]
  edit_repaving(tab, [("First day", "2027-08-14")])
  expect misfits(tab) == ["$0.00"]
  edit_repaving(tab, [("First day", "2027-08-15")])
  expect misfits(tab) == unpaid
  tab.reload()
  expect misfits(tab) == unpaid

  tab.press("escape")
  expect tab.count(css(".settled")) == 1
  tab.click("Letters")
  expect tab.is_visible("No letters yet")
}

test "an issued job is listed if repaving is entered after it, until its permit is withdrawn" {
  tab = issue_water_main([])
  click_all(tab, ["Options for High Street", "Add repaving"])
  tab.type("First day", "2027-07-01")
  tab.click("Save")
  expect misfits(tab) == ["W1", misfit("400 charged metres would now be waived"), "$40,000.00"]
  tab.click("Withdraw the permit")
  expect misfits(tab) == ["$0.00"]
}

test "an issued job is listed if as many metres would be waived, but other ones" {
  tab = issue_water_main([repaving(2027, 7, 1, stretch: (0, 100))])
  edit_repaving(tab, [("From (m)", "100"), ("To (m)", "200")])
  both = "100 waived metres would now be charged, and 100 charged metres would now be waived"
  expect misfits(tab) == ["W1", misfit(both), "$30,000.00"]
}

// For an opening that's closed through 19 June.
table Timing | month: Int | day: Int | waives: Bool {
  too_soon   | 6          | 19       | false
  soonest    | 6          | 20       | true
  latest     | 8          | 19       | true
  too_late   | 8          | 20       | false
}

data Project { from: Small, metres: Small, timing: Timing }
type Projects = List<Project> where it.size <= 3

fn pavings_of(projects: Projects) -> List<Paving> {
  List.filled_by(projects.size, i => {
    it = projects[i]
    stretch = (Int(it.from), it.from + it.metres + 1)
    Paving { ..repaving(2027, it.timing.month, it.timing.day, stretch: stretch), id: i + 2 }
  })
}

fn waives(projects: Projects, metre: Int) -> Bool {
  projects.any(it => it.timing.waives and it.from <= metre <= it.from + it.metres)
}

// A permit that has no projects is also what one from before there were waivers reads as.
test "an issued job is warned of just when some metre of its own would now be billed differently" (
  then: Projects,
  now: Projects,
) {
  permit = Permit { id: 9, rate: 10_000, policy: Policy {}, pavings: pavings_of(then) }
  jobs = [
    Job { ..request(1, :water, (2, 9), 150, 10, (6, 1)), permit },
    Job { ..request(2, :gas, (7, 16), 100, 5, (6, 4)), permit },
  ]
  tab = open_high_street(jobs, pavings: pavings_of(now))
  codes = listed(tab, "misfit")
  for job in jobs {
    metres = List.filled_by(job.stretch.size(), i => job.stretch.from + i)
    charged = metres.count(it => waives(then, it) and not waives(now, it))
    waived = metres.count(it => waives(now, it) and not waives(then, it))
    var changes = List<Text>()
    if charged > 0 {
      changes.push("{charged.with_noun("waived metre", "waived metres")} would now be charged")
    }

    if waived > 0 {
      changes.push("{waived.with_noun("charged metre", "charged metres")} would now be waived")
    }

    expect codes.has(job.code()) == not changes.is_empty()
    tab.press_in(job.code(), "enter")
    expect tab.texts(css("aside .alert.misfit"))
      == if changes.is_empty() { [] } else { [misfit(changes.join(", and "))] }
  }
}
