import test_tabs { BrowserTab, css, open_tab }
import ../clerk {
  change_unheard, click_all, drag, february, move_to, open_after_february,
  open_with_february_settled, opening_of, record_exemption, repaving, scores,
}
import ../rules/refusals { Refusal }
import ../rules/works { Street }

with test_tabs

test "an opening that's still to come is issued in one step, which every screen shows" {
  tab = open_tab("/")
  tab.click("G2")
  tab.click("Issue the permit")
  expect tab.texts(css(".permit b")) == ["The permit for W1 and G2 is issued."]
  expect tab.texts(css(".job:has(.mark.lock) b")) == ["W1", "G2"]
  expect scores(tab) == ["11", "237", "$560,428.50", "3"]
  tab.click("Jobs")
  expect tab.texts(css("tbody td:last-child"))[..3] == ["Issued", "Issued", "Not issued"]
  tab.click("Undo")
  expect tab.is_disabled("Undo") and not tab.texts(css("tbody td:last-child")).has("Issued")
}

test "a withdrawn permit's jobs merge again, and one Undo brings it back" {
  tab = open_with_february_settled()
  tab.click("G2")
  tab.click("Withdraw the permit")
  expect opening_of(tab, "G2")[1..] == [
    "S3 | 2 Mar – 4 Mar 2027 | $4,166.67",
    "W1 | 5 Mar – 14 Mar 2027 | $4,166.67",
    "G2 | 15 Mar – 19 Mar 2027 | $6,666.66",
  ]
  tab.click("Undo")
  expect opening_of(tab, "G2") == february and scores(tab) == ["2", "26", "$25,000.00", "0"]
}

test "an issued job's panel has no way to move, edit or delete it" {
  tab = open_after_february()
  tab.click("G2")
  tab.click("Issue the permit")
  for control in ["New start", "Move there", "Edit job", "Delete job"] {
    expect tab.is_disabled(control)
  }
}

type Attempt = drag | arrow | delete_street | drag_opening | typed_date | rewrite | delete

// Returns why it should be refused.
fn make_attempt(tab: BrowserTab, attempt: Attempt) -> Refusal {
  match attempt {
    :drag => drag(tab, "G2", "High Street", 60)
    :drag_opening => drag(tab, "Opening of W1 and G2", "High Street", 60)
    :arrow => tab.press_in("G2", "right")
    :delete_street => click_all(tab, ["Options for High Street", "Delete street"])
    :typed_date => move_to(tab, "G2", "2027-05-01")
    :rewrite => click_all(tab, ["G2", "Edit job", "Save"])
    :delete => click_all(tab, ["G2", "Delete job"])
  }

  if attempt == :delete_street { :has_permits } else { :issued }
}

test "an issued job isn't moved, nor its street deleted, and the page says why" {
  tab = open_after_february()
  tab.click("Issue its permit")
  issued = tab.stored(:local, "register")
  refusal = make_attempt(tab, each<Attempt>(:drag, :arrow, :delete_street))
  expect tab.stored(:local, "register") == issued and tab.is_visible(refusal.message())
}

test "a tab that hasn't heard of a permit can't change its jobs either" {
  set_time_limit(120s)
  tab = open_after_february()
  issued = change_unheard(tab, it => it.issue(1, [1, 2]))
  refusal = make_attempt(tab, each(Attempt.all))
  expect tab.stored(:local, "register") == issued and tab.is_visible(refusal.message())
}

test "a permit isn't issued at charges that the clerk hasn't seen" {
  tab = open_after_february()
  tab.click("G2")
  newest =
    change_unheard(tab, it => { _ = it.save_street(Street { ..it.streets[0], rate: 12_000 }) })

  button = each("Issue the permit", "Issue its permit")
  tab.click(button)
  expect tab.stored(:local, "register") == newest and tab.is_visible(Refusal.overtaken.message())

  expect tab.texts(css(".crews .number")) == ["$9,000.00", "$9,000.00"]
  tab.click(button)
  expect tab.is_visible("Withdraw the permit")
}

test "putting every job back leaves the issued ones" {
  tab = open_after_february()
  move_to(tab, "W1", "2027-05-01")
  tab.click("Issue the permit")
  move_to(tab, "G2", "2027-07-01")
  click_all(tab, ["Office", "Put every job back"])
  expect opening_of(tab, "W1")[1] == "W1 | 1 May – 10 May 2027 | $10,000.00"
  expect opening_of(tab, "G2")[1] == "G2 | 15 Feb – 19 Feb 2027 | $10,000.00"
}

test "an issued job is flagged, and exempted, by its fixed dates" {
  tab = open_with_february_settled()
  click_all(tab, ["Options for High Street", "Add repaving"])
  tab.type("First day", "2027-01-04")
  tab.type("From (m)", "100")
  tab.type("To (m)", "200")
  tab.type("No digging (months)", "12")
  tab.click("Save")
  expect tab.attribute(css(".flagged"), "aria-label") == "G2" and scores(tab)[3] == "1"

  record_exemption(tab, "G2")
  expect opening_of(tab, "G2") == february and scores(tab) == ["2", "26", "$25,000.00", "0"]
}
