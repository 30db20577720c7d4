import test_tabs { BrowserTab, css }
import ../clerk {
  all_listed, change_unheard, click_all, listed, open_high_street, opening_of, request, rows,
  scores, sewer_and_leak,
}
import ../rules/refusals { Refusal }

with test_tabs

fn mark(tab: BrowserTab, code: Str) { click_all(tab, [code, "Dig alone"]) }

const merged: List<Text> = ["1", "51", "$40,000.00", "0"]
const apart: List<Text> = ["2", "55", "$40,600.00", "0"]

test "a marked job keeps its date and pays in full, until the mark is taken off" {
  tab = open_high_street(sewer_and_leak((4, 26)))
  expect opening_of(tab, "G2")[2] == "G2 | 17 Jun – 18 Jun 2027 | $300.00" and scores(tab) == merged
  tab.click("Dig alone")
  if each(false, true) { tab.reload() }
  expect opening_of(tab, "S1")[1..] == ["S1 | 3 May – 16 Jun 2027 | $40,000.00"]
  expect opening_of(tab, "G2")[1..] == ["G2 | 26 Apr – 27 Apr 2027 | $600.00"]
  expect scores(tab) == apart and all_listed(tab) == [] and tab.count(css(".settled")) == 1

  click_all(tab, ["G2", "Take the mark off"])
  expect scores(tab) == merged
}

test "marking a job and taking the mark off are each one step of Undo" {
  tab = open_high_street(sewer_and_leak((4, 26)))
  mark(tab, "G2")
  click_all(tab, ["Take the mark off", "Undo"])
  expect scores(tab) == apart
  tab.click("Undo")
  expect scores(tab) == merged and tab.is_disabled("Undo")
}

test "the calendar, the panel, the list of jobs and the letter say that a job digs alone" {
  tab = open_high_street(sewer_and_leak((4, 26)))
  mark(tab, "G2")
  expect tab.texts(css(".inscription:has(.digs_alone)")) == ["G2"]
  expect tab.attribute("G2", "aria-description")?.ends_with(", digs alone") == true
  expect tab.texts(css(".marking b")) == ["G2 digs alone."]
  tab.click("Jobs")
  expect rows(tab, "All jobs", 11).map(it => it.ends_with("Digs alone | Not issued"))
    == [true, false]
  tab.click("Letters")
  expect tab.texts(css(".paper dt")) == ["Dates", "Digs alone", "Resurfacing"]
  tab.click("Sewer Co")
  expect tab.texts(css(".paper dt")) == ["Dates", "Resurfacing"]
}

test "the others merge without a marked job, whose mark outlasts a permit and an edit" {
  tab = open_high_street([
    request(1, :water, (0, 100), 150, 10, (6, 1)),
    request(2, :gas, (0, 100), 100, 5, (6, 11)),
    request(3, :cable, (0, 100), 50, 5, (6, 16)),
  ])
  mark(tab, "G2")
  alone: List<Text> = ["G2 | 11 Jun – 15 Jun 2027 | $10,000.00"]
  expect tab.texts(css("aside .clash")).size == 2 and scores(tab) == ["2", "19", "$20,000.00", "0"]
  expect listed(tab, :clash) == ["W1", "C3", "G2"]
  expect opening_of(tab, "W1")[1..]
    == ["W1 | 1 Jun – 10 Jun 2027 | $5,000.00", "C3 | 11 Jun – 15 Jun 2027 | $5,000.00"]

  tab.press("escape")
  click_all(tab, ["Show G2", "Issue the permit"])
  expect tab.count(css("aside .clash")) == 0 and tab.is_disabled("Take the mark off")
  expect listed(tab, :clash) == ["W1", "C3"]

  click_all(tab, ["G2", "Withdraw the permit", "Edit job"])
  tab.type("Work", "Mend the leak")
  click_all(tab, ["Save", "Office", "Put every job back"])
  expect opening_of(tab, "G2")[1..] == alone and tab.is_visible("Take the mark off")
}

test "a tab that hasn't heard of a permit can't change its job's mark" {
  is_marked = each(false, true)
  tab = open_high_street([request(1, :water, (0, 100), 150, 10, (6, 1))])
  if is_marked { mark(tab, "W1") } else { tab.click("W1") }
  issued = change_unheard(tab, it => it.issue(1, [1]))
  tab.click(if is_marked { "Take the mark off" } else { "Dig alone" })
  expect tab.stored(:local, "register") == issued and tab.is_visible(Refusal.issued.message())
}

test "a form that was opened before another tab marked its job leaves the mark on" {
  tab = open_high_street(sewer_and_leak((4, 26)))
  click_all(tab, ["G2", "Edit job"])
  _ = change_unheard(tab, it => it.set_mark(2, true))
  tab.type("Work", "Mend the leak")
  tab.click("Save")
  expect tab.texts(css("aside h2")) == ["Mend the leak"] and scores(tab) == apart
}
