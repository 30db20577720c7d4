// The example in README.md, step by step. Change the two together.
import test_tabs { css }
import ./clerk { add_job, click_all, open_after, opening_of, record_exemption, request, scores }
import ./rules/days
import ./rules/works { Job }

with test_tabs

fn in_2099(job: Job, title: Str, applicant: Str) -> Job {
  date = days.date_of(job.requested)
  Job { ..job, title, applicant, requested: days.day_of(2099, date.month, date.day) }
}

test "the example in README.md runs as shown, now and in thirty years" {
  tab = open_after(24h * 365 * each(0, 30))
  click_all(tab, ["Office", "Start empty…", "Replace", "Add the first street"])
  tab.type("Name", "High Street")
  tab.type("Length (m)", "600")
  tab.type("Resurfacing ($ a metre)", "100")
  tab.click("Save")
  add_job(
    tab,
    in_2099(request(1, :water, (0, 400), 150, 10, (6, 1)), "Replace water main", "Alder Water"),
  )
  add_job(
    tab,
    in_2099(request(2, :gas, (300, 500), 100, 5, (6, 8)), "Renew gas main", "Northgate Gas"),
  )
  expect tab.texts(css(".total.saving .number")) == ["$10,000.00"]
  expect opening_of(tab, "G2") == [
    "Closed 1 Jun – 19 Jun 2099, 19 days",
    "W1 | 1 Jun – 10 Jun 2099 | $35,000.00",
    "G2 | 11 Jun – 15 Jun 2099 | $15,000.00",
  ]

  click_all(tab, ["Letters", "Northgate Gas"])
  expect tab.texts(css(".paper :is(dt, dd)")).chunks(2).map(note => note.join(": ")) == [
    "Requested: 8 Jun – 12 Jun 2099.",
    "Proposed: 11 Jun – 15 Jun 2099, 3 days later.",
    "Shared trench: 100 m, at 300–400 m, with W1 (Alder Water), which goes in before you.",
    "Resurfacing: $15,000.00, instead of $20,000.00 alone.",
  ]

  click_all(tab, ["Calendar", "Options for High Street", "Add repaving"])
  tab.type("First day", "2099-03-01")
  tab.type("From (m)", "450")
  click_all(tab, ["Save", "G2"])
  expect tab.texts(css(".notice.flag p"))
    == ["This dig cuts 50 m of new surface, which can't be dug until 11 Mar 2102."]
  expect scores(tab)[3] == "1"

  record_exemption(tab, "G2")
  expect tab.count(css(".notice.flag")) == 0 and scores(tab)[3] == "0"
}
