// What the page says of clashes, on the calendar, in a job's panel and in its letter.
import test_tabs { BrowserTab, css }
import ../clerk {
  add_job, click_all, listed, open_high_street, opening_of, request, scores, sewer_and_leak,
}
import ../rules/helpers { marked }

with test_tabs

// W1 is issued for 0–100 m, which it closes from 1 to 14 June.
fn add_c2_after_issuing_w1(from: Int, day_of_june: Int) -> BrowserTab {
  tab = open_high_street([request(1, :water, (0, 100), 150, 10, (6, 1))])
  tab.click("W1")
  tab.click("Issue the permit")
  add_job(tab, request(2, :cable, (from, 200), 50, 2, (6, day_of_june)))
  tab
}

test "a job that clashes with an issued one keeps its dates, and gets a warning but no flag" {
  tab = add_c2_after_issuing_w1(90, 14)
  warning =
    "This dig clashes with W1, which has a permit to be open at 0–100 m during 1 Jun – 14 Jun 2027."
  expect opening_of(tab, "C2")[1..] == ["C2 | 14 Jun – 15 Jun 2027 | $11,000.00"]
  expect tab.texts(css("aside .clash")) == [warning]
    and tab.texts(css(".inscription:has(.clash)")) == ["C2"]
  expect scores(tab)[3] == "0"
  expect tab.texts(css(".suggestions :is(.move, .gains span)"))
    == ["Start 1 day later, on 15 Jun.", "Mends 1 clash", "No extra cost", "Marks no job"]
  tab.click("Letters")
  expect tab.texts(css(".paper dd.danger")) == [warning]
}

test "a job that's just after an issued one, or just beside it, doesn't clash" {
  (from, day) = each((90, 15), (100, 14))
  tab = add_c2_after_issuing_w1(from, day)
  expect tab.count(css(".clash")) == 0 and scores(tab)[0] == "2"
  tab.click("Letters")
  expect tab.count(css(".paper dd.danger")) == 0
}

test "two jobs that clash are both listed, and each one's panel and letter name the other" {
  [sewer, leak] = sewer_and_leak((5, 10)) else panic("there are two")
  tab = open_high_street([sewer, marked(leak)])
  expect listed(tab, :clash) == ["S1", "G2"]
  (code, applicant, other) = each(
    ("S1", "Sewer Co", "G2, which is planned to be open at 100–106 m during 10 May – 15 May 2027"),
    ("G2", "Gas Co", "S1, which is planned to be open at 0–400 m during 3 May – 20 Jun 2027"),
  )
  tab.click("Show {code}")
  expect tab.texts(css("aside .clash")) == ["This dig clashes with {other}."]
  click_all(tab, ["Letters", applicant])
  expect tab.texts(css(".paper dd.danger")) == ["This dig clashes with {other}."]
}
