// What the page says of a start that has passed, on the calendar, in a job's panel and in its
// letter.
import test_tabs { BrowserTab, css }
import ../clerk { click_all, listed, open_high_street, opening_of, request }

with test_tabs

// W1 starts on that day of February, and G2 asks for 3 March but follows it into the trench.
fn open_with_w1_from(day: Int) -> BrowserTab {
  open_high_street([
    request(1, :water, (0, 100), 150, 10, (2, day)),
    request(2, :gas, (0, 100), 100, 5, (3, 3)),
  ])
}

// All that's said of a passed start: in the list, the offer, the panels and the letters.
fn warnings(tab: BrowserTab) -> List<Text> {
  var said = listed(tab, :passed_start) + tab.texts(css(".overdue .includes"))
  for code in ["W1", "G2"] {
    tab.click(code)
    said += tab.texts(css("aside .alert.passed")).map(it => "{code}: {it}")
  }

  tab.click("Letters")
  for applicant in tab.texts(css(".applicants b")) {
    tab.click(applicant)
    said += tab.texts(css(".paper dd.danger")).map(it => "{applicant}: {it}")
  }

  tab.click("Calendar")
  said
}

fn warnings_of_g2(start: Str) -> List<Text> {
  [
    "G2",
    "That includes 1 job whose proposed start has passed.",
    "G2: The proposed start, {start}, has passed.",
    "Gas Co: The proposed start, {start}, has passed.",
  ]
}

test "a job that a merge takes into the past is warned of, until it digs alone or is issued" {
  tab = open_with_w1_from(10)
  expect opening_of(tab, "G2")[2] == "G2 | 20 Feb – 24 Feb 2027 | $5,000.00"
  expect warnings(tab) == warnings_of_g2("20 Feb 2027")

  tab.click("Dig alone")
  expect tab.texts(css(".dates")) == ["3 Mar – 7 Mar 2027, as requested"]
  expect warnings(tab) == []

  click_all(tab, ["Undo", "Issue its permit"])
  expect tab.texts(css(".dates")) == ["20 Feb – 24 Feb 2027, 11 days earlier"]
  expect warnings(tab) == []
}

test "a proposed start has passed if it was yesterday, and not if it's today" {
  expect warnings(open_with_w1_from(19)) == []
  expect warnings(open_with_w1_from(18)) == warnings_of_g2("28 Feb 2027")
}
