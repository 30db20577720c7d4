import json
import test_tabs { BrowserTab, css, open_tab, wait }
import ../clerk { change_unheard, drag, open_after, open_office }
import ../rules/helpers { job, paving }
import ../rules/register { Register }
import ../rules/works { Job, Street }

with test_tabs

// A city's year, with ten jobs on each street, and 40 on its main street.
fn city(street_count: Int) -> Register {
  var streets = List<Street>(), next_job_id = 1
  for id in 1..=street_count {
    var jobs = List<Job>()
    for _ in 0..(if id == 1 { 40 } else { 10 }) {
      n = next_job_id
      from = n * 137 % 900
      jobs.push(
        job(n, from, from + 100, depth: 50 + n * 31 % 200, start: 70 + n * 53 % 280, length: 4)
      )
      next_job_id += 1
    }

    pavings = [paving(street_count + id, 0, 300, 250)]
    streets.push(Street { id, name: "Street {id}", length: 1000, rate: 18_741, jobs, pavings })
  }

  Register.holding(streets, next_job_id, 2 * street_count + 1) else panic("the city is sound")
}

test "a city with 330 jobs can be coordinated" {
  set_time_limit(120s)
  tab = open_office()
  tab.store(:local, "register", json.encode(city(30)))
  tab.reload()
  tab.press_in("W41", "right")
  tab.press("right")
  drag(tab, "W42", "Street 2", 20)
  tab.press("escape")
  expect tab.count(css(".suggestions li")) > 0
  tab.click("Coordinate them all")
  expect tab.count(css(".suggestions li")) == 0 and tab.count(css(".job")) == 330
}

fn take_away_the_leeway_of_w8(edit town: Register) {
  hydrants = town.jobs().first_where(it => it.id == 8) else panic("the town has W8")
  town.edit_job(2, Job { ..hydrants, leeway: 0 })
}

fn dates_of(tab: BrowserTab, code: Str) -> Text {
  tab.click(code)
  tab.texts(css(".dates")).join("")
}

test "a suggestion that another tab has made harmful isn't followed" {
  tab = open_tab("/")
  _ = change_unheard(tab, it => take_away_the_leeway_of_w8(edit it))
  tab.click("Move W8")
  expect tab.is_visible("That suggestion is out of date, so nothing was moved.")
  expect tab.is_disabled("Undo")
  expect dates_of(tab, "W8") == "11 Oct – 21 Oct 2027, as requested"
}

test "coordinating them all goes by the plan that another tab has just saved" {
  tab = open_tab("/")
  _ = change_unheard(tab, it => take_away_the_leeway_of_w8(edit it))
  tab.click("Coordinate them all")
  expect dates_of(tab, "W8") == "11 Oct – 21 Oct 2027, as requested"
  expect dates_of(tab, "P4") == "23 Aug – 1 Sep 2027, 56 days earlier"
}

// On 1 March, C6 would go to 3 April, C3 to 19 April, P4 to 23 August and P13 from 7 June.
test "coordinating them all moves nothing into the past, or out of it" {
  tab = open_after(24h * 99)
  tab.click("Coordinate them all")
  expect dates_of(tab, "C3") == "14 Jun – 25 Jun 2027, as requested"
  expect dates_of(tab, "C6") == "17 May – 28 May 2027, as requested"
  expect dates_of(tab, "P13") == "7 Jun – 18 Jun 2027, as requested"
  expect dates_of(tab, "P4") == "23 Aug – 1 Sep 2027, 56 days earlier"
}

// The clock starts at 09:00 UTC on 1 March, and C6 would go to 3 April. Midnight in Kathmandu is at
// 18:15 UTC, halfway between two of the page's looks at the date.
test "just after midnight, nothing is moved to yesterday" {
  button = each("Move C6", "Coordinate them all")
  tab = open_after(24h * 33 + 9h + 14m + 30s, zone: "Asia/Kathmandu")
  expect tab.is_visible("Move C6")
  wait(45s)
  tab.click(button)
  expect dates_of(tab, "C6") == "17 May – 28 May 2027, as requested"
}
