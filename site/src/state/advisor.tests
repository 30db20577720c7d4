import json
import test_tabs { css }
import ../clerk { drag, open_office }
import ../rules/helpers { job, paving }
import ../rules/register { Register }
import ../rules/works { Job, Street }

with test_tabs

// A city's year, with ten jobs on each street, and 40 on its main street.
fn city(street_count: Int) -> Register {
  var streets = List<Street>(), next_job_id = 1
  for id in 1..=street_count {
    var jobs = List<Job>()
    for _ in 0..(if id == 1 { 40 } else { 10 }) {
      n = next_job_id
      from = n * 137 % 900
      jobs.push(
        job(n, from, from + 100, depth: 50 + n * 31 % 200, start: 70 + n * 53 % 280, length: 4)
      )
      next_job_id += 1
    }

    pavings = [paving(street_count + id, 0, 300, 250)]
    streets.push(Street { id, name: "Street {id}", length: 1000, rate: 18_741, jobs, pavings })
  }

  Register.holding(streets, next_job_id, 2 * street_count + 1) else panic("the city is sound")
}

test "a city with 330 jobs can be coordinated" {
  set_time_limit(120s)
  tab = open_office()
  tab.store(:local, "register", json.encode(city(30)))
  tab.reload()
  tab.press_in("W41", "right")
  tab.press("right")
  drag(tab, "W42", "Street 2", 20)
  tab.press("escape")
  expect tab.count(css(".suggestions li")) > 0
  tab.click("Coordinate them all")
  expect tab.count(css(".suggestions li")) == 0 and tab.count(css(".job")) == 330
}
