import ../rules/helpers { job, span }

// Each job's level, by its id.
fn levels(jobs: [Job]) -> List<F64> {
  drawn = rows(jobs, span(0, 600)).flat_map(row => row.jobs.map(it => (it.id, row.level)))
  drawn.sorted_by(it => it.0).map(it => it.1)
}

test "pipes are drawn to scale, but apart if they're at the same depth" {
  jobs = [job(1, 0, 9, depth: 200), job(2, 0, 9, depth: 100), job(3, 0, 9, depth: 100)]
  expect levels(jobs) == [122.0, 95.0, 74.0]
}

test "pipes at the same depth are level, apart from those that overlap" {
  jobs = [job(1, 0, 600, depth: 200), job(2, 0, 200), job(3, 199, 400), job(4, 200, 600)]
  expect levels(jobs) == [122.0, 74.0, 95.0, 74.0]
}

test "pipes that are close together get just their codes, on as many lines as it takes" {
  named = labels([job(1, 0, 5), job(2, 5, 10), job(3, 300, 305)], span(0, 600))
  expect named.map(it => (it.text[..], it.line))
    == [("W1", 0), ("W2", 1), ("W3", 0), ("All at 1.00 m", 2)]
  expect labels([job(1, 0, 5), job(3, 300, 305)], span(0, 600)).map(it => it.text)
    == ["W1 at 1.00 m", "W3 at 1.00 m"]
}
