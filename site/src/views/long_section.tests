import ../rules/helpers { job }

test "pipes are drawn to scale, but apart if they're at the same depth" {
  jobs = [job(1, 0, 9, depth: 200), job(2, 0, 9, depth: 100), job(3, 0, 9, depth: 100)]
  expect levels(jobs) == [122.0, 95.0, 74.0]
}
