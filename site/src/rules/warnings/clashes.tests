import ../helpers { job, marked, street_with, with_permit }
import ../works { Job, Policy }

// Job 1's trench is open on days 0 to 23, and job 2's on days 10 to 23.
fn clashes_of(third: Job) -> List<Int> {
  first = with_permit(job(1, 0, 100, depth: 150))
  jobs = [first, Job { ..job(2, 50, 200), permit: first.permit }, third]
  planned = plan.coordinated(street_with(jobs), Policy {})
  find(planned.booking(3) else panic("it's booked"), planned.bookings()).map(it => it.job.id)
}

test "a clash goes by each issued job's own trench, and counts the days of resurfacing" {
  expect clashes_of(job(3, 99, 300, start: 23)) == [1, 2]
  expect clashes_of(job(3, 100, 300, start: 23)) == [2]
  expect clashes_of(job(3, 99, 300, start: 24)) == []
  expect clashes_of(job(3, 100, 300, start: -3)) == [2]
  expect clashes_of(job(3, 100, 300, start: -4)) == []
}

test "two issued jobs don't clash" { expect clashes_of(with_permit(job(3, 0, 300))) == [] }

// Jobs 1 and 2 share a trench, which is open until day 23.
test "a marked job clashes with each job that it meets, and they with it, unless they're issued" {
  (third, expected) = each<(Job, List<Int>)>(
    (job(3, 99, 300, start: 23), [1, 2, 3]),
    (job(3, 100, 300, start: 23), [2, 3]),
    (job(3, 99, 300, start: 24), []),
    (with_permit(job(3, 99, 300, start: 23)), [1, 2]),
  )
  jobs = [job(1, 0, 100, depth: 150), job(2, 50, 200), marked(third)]
  expect among(plan.coordinated(street_with(jobs), Policy {})).map(it => it.job.id) == expected
}
