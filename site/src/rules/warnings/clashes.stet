// An opening that's issued or digs alone merges with nothing, so another can be booked on top of
// it.
import ../integrity
import ../plan { Booking, StreetPlan }
import ../words
import ../works { Policy, Street }

// The job isn't issued, the other is in another opening, and both trenches are open on some metre
// on the same day.
pub spec fn is_clash(booking: Booking, other: Booking) -> Bool {
  (mine, theirs) = (booking.job.stretch, other.job.stretch)
  booking.job.permit is none
    and booking.opening_id != other.opening_id
    and max(mine.from, theirs.from) < min(mine.to, theirs.to)
    and max(booking.open.from, other.open.from) < min(booking.open.to, other.open.to)
}

// The jobs that this one clashes with, among all of its street's.
pub fn find(booking: Booking, bookings: [Booking]) -> List<Booking> {
  claim every other: Booking {
    result.has(other) == (bookings.has(other) and is_clash(booking, other))
  }

  if booking.job.is_issued() { return [] }
  bookings.filter(it => {
    it.opening_id != booking.opening_id
      and it.open.overlaps(booking.open)
      and it.job.stretch.overlaps(booking.job.stretch)
  })
}

// The street's jobs that clash with any other.
pub fn among(planned: StreetPlan) -> List<Booking> {
  claim every booking: Booking {
    result.has(booking)
      == (planned.bookings().has(booking) and planned.bookings().any(it => is_clash(booking, it)))
  }

  bookings = planned.bookings()
  bookings.filter(booking => not find(booking, bookings).is_empty())
}

// If two openings have the same metre open on the same day, each job there that isn't issued is
// warned of the other.
pub proof fn no_double_booking_goes_unwarned(street: Street, policy: Policy, metre: Int, day: Int) {
  require integrity.have_different_ids(street.jobs)
  claim if plan.coordinated(street, policy) returns planned {
    every a, one in planned.digs {
      every b, other in planned.digs {
        every mine in one.bookings {
          every theirs in other.bookings {
            if a != b and is_open(mine, metre, day) and is_open(theirs, metre, day) {
              mine.job.is_issued() or find(mine, planned.bookings()).has(theirs)
            }
          }
        }
      }
    }
  }
}

spec fn is_open(booking: Booking, metre: Int, day: Int) -> Bool {
  booking.job.stretch.has(metre) and booking.open.has(day)
}

// Each pair counts once, whether one of its jobs is warned or both are.
pub spec fn pairs_among(bookings: [Booking]) -> Int {
  bookings.sum(
    a => bookings.count(b => is_clash(a, b) and (b.job.is_issued() or a.job.id < b.job.id))
  )
}

pub fn pair_count(bookings: [Booking]) -> Int {
  claim result == pairs_among(bookings)

  bookings.sum(a => find(a, bookings).count(b => b.job.is_issued() or a.job.id < b.job.id))
}

// `other` is one of the jobs that `find` gave.
pub fn warning(other: Booking) -> Text {
  standing = if other.job.is_issued() { "has a permit" } else { "is planned" }
  place = words.stretch(other.job.stretch)
  "This dig clashes with {other.job.code()}, which {standing} to be open at {place} during {words.dates(other.open)}."
}
