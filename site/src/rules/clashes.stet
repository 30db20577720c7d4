// An issued opening merges with nothing, so another job can be booked on top of it.
import ./plan { Booking, StreetPlan }
import ./words

// Only the other job is issued, and both trenches are open on some metre on the same day.
pub spec fn is_clash(booking: Booking, other: Booking) -> Bool {
  (mine, theirs) = (booking.job.stretch, other.job.stretch)
  booking.job.permit is none
    and other.job.permit is not none
    and max(mine.from, theirs.from) < min(mine.to, theirs.to)
    and max(booking.open.from, other.open.from) < min(booking.open.to, other.open.to)
}

// The issued jobs that this one clashes with, among all of its street's.
pub fn find(booking: Booking, bookings: [Booking]) -> List<Booking> {
  claim every other: Booking {
    result.has(other) == (bookings.has(other) and is_clash(booking, other))
  }

  if booking.job.is_issued() { return [] }
  bookings.filter(it => {
    it.job.is_issued()
      and it.open.overlaps(booking.open)
      and it.job.stretch.overlaps(booking.job.stretch)
  })
}

pub fn warning(issued: Booking) -> Text {
  place = words.stretch(issued.job.stretch)
  "This dig clashes with {issued.job.code()}, which has a permit to be open at {place} during {words.dates(issued.open)}."
}
