// A job that's proposed a start that has already passed.
import ../plan { Booking, StreetPlan }
import ../words

// A job that began when it asked to is only waiting for its permit.
fn has_passed(booking: Booking, today: Int) -> Bool {
  not booking.job.is_issued() and booking.shift() != 0 and booking.turn.from < today
}

pub fn among(planned: StreetPlan, today: Int) -> List<Booking> {
  claim every booking: Booking {
    result.has(booking)
      == (planned.digs.any(dig => dig.bookings.has(booking))
        and booking.job.permit is none
        and booking.turn.from < today
        and booking.turn.from != booking.job.requested)
  }

  planned.bookings_where(it => has_passed(it, today))
}

pub fn warning(booking: Booking, today: Int) -> Text? {
  if not has_passed(booking, today) { return none }
  "The proposed start, {words.date(booking.turn.from)}, has passed."
}
