// A job that's further from its request than its applicant can move.
import ../plan { Booking, StreetPlan }
import ../words

// An issued job's dates are settled, so only its panel still warns of them.
pub fn among(planned: StreetPlan) -> List<Booking> {
  planned.bookings_where(it => it.is_past_leeway() and not it.job.is_issued())
}

pub fn warning(booking: Booking) -> Text? {
  if not booking.is_past_leeway() { return none }
  "That's further than {booking.job.applicant} said it could move."
}

pub fn letter_warning(booking: Booking) -> Text? {
  if not booking.is_past_leeway() { return none }
  "You gave us {words.day_count(booking.job.leeway)} of leeway, and this change needs more."
}
