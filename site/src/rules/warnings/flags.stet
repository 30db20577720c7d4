// A dig that cuts into protected road. no_dig.stet has the rule, and each booking holds its flags.
import ../no_dig
import ../plan { Booking, StreetPlan }
import ../words
import ../works { Paving }

pub fn among(planned: StreetPlan) -> List<Booking> { planned.bookings_where(it => it.is_flagged()) }

fn describe(booking: Booking, paving: Paving) -> Text {
  repaving = no_dig.repaving_days(paving)
  if booking.open.overlaps(repaving) {
    return "This dig is open during the repaving of {words.dates(repaving)}."
  }

  cut = booking.job.stretch.common(paving.stretch) else panic("a flagged job overlaps the repaving")
  free_again = words.date(no_dig.no_dig_days(paving).to)
  "This dig cuts {words.metres(cut.size())} of new surface, which can't be dug until {free_again}."
}

// If an exemption would do, the panel has a button for that in place of the letter's advice.
pub fn warning(booking: Booking, paving: Paving) -> Text {
  if no_dig.can_be_exempt(booking.open, paving) { return describe(booking, paving) }
  letter_warning(booking, paving)
}

pub fn letter_warning(booking: Booking, paving: Paving) -> Text {
  alternative = if no_dig.can_be_exempt(booking.open, paving) { " or an exemption" } else { "" }
  "{describe(booking, paving)} It needs other dates{alternative}."
}
