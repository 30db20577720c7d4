// A permit keeps its waiver whatever becomes of the repaving, so the two may no longer fit.
import ../openings
import ../plan { Booking, Dig, StreetPlan }
import ../waivers { is_waived }
import ../works { Paving, Street }

// An issued job's waived metres that would now be charged, and its charged ones that would now be
// waived.
data Misfit { now_charged: Int, now_waived: Int }

spec fn metres_waived_only_by(booking: Booking, pavings: [Paving], others: [Paving]) -> Int {
  range_list(booking.job.stretch.from, booking.job.stretch.to).count(metre => {
    is_waived(metre, booking.open, pavings) and not is_waived(metre, booking.open, others)
  })
}

// The job is issued, and some metre of it is waived by its permit or by this repaving, but not
// both.
spec fn is_misfit(booking: Booking, pavings: [Paving]) -> Bool {
  booking.job.permit is some(permit)
    and any metre in booking.job.stretch.from..booking.job.stretch.to {
      is_waived(metre, booking.open, permit.pavings) != is_waived(metre, booking.open, pavings)
    }
}

// A job's trench is open until its opening's last closed day, which is what a waiver goes by.
fn find(booking: Booking, pavings: [Paving]) -> Misfit? {
  claim (result is not none) == is_misfit(booking, pavings)
  claim if result is some(misfit) and booking.job.permit is some(permit) {
    misfit.now_charged == metres_waived_only_by(booking, permit.pavings, pavings)
      and misfit.now_waived == metres_waived_only_by(booking, pavings, permit.pavings)
  }

  then = waivers.stretches(booking.open, (try booking.job.permit).pavings)
  now = waivers.stretches(booking.open, pavings)
  now_charged = waivers.metres_only_in(booking.job.stretch, then, now)
  now_waived = waivers.metres_only_in(booking.job.stretch, now, then)
  if now_charged == 0 and now_waived == 0 { return none }
  Misfit { now_charged, now_waived }
}

// The street's jobs whose permits don't fit its repaving.
pub fn among(planned: StreetPlan) -> List<Booking> {
  claim every booking: Booking {
    result.has(booking)
      == (planned.digs.any(dig => dig.bookings.has(booking))
        and is_misfit(booking, planned.street.pavings))
  }

  planned.bookings_where(it => find(it, planned.street.pavings) is not none)
}

// Unless the clerk is warned, a job is let off just as many metres as the pavers are now due to
// tear up after its opening, whether it's issued or not.
pub proof fn no_waiver_goes_wrong_unwarned(dig: Dig, booking: Booking, street: Street) {
  require plan.is_booked_rightly(dig, street) and openings.has_one_permit(dig.opening)
  require dig.bookings.has(booking) and not is_misfit(booking, street.pavings)
  claim booking.metres_waived == range_list(booking.job.stretch.from, booking.job.stretch.to)
    .count(metre => is_waived(metre, dig.opening.days, street.pavings))

  (from, to) = (booking.job.stretch.from, booking.job.stretch.to)
  waived = waivers.stretches(dig.opening.days, booking.job.permit?.pavings else street.pavings)
  prove booking.metres_waived == waivers.metres_among(waived, from, to)
  count_same(
    range_list(from, to),
    metre => waivers.is_among(waived, metre),
    metre => is_waived(metre, dig.opening.days, street.pavings),
  )
}

fn Misfit.describe(self) -> Text {
  var changes = List<Text>()
  if @now_charged > 0 {
    changes.push("{@now_charged.with_noun("waived metre", "waived metres")} would now be charged")
  }

  if @now_waived > 0 {
    changes.push("{@now_waived.with_noun("charged metre", "charged metres")} would now be waived")
  }

  "Its permit doesn't fit the present repaving: {changes.join(", and ")}. Its charge stays as it was issued."
}

expect Misfit { now_charged: 1200, now_waived: 1 }.describe()
  .contains("1,200 waived metres would now be charged, and 1 charged metre would now be waived.")

pub fn warning(booking: Booking, pavings: [Paving]) -> Text? { find(booking, pavings)?.describe() }
