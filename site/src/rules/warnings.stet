// The kinds of warning that a job can have. Each has a file in warnings/, with these functions:
//
// - `among` gives a street's jobs that are listed for it beside the calendar.
// - `warning` gives the sentence for a job's panel and its letter.
// - `letter_warning` is there only if the letter words it differently.
//
// To add a kind, write its file and add it below, which gives it a list. Then place its sentence in
// views/job_panel.stet and letters.stet.
import ./plan { Booking, StreetPlan }
import ./warnings/clashes
import ./warnings/flags
import ./warnings/leeways
import ./warnings/misfits
import ./warnings/passed_starts

// The lists come in this order.
pub table Warning | heading: Str {
  flag            | "Flagged for new surface"
  clash           | "Clashing with another job"
  leeway          | "Moved past their leeway"
  passed_start    | "Proposed start has passed"
  misfit          | "Permit doesn't fit the repaving"
}

fn among(kind: Warning, planned: StreetPlan, today: Int) -> List<Booking> {
  match kind {
    :flag => flags.among(planned)
    :clash => clashes.among(planned)
    :leeway => leeways.among(planned)
    :passed_start => passed_starts.among(planned, today)
    :misfit => misfits.among(planned)
  }
}

pub fn listed(kind: Warning, plans: [StreetPlan], today: Int) -> List<Booking> {
  claim every booking: Booking {
    result.has(booking) == plans.any(it => among(kind, it, today).has(booking))
  }

  plans.flat_map(it => among(kind, it, today))
}
