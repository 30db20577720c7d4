// Issues permits for openings, on the terms that the clerk was shown.
import ./plan { Dig, StreetPlan }
import ./refusals { Refusal }
import ./register { Register }
import ./span { Span }
import ./works { Job }

data Line { job: Job, turn: Span, charge: Int }

// All that an opening's permit would fix.
pub type Terms { street_id: Int, lines: List<Line>, closed: Span }

// A job's exemptions are no part of its terms, and nor is where it was put, apart from its turn.
pub fn terms(dig: Dig, street_id: Int) -> Terms {
  lines = dig.bookings.map(it => Line {
    job: Job { ..it.job, pencilled: it.job.requested, exemptions: [] },
    turn: it.turn,
    charge: it.charge,
  })

  Terms { street_id, lines, closed: dig.opening.days }
}

fn unissued(plans: [StreetPlan]) -> List<Terms> {
  plans.flat_map(it => {
    it.digs.filter(dig => not dig.opening.is_issued()).map(dig => terms(dig, it.street.id))
  })
}

// The openings that began before today, and aren't issued.
pub fn overdue(plans: [StreetPlan], today: Int) -> List<Terms> {
  unissued(plans).filter(it => it.closed.from < today)
}

// Issues them all, or none if another tab has changed one since it was shown.
pub fn issue(edit register: Register, shown: [Terms]) {
  claim if fails { identical(register, old register) }

  current = unissued(register.streets.map(street => plan.coordinated(street, register.policy)))
  var later = copy register
  for opening in shown {
    if not current.has(opening) { fail Refusal.overtaken }
    later.issue(opening.street_id, opening.lines.map(line => line.job.id))
  }

  register = later
}
