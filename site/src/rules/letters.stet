// Drafts a letter to an applicant, which proposes the plan's dates and says why.
import ./applicants { Applicants }
import ./baseline
import ./no_dig
import ./plan { Booking, Dig, StreetPlan }
import ./register { Register }
import ./span { Span }
import ./waivers
import ./warnings/clashes
import ./warnings/flags
import ./warnings/leeways
import ./warnings/passed_starts
import ./words
import ./works { Job, Policy, Street }

pub data Note { label: Text, text: Text, is_warning: Bool = false }
pub data Item { job: Job, heading: Text, shift: Int, charge: Int, notes: List<Note> }
pub data Letter { applicant: Text, office: Text, date: Text, items: List<Item> }

fn warning(label: Str, text: Str) -> Note { Note { label, text, is_warning: true } }

fn date_notes(booking: Booking, today: Int) -> List<Note> {
  job = booking.job
  if booking.shift() == 0 {
    return [Note { label: "Dates", text: "{words.dates(booking.turn)}, as you requested." }]
  }

  var notes: List<Note> = [
    Note { label: "Requested", text: "{words.dates(job.requested_days())}." },
    Note {
      label: "Proposed",
      text: "{words.dates(booking.turn)}, {words.shift(booking.shift())}.",
    },
  ]

  if passed_starts.warning(booking, today) is some(text) { notes.push(warning("Start", text)) }
  if leeways.letter_warning(booking) is some(text) { notes.push(warning("Leeway", text)) }
  notes
}

// A job is said to share only with those that it overlaps, and not with its whole opening.
fn sharing_notes(booking: Booking, dig: Dig) -> List<Note> {
  if booking.job.digs_alone {
    text = "This job has an opening to itself, and shares no trench."
    return [Note { label: "Digs alone", text }]
  }

  dig.bookings.filter(it => it.job.id != booking.job.id).filter_map(other => {
    common = try booking.job.stretch.common(other.job.stretch)
    order = if other.turn.from < booking.turn.from { "before" } else { "after" }
    partner = "{other.job.code()} ({other.job.applicant})"
    text = "{words.metres(common.size())}, at {words.stretch(common)}, with {partner}, which goes in {order} you."
    some(Note { label: "Shared trench", text })
  })
}

fn no_dig_notes(booking: Booking, street: Street, policy: Policy) -> List<Note> {
  job = booking.job
  asked = Span { from: job.requested, to: job.requested_days().to + policy.resurfacing_days }
  var notes = List<Note>()
  for paving in street.pavings {
    if booking.flags.has(paving) {
      notes.push(warning("Flagged", flags.letter_warning(booking, paving)))
    } else if no_dig.exemption_for(job, paving) is some(exemption) {
      text = "Approved by {exemption.approved_by}, for the repaving of {words.date(paving.start)}: {exemption.reason}"
      notes.push(Note { label: "Exemption", text })
    } else if no_dig.cuts_into(job, asked, paving) {
      closed = words.dates(no_dig.protected_days(paving))
      text = "This road can't be dug during {closed}, and the proposal avoids that."
      notes.push(Note { label: "Repaving", text })
    }
  }

  notes
}

fn clash_notes(booking: Booking, neighbours: [Booking]) -> List<Note> {
  clashes.find(booking, neighbours).map(other => warning("Clash", clashes.warning(other)))
}

fn cost_notes(booking: Booking, street: Street, policy: Policy) -> List<Note> {
  base = baseline.cost(booking.job, street, policy)
  comparison = if booking.charge != base { ", instead of {words.money(base)} alone" } else { "" }
  cost = Note { label: "Resurfacing", text: "{words.money(booking.charge)}{comparison}." }
  if waivers.notice(booking.job, booking.metres_waived) is some(text) {
    [Note { label: "Waiver", text }, cost]
  } else {
    [cost]
  }
}

fn item(
  booking: Booking,
  dig: Dig,
  neighbours: [Booking],
  street: Street,
  policy: Policy,
  today: Int,
) -> Item {
  job = booking.job
  notes =
    date_notes(booking, today) + sharing_notes(booking, dig) + no_dig_notes(booking, street, policy)
  Item {
    job,
    heading: "{job.title}, {street.name}, {words.stretch(job.stretch)}",
    shift: booking.shift(),
    charge: booking.charge,
    notes: notes + clash_notes(booking, neighbours) + cost_notes(booking, street, policy),
  }
}

// One letter for each applicant, in order of their names. Issued jobs are settled, so no letter has
// them.
pub fn drafts(plans: [StreetPlan], register: Register, today: Int) -> List<Letter> {
  applicants = Applicants(register.streets)
  var items = Map<Text, List<Item>>()
  for planned in plans {
    neighbours = planned.bookings()
    for dig in planned.digs {
      for booking in dig.bookings {
        if booking.job.is_issued() { continue }
        edit own = items.get_or_insert(applicants.name_for(booking.job), [])
        own.push(item(booking, dig, neighbours, planned.street, register.policy, today))
      }
    }
  }

  letters = items.map((applicant, own) => Letter {
    applicant,
    office: register.office,
    date: words.date(today),
    // The changes come first, since they're what needs an answer.
    items: own.sorted_by(it => (it.shift == 0, it.job.requested, it.job.id)),
  })

  letters.sorted_by(it => it.applicant[..])
}

pub fn Letter.changes(self) -> Size { @items.count(it => it.shift != 0) }

pub fn Letter.needs_attention(self) -> Bool {
  @items.any(it => it.notes.any(note => note.is_warning))
}

pub fn Letter.introduction(self) -> Text {
  proposal = if @changes() == 0 {
    "no change of dates"
  } else {
    "new dates for {@changes().with_noun("job", "jobs")}"
  }

  "We have checked your {@items.size.with_noun("request", "requests")} against the other works on our streets, and we propose {proposal}."
}

pub fn Letter.conclusion(self) -> Text {
  total = "Your resurfacing comes to {words.money(@items.sum(it => it.charge))} in all."
  if @changes() == 0 and not @needs_attention() { return total }
  "{total} Please reply to confirm these dates, or to offer others."
}

pub fn Letter.text(self) -> Text {
  var text = "{@office}\n{@date}\n\nDear {@applicant},\n\n{@introduction()}\n\n"
  for entry in @items {
    text.add("{entry.job.code()}: {entry.heading}\n")
    for note in entry.notes { text.add("  {note.label}: {note.text}\n") }
    text.add("\n")
  }

  text + "{@conclusion()}\n\nYours faithfully,\n{@office}\n"
}
