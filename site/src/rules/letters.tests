import ./helpers { day_zero, job, paving, register_with, street_with }

fn notes_for(id: Int, street: Street) -> List<Text> {
  register = register_with(street)
  letters = drafts([plan.coordinated(street, register.policy)], register, day_zero)
  letter = letters.first_where(it => it.applicant == "Applicant {id}") else panic("they get one")
  letter.items.flat_map(it => it.notes).map(note => "{note.label}: {note.text}")
}

test "a letter names only the jobs that overlap the applicant's own" {
  street = street_with([job(1, 0, 50, depth: 200), job(2, 40, 160, depth: 150), job(3, 150, 200)])
  expect notes_for(1, street) == [
    "Dates: 1 Jan – 10 Jan 2027, as you requested.",
    "Shared trench: 10 m, at 40–50 m, with W2 (Applicant 2), which goes in after you.",
    "Resurfacing: $450.00, instead of $500.00 alone.",
  ]
}

test "a letter says why a job was moved, and owns up if that's too far" {
  moved = Job { ..job(1, 0, 50, start: 40), pencilled: day_zero, leeway: 39 }
  expect notes_for(1, street_with([moved], pavings: [paving(9, 0, 100, 20)])) == [
    "Requested: 10 Feb – 19 Feb 2027.",
    "Proposed: 1 Jan – 10 Jan 2027, 40 days earlier.",
    "Leeway: You gave us 39 days of leeway, and this change needs more.",
    "Repaving: This road can't be dug during 21 Jan 2027 – 30 Jan 2028, and the proposal avoids that.",
    "Waiver: W1 has 50 m of resurfacing waived, since the pavers are due there within 60 days of the street's reopening.",
    "Resurfacing: $0.00, instead of $500.00 alone.",
  ]
}
