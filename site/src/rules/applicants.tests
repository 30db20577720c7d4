import ./helpers { job, register_with, street_with }
import ./works { Name }

test "names that differ only in case are the same" {
  var register = register_with(street_with([job(1, 100, 200)]))
  expect register.save_street(Street {
    ..street_with([]),
    id: unsaved,
    name: "test street",
  }) fails :name_taken

  _ = save_job(edit register, 100, Job { ..job(unsaved, 0, 10), applicant: "APPLICANT 1" })
  expect register.jobs().map(it => it.applicant) == ["Applicant 1", "Applicant 1"]
  expect Applicants(register.streets).names() == ["Applicant 1"]
}

table Space | text: Str {
  plain     | " "
  no_break  | "\u{a0}"
  narrow    | "\u{202f}"
  figure    | "\u{2007}"
  thin      | "\u{2009}"
  wide      | "\u{3000}"
  tab       | "\t"
}

// "North gate Gas", with any run of spaces or none at each of its two gaps.
data Typed { first_gap: List<Space>, second_gap: List<Space>, is_shouted: Bool }

fn Typed.name(self) -> Name {
  (first, second) =
    (@first_gap.map(it => it.text).join(""), @second_gap.map(it => it.text).join(""))
  name = "North{first}gate{second}Gas"
  if @is_shouted { name.upper_ascii() } else { name }
}

fn Typed.word_breaks(self) -> (Bool, Bool) { (@first_gap.is_empty(), @second_gap.is_empty()) }

test "two names are the same just when they have the same words" (one: Typed, other: Typed) {
  is_same = one.word_breaks() == other.word_breaks()
  var register = Register.empty()
  street = Street { ..street_with([]), id: unsaved, name: one.name() }
  id = register.save_street(street)
  for name in [one.name(), other.name()] {
    _ = save_job(edit register, id, Job { ..job(unsaved, 0, 10), applicant: name })
  }

  expect register.jobs().map(it => it.applicant)
    == [one.name(), if is_same { one.name() } else { other.name() }]
  second = Street { ..street, name: other.name() }
  if is_same {
    expect register.save_street(second) fails :name_taken
  } else {
    _ = register.save_street(second)
  }
}

// An older plan spells Ada in two ways, and job 3 is Bo's.
test "only saving a job that's already the applicant's respells their others" {
  (id, expected) = each<(Int, List<Name>)>(
    (unsaved, ["Ada", "ada", "Bo", "Ada"]),
    (3, ["Ada", "ada", "Ada"]),
    (2, ["ADA", "Bo", "ADA"]),
  )
  jobs = [(1, "Ada"), (2, "ada"), (3, "Bo")].map(it => Job { ..job(it.0, 0, 10), applicant: it.1 })
  var register = register_with(street_with(jobs))
  _ = save_job(edit register, 100, Job { ..job(id, 0, 10), applicant: "ADA" })
  expect register.jobs().map(it => it.applicant) == expected
}
