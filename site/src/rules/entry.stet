// Checks on what's typed into a form. Each fails with a sentence for the clerk.
import time
import unicode
import ./days { Day }
import ./refusals { Refusal }
import ./span { Span }
import ./works { Name, Stretch }

pub data Mistake { message: Text }

// Tries to save a form, and returns what went wrong, if anything did.
pub fn attempt(save: fn() fails Mistake | Refusal) -> Text? {
  save() catch failure {
    return match failure {
      Mistake(mistake) => mistake.message
      Refusal(refusal) => refusal.message()
    }
  }

  none
}

pub fn name(typed: Str, what: Str) -> Name {
  Name.of(unicode.trim(typed)) else fail Mistake { message: "Enter {what}." }
}

pub fn given<T: Copy>(typed: T?, what: Str) -> T {
  typed else fail Mistake { message: "Enter {what}." }
}

pub fn day(typed: time.Date?, what: Str) -> Day {
  Day.of(given(typed, what).day_number())
    else fail Mistake { message: "Choose a date from {days.first_year} to {days.last_year}." }
}

pub fn stretch(typed_from: Int?, typed_to: Int?) -> Stretch {
  (from, to) =
    (given(typed_from, "where the stretch begins"), given(typed_to, "where the stretch ends"))
  if to <= from {
    fail Mistake { message: "The stretch has to end further along than it begins." }
  }

  Stretch.of(Span { from, to }) else fail Mistake { message: "That stretch isn't on the street." }
}

expect stretch(5, 5) fails Mistake { .. }
expect stretch(-1, 5) fails Mistake { message: "That stretch isn't on the street." }
expect day(time.Date.of(1999, 12, 31), "a date") fails Mistake { .. }
expect name("  Ada ", "a name") == "Ada"
expect name(" ", "a name") fails Mistake { message: "Enter a name." }
