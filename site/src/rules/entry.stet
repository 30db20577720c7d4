// Checks on what's typed into a form. Each fails with a sentence for the clerk.
import unicode
import ./register { Refusal }
import ./works { Name }

pub data Mistake { message: Text }

// Tries to save a form, and returns what went wrong, if anything did.
pub fn attempt(save: fn() fails Mistake | Refusal) -> Text? {
  save() catch failure {
    return match failure {
      Mistake(mistake) => mistake.message
      Refusal(refusal) => refusal.message()
    }
  }

  none
}

pub fn name(typed: Str, what: Str) -> Name {
  Name.of(unicode.trim(typed)) else fail Mistake { message: "Enter {what}." }
}

expect name("  Ada ", "a name") == "Ada"
expect name(" ", "a name") fails Mistake { message: "Enter a name." }
