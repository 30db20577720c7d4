// The register, which is saved in the browser, and the plans that follow from it.
import locale
import storage
import time
import ../rules/days
import ../rules/example
import ../rules/plan
import ../rules/register { Register }

fn local_day() -> Int {
  (locale.local_date(Clock.now()) else time.date(Clock.now())).day_number()
}

pub var today = local_day()

// The example's jobs begin in March, so after that it's set in the coming year.
fn example_town() -> Register {
  date = days.date_of(@today)
  year = if date.month <= 3 { date.year } else { date.year + 1 }
  example.town(year.clamp(days.first_year + 1, days.last_year))
}

live store = storage.slot("register", example_town(), from_text: register.read)

pub live saved = @store.value
pub live plans = @saved.streets.map(street => plan.coordinated(street, @saved.policy))
pub live requests = @saved.streets.map(street => plan.as_requested(street, @saved.policy))
