// The register, which is saved in the browser, and the plans that follow from it.
import locale
import storage
import time
import extra/undo
import widgets/toasts
import ../rules/adjustments { Adjustment }
import ../rules/baseline
import ../rules/days
import ../rules/example
import ../rules/moves { Footprint, Handle }
import ../rules/plan { StreetPlan }
import ../rules/refusals { Refusal }
import ../rules/register { Register }

fn local_day() -> Int {
  (locale.local_date(Clock.now()) else time.date(Clock.now())).day_number()
}

pub var today = local_day()

// Midnight may have passed since the last look, or the computer may have been asleep.
pub fn check_date() { @today = local_day() }

task keep_date {
  loop {
    await sleep(1m)
    check_date()
  }
}

// The example's jobs begin in March, so after that it's set in the coming year.
pub fn example_town() -> Register {
  date = days.date_of(local_day())
  year = if date.month <= 3 { date.year } else { date.year + 1 }
  example.town(year.clamp(days.first_year + 1, days.last_year))
}

var first_register = example_town()

var history = undo.History<Register>.new(max_steps: 200)

const storage_key = "register"

// Undoing after another tab has saved would erase that tab's work.
live store = storage.slot(
  storage_key,
  @first_register,
  from_text: register.read,
  on.outside_change: @history.clear(),
)

// A tab that's frozen in the background isn't told of another's save.
pub fn catch_up() { @store.read_again() }

// What the browser holds, whether or not it can be read.
pub fn stored_text() -> Text { Storage.get(:local, storage_key) else "" }

pub live saved = @store.value
pub live is_first_visit = @store.found is none
pub live is_unreadable = @store.is_unreadable
pub live plans = @saved.streets.map(street => plan.coordinated(street, @saved.policy))
pub live baselines = @saved.streets.map(street => baseline.for_street(street, @saved.policy))

pub fn plan_with(handle: Handle) -> StreetPlan? {
  @plans.first_where(it => moves.footprint(it, handle) is not none)
}

pub fn footprint(handle: Handle) -> Footprint? { moves.footprint(try plan_with(handle), handle) }

pub live can_undo = @history.can_undo()
pub live can_redo = @history.can_redo()

// Makes a change to the newest saved plan, and records it as one step for Undo.
pub fn change<R: Owned, E>(make_change: pure fn(edit Register) -> R fails E) -> R fails E {
  (before, answer) = @store.change(it => (copy it, make_change(edit it)))
  if before != @store.value { @history.record(before) }
  answer
}

pub fn explain(refusal: Refusal) { toasts.show(refusal.message(), kind: :warning) }

// Makes a change that has no form. If it's refused, this says why and returns false.
pub fn attempt(make_change: pure fn(edit Register) fails Refusal) -> ignorable Bool {
  change(it => make_change(edit it)) catch refusal {
    catch_up()
    explain(refusal)
    return false
  }

  true
}

pub fn adjust(chosen: [Adjustment]) { attempt(it => it.adjust(chosen)) }

// Undo and Redo don't go through `change`, since they mustn't be recorded as steps themselves.
fn restore(step: fn(edit undo.History<Register>, edit Register) -> Bool) {
  catch_up()
  var restored = copy @saved
  if step(edit @history, edit restored) { @store.set(restored) }
}

pub fn undo_change() { restore((steps, it) => steps.undo(edit it)) }

pub fn redo_change() { restore((steps, it) => steps.redo(edit it)) }
