// The suggestions for the saved plans. They don't follow a drag, since finding them takes a while.
import widgets/toasts
import ../rules/advice { Suggestion }
import ../rules/following
import ../rules/plan
import ../rules/words
import ./desk

pub live suggestions = desk.plans
  .flat_map(it => advice.suggestions(it, desk.saved.policy, desk.today))
  .sorted_by(it => it.rank())

pub fn apply(suggestion: Suggestion) {
  desk.check_date()
  today = desk.today
  if not desk.change(it => following.follow(edit it, suggestion, today)) {
    toasts.show("That suggestion is out of date, so nothing was moved.", kind: :warning)
  }
}

pub fn apply_all() {
  desk.catch_up()
  desk.check_date()
  (before, today) = (plan.totals(desk.plans), desk.today)
  desk.change(it => following.follow_all(edit it, today))
  now = plan.totals(desk.plans)
  toasts.show(
    "Done. Resurfacing went from {words.money(before.cost)} to {words.money(now.cost)}.",
    kind: :success,
  )
}
