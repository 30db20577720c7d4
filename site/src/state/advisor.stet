// The suggestions for the saved plans. They don't follow a drag, since finding them takes a while.
import widgets/toasts
import ../rules/advice
import ../rules/advice/following
import ../rules/advice/suggestion { Suggestion }
import ../rules/comparison
import ../rules/plan { StreetPlan }
import ../rules/search/ranking
import ../rules/words
import ../rules/works { Policy, Street }
import ./desk

// One street's suggestions, with all that they depend on.
data Finding { street: Street, policy: Policy, today: Int, suggestions: List<Suggestion> }

// Most changes are to one street, so the others aren't searched again.
var remembered: List<Finding> = []

fn finding_for(current: StreetPlan) -> Finding {
  (street, policy, today) = (current.street, desk.saved.policy, desk.today)
  @remembered.first_where(it => it.street == street and it.policy == policy and it.today == today)
    else Finding { street, policy, today, suggestions: advice.suggestions(current, policy, today) }
}

live findings = desk.plans.map(it => finding_for(it))

task remember {
  restart on @findings

  @remembered = @findings
}

pub live suggestions = @findings.flat_map(it => it.suggestions).sorted_by(it => ranking.rank(it))

pub fn apply(suggestion: Suggestion) {
  desk.check_date()
  today = desk.today
  if not desk.change(it => following.follow(edit it, suggestion, today)) {
    toasts.show("That suggestion is out of date, so nothing was moved.", kind: :warning)
  }
}

pub fn apply_all() {
  desk.catch_up()
  desk.check_date()
  (before, today) = (comparison.totals(desk.plans), desk.today)
  desk.change(it => following.follow_all(edit it, today))
  now = comparison.totals(desk.plans)
  toasts.show(
    "Done. Resurfacing went from {words.money(before.cost)} to {words.money(now.cost)}.",
    kind: :success,
  )
}
