// The plan's totals, beside what they'd be if every job dug alone on the dates that it asked for.
import ../rules/plan
import ../rules/words
import ../state/drag

pub view Scoreboard() {
  live planned = plan.totals(drag.plans)
  live requested = plan.totals(drag.requests)

  <dl class="scoreboard">
    <Score label="Openings" now={@planned.openings} before={@requested.openings}/>
    <Score label="Closure days" now={@planned.closure_days} before={@requested.closure_days}/>
    <Score label="Resurfacing" now={@planned.cost} before={@requested.cost} is_money={true}/>
    <Score
      label="Flagged digs"
      now={@planned.flagged_jobs}
      before={@requested.flagged_jobs}
      class.alarm={@planned.flagged_jobs > 0}
    />
  </dl>
}

view Score(label: Str, now: Int, before: Int, is_money: Bool = false, ...div) {
  fn show(amount: Int) -> Text {
    if is_money { words.money(amount) } else { amount.with_commas() }
  }

  <div class="score" ...>
    <dt>{label}</dt>
    <dd class="now">
      <b>{show(now)}</b>
      if now < before { <span class="change better">"−{show(before - now)}"</span> }
      if now > before { <span class="change worse">"+{show(now - before)}"</span> }
    </dd>
    <dd class="before">"{show(before)} if each dug alone"</dd>
  </div>
}
