// The plan's totals, beside what they'd be if every job dug alone on the dates that it asked for.
import ../rules/comparison
import ../rules/words
import ../state/drag

pub view Scoreboard() {
  live planned = comparison.totals(drag.plans)
  live base = comparison.totals(drag.baselines)

  <dl class="scoreboard">
    <Score label="Openings" now={@planned.openings} before={@base.openings}/>
    <Score label="Closure days" now={@planned.closure_days} before={@base.closure_days}/>
    <Score label="Resurfacing" now={@planned.cost} before={@base.cost} is_money={true}/>
    <Score
      label="Flagged digs"
      now={@planned.flagged_jobs}
      before={@base.flagged_jobs}
      class.alarm={@planned.flagged_jobs > 0}
    />
  </dl>
}

view Score(label: Str, now: Int, before: Int, is_money: Bool = false, ...div) {
  fn show(amount: Int) -> Text {
    if is_money { words.money(amount) } else { amount.with_commas() }
  }

  <div class="score" ...>
    <dt>{label}</dt>
    <dd class="now">
      <b>{show(now)}</b>
      if now < before { <span class="change better">"−{show(before - now)}"</span> }
      if now > before { <span class="change worse">"+{show(now - before)}"</span> }
    </dd>
    <dd class="before">"{show(before)} if each dug alone"</dd>
  </div>
}
