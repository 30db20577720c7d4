import ../rules/advice/suggestion { Suggestion }
import ../rules/words
import ../rules/works { Job }
import ../state/advisor
import ./job_code { JobCode }

fn codes(jobs: [Job]) -> Text { words.list(jobs.map(job => job.code())) }

fn describe(suggestion: Suggestion) -> Text {
  shift = suggestion.shift()
  first_day = words.short_date(suggestion.to.period.from)
  var text = if shift == 0 {
    "Keep {first_day}"
  } else {
    "Start {words.shift(shift)}, on {first_day}"
  }

  if suggestion.marks() { text.add(", and dig alone") }
  if not suggestion.partners.is_empty() { text.add(", to share with {codes(suggestion.partners)}") }
  bystanders = suggestion.helped.filter(job => not suggestion.movers.has(job))
  if bystanders.is_empty() { "{text}." } else { "{text}. That helps {codes(bystanders)}." }
}

pub view SuggestionList(suggestions: [Suggestion]) {
  <ul class="suggestions">
    for suggestion in suggestions key suggestion.movers[0].id {
      <li>
        <div class="movers">
          for job in suggestion.movers { <JobCode job={job}/> }
          if suggestion.movers is [job] { <b>{job.title}</b> } else { <b>"The whole opening"</b> }
        </div>
        <p class="move">{describe(suggestion)}</p>
        <p class="gains">
          if suggestion.flags_cleared > 0 {
            <span class="saving">
              "Clears {suggestion.flags_cleared.with_noun("flag", "flags")}"
            </span>
          }
          if suggestion.clashes_mended > 0 {
            <span class="saving">
              "Mends {suggestion.clashes_mended.with_noun("clash", "clashes")}"
            </span>
          }
          if suggestion.leeways_mended > 0 {
            <span class="saving">
              "Mends {suggestion.leeways_mended.with_noun("leeway", "leeways")}"
            </span>
          }
          if suggestion.saving == 0 { <span class="muted">"No extra cost"</span> }
          if suggestion.saving > 0 {
            <span class="saving">"Saves {words.money(suggestion.saving)}"</span>
          }
          if suggestion.saving < 0 {
            <span class="danger">"Costs {words.money(-suggestion.saving)} more"</span>
          }
          <span class="muted">
            if suggestion.marks() { "Marks {codes(suggestion.movers)}" } else { "Marks no job" }
          </span>
        </p>
        verb = if suggestion.marks() { "Mark" } else { "Move" }
        <button
          class="small"
          aria-label="{verb} {codes(suggestion.movers)}"
          on.click={advisor.apply(suggestion)}
        >
          {verb}
        </button>
      </li>
    }
  </ul>
}
