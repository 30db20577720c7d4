import widgets/dialog
import widgets/shortcuts
import ../rules/waivers
import ../rules/words
import ../state/commands
import ../state/desk
import ../state/forms

// The blocks handle these keys themselves, so they're only listed here.
const arrow_keys = [
  shortcuts.Command { id: 0, label: "Move a day later", keys: "right" },
  shortcuts.Command { id: 1, label: "Move a day earlier", keys: "left" },
  shortcuts.Command { id: 2, label: "Move a week later", keys: "shift+right" },
  shortcuts.Command { id: 3, label: "Move a week earlier", keys: "shift+left" },
]

pub view HelpDialog() {
  live policy = desk.saved.policy

  <dialog.Dialog class="form-dialog" aria-label="How it works" on.close={forms.close()}>
    <div class="stack">
      <h2 tabindex="-1" autofocus>"How it works"</h2>
      <p>
        <b>"Each lane is a street. "</b>
        "Time runs across it and distance runs down it, so blocks at the same height dig the same road. A selected job's leeway is shaded behind it."
      </p>
      <p>
        <b>"Jobs merge "</b>
        "if they overlap on the road and are no more than {words.day_count(@policy.merge_gap)} apart. The deepest keeps its date, the others follow one at a time, and resurfacing takes {words.day_count(@policy.resurfacing_days)} more."
      </p>
      <p>
        <b>"Mark a job to dig alone "</b>
        "in its panel, and it keeps its date and pays for all of its metres that aren't waived. It clashes with any other opening that's on the same road on the same day."
      </p>
      <p>
        <b>"Each metre is resurfaced once, "</b>
        "and the jobs that lie in it pay equal parts. Any cents left over go to the deepest."
      </p>
      <p>
        <b>"A metre is waived "</b>
        "if its repaving starts after the opening's last closed day, with no more than {words.day_count(waivers.max_days_between)} between. Nobody pays for it."
      </p>
      <p>
        <b>"A dig is flagged "</b>
        "if its trench is open during repaving or the no-dig period after it. An exemption covers the no-dig period, and never the repaving itself."
      </p>
      <p>
        <b>"Issue an opening's permit "</b>
        "once it's settled. That fixes its jobs, dates and charges, and it merges with nothing until you withdraw it."
      </p>
      <shortcuts.Sheet commands={arrow_keys}/>
      <shortcuts.Sheet commands={commands.all}/>
      <footer class="row"><button class="end" on.click={forms.close()}>"Close"</button></footer>
    </div>
  </dialog.Dialog>
}
