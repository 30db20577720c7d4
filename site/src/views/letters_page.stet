import browser
import icons { Icon }
import widgets/toasts
import ../rules/letters { Letter }
import ../state/desk
import ./job_code { JobCode }

var chosen = ""

live drafts = letters.drafts(desk.plans, desk.saved, desk.today)

action copy_letter(text: Text) {
  skip if running

  if await Clipboard.write(text) {
    toasts.show("Copied the letter.", kind: :success)
  } else {
    toasts.show("This browser wouldn't copy it. Try Download.", kind: :error)
  }
}

pub view LettersPage() {
  live position = @drafts.find_where(letter => letter.applicant == @chosen) else 0

  if @drafts.get(@position) is some(shown) {
    <div class="letters">
      <div class="applicants" role="group" aria-label="Applicants">
        for letter in @drafts key letter.applicant {
          <Applicant letter={letter} is_shown={letter.applicant == shown.applicant}/>
        }
      </div>
      <div>
        <div class="row actions">
          <button on.click={copy_letter(shown.text())}><Icon name={icons.clipboard}/>"Copy"</button>
          <button
            on.click={Files.download(File([shown.text()], "Letter to {shown.applicant}.txt"))}
          >
            <Icon name={icons.download}/>"Download"
          </button>
          <button on.click={Window.print()}><Icon name={icons.printer}/>"Print"</button>
        </div>
        <Paper letter={shown}/>
      </div>
    </div>
  } else {
    <div class="empty">
      <h2>"No letters yet"</h2>
      <p>"Each applicant gets a draft here once they have a job that isn't issued."</p>
    </div>
  }
}

view Applicant(letter: Letter, is_shown: Bool) {
  <button
    class="plain"
    aria-label={letter.applicant}
    aria-current={is_shown}
    on.click={@chosen = letter.applicant}
  >
    <b>{letter.applicant}</b>
    <small>
      {letter.changes().with_noun("date change", "date changes")}
      if letter.needs_attention() { <span class="badge danger">"Has a warning"</span> }
    </small>
  </button>
}

view Paper(letter: Letter) {
  <article class="panel paper" aria-label="Letter to {letter.applicant}">
    <header><h2>{letter.office}</h2><span>{letter.date}</span></header>
    <p>"Dear {letter.applicant},"</p>
    <p>{letter.introduction()}</p>
    for item in letter.items key item.job.id {
      <section class.changed={item.shift != 0}>
        <h3><JobCode job={item.job}/>" {item.heading}"</h3>
        <dl>
          for i, note in item.notes key i {
            <dt>{note.label}</dt>
            <dd class.danger={note.is_warning}>{note.text}</dd>
          }
        </dl>
      </section>
    }
    <p>{letter.conclusion()}</p>
    <p>"Yours faithfully,"<br/>{letter.office}</p>
  </article>
}
