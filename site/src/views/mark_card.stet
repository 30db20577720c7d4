// Whether a job digs alone, and the button that marks it or takes the mark off.
import icons { Icon }
import ../rules/works { Job }
import ../state/desk

pub view MarkCard(job: Job) {
  fn toggle() {
    (id, digs_alone) = (job.id, not job.digs_alone)
    desk.attempt(it => it.set_mark(id, digs_alone))
  }

  <section class="marking" aria-label="Digging alone">
    if job.digs_alone {
      <p>
        <b>"{job.code()} digs alone. "</b>
        "It shares no trench, and pays for all of its metres that aren't waived."
      </p>
    } else {
      <p class="muted">"Marked to dig alone, it would keep its own date and share no costs."</p>
    }
    <button class="small" disabled={job.is_issued()} on.click={toggle()}>
      if job.digs_alone { "Take the mark off" } else { <Icon name={icons.user}/>"Dig alone" }
    </button>
  </section>
}
