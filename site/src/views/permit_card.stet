// Whether an opening's permit is issued, and the button that issues or withdraws it.
import icons { Icon }
import ../rules/permits
import ../rules/plan { Dig }
import ../rules/words
import ../rules/works { Permit }
import ../state/desk

fn issue(dig: Dig, street_id: Int) {
  shown = permits.terms(dig, street_id)
  desk.attempt(it => permits.issue(edit it, [shown]))
}

fn withdraw(permit: Permit, street_id: Int) { desk.attempt(it => it.withdraw(street_id, permit)) }

pub view PermitCard(dig: Dig, street_id: Int) {
  live codes = words.list(dig.opening.jobs.map(job => job.code()))

  <section class="permit" aria-label="Permit">
    if dig.opening.lead().permit is some(permit) {
      <p>
        <b>"The permit for {@codes} is issued. "</b>
        "Its dates and charges are fixed, so this job can't be moved, edited, marked or deleted."
      </p>
      <button class="small" on.click={withdraw(permit, street_id)}>
        <Icon name={icons.lock_open}/>"Withdraw the permit"
      </button>
    } else {
      <p class="muted">"Not issued. A permit would fix the dates and charges of {@codes}."</p>
      <button class="small" on.click={issue(dig, street_id)}>
        <Icon name={icons.lock}/>"Issue the permit"
      </button>
    }
  </section>
}
