// What can be done to the register as a whole.
import browser
import json
import widgets/dialog
import widgets/toasts
import ../rules/adjustments { Adjustment }
import ../rules/days
import ../rules/register { Register }
import ./desk
import ./focus

pub fn save_file() {
  desk.catch_up()
  name = "street-works-{days.date_of(desk.today)}.json"
  Files.download(File([json.encode(desk.saved)], name))
}

pub fn save_unreadable_file() {
  Files.download(File([desk.stored_text()], "street-works-unreadable.json"))
}

pub fn start_from(replacement: Register) {
  desk.change(it => { it = copy replacement })
  focus.start_over()
}

// Undo doesn't outlast a reload, so this asks first.
pub action ask_to_replace(question: Text, replacement: Register) {
  skip if running

  detail =
    "This takes the place of every street and job here. To keep those, save them to a file first."
  if await dialog.confirm(question, detail: detail, accept: "Replace", is_destructive: true) {
    start_from(replacement)
  }
}

pub fn put_jobs_back() {
  desk.attempt(it => {
    movable = it.jobs().filter(job => not job.is_issued())
    it.adjust(movable.map(job => Adjustment.move_job(job.id, job.requested)))
  })

  if desk.saved.jobs().any(job => job.is_issued()) {
    toasts.show("The jobs whose permits are issued kept their dates.")
  }
}
