// Which form is open.
import ../rules/form { Form }
import ../rules/refusals { Refusal }
import ../rules/register { Register }
import ./desk

pub var current: Form? = none

pub fn open(form: Form) { @current = form }

pub fn close() { @current = none }

// Makes the open form's change and closes it, unless another tab has overtaken it.
pub fn save<R: Owned>(make_change: pure fn(edit Register) -> R fails Refusal) -> R {
  opened = copy (@current else panic("only an open form can be saved"))
  answer = desk.change(it => {
    opened.check(it)
    make_change(edit it)
  })

  close()
  answer
}
