// Which form is open. One that's given a record changes it, and one that isn't adds a new one.
import ../rules/works { Job, Paving, Street }

pub type Form =
  | job(street_id: Int, Job?)
  | paving(Street, Paving?)
  | street(Street?)
  | policy
  | file
  | help

pub var current: Form? = none

pub fn open(form: Form) { @current = form }

pub fn close() { @current = none }
