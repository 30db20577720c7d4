// Which form is open. One that's given a record changes it, and one that isn't adds a new one.
import ../rules/works { Job }

pub type Form = | job(street_id: Int, Job?)

pub var current: Form? = none

pub fn open(form: Form) { @current = form }

pub fn close() { @current = none }
