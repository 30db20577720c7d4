// The rate, the policy and the repaving that a job goes by. They're its permit's if it's issued,
// and otherwise the present ones. Flags are the exception, and always go by the present repaving.
import ./works { CentsPerMetre, Job, Paving, Policy, Street }

pub fn rate(job: Job, street: Street) -> CentsPerMetre { job.permit?.rate else street.rate }

pub fn policy(job: Job, present: Policy) -> Policy { job.permit?.policy else present }

pub fn pavings(job: Job, street: Street) -> [Paving] { job.permit?.pavings else street.pavings }
