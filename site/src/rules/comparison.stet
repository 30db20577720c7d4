// The rows of the page's tables. Money is in cents.
import fields
import ./applicants { Applicants }
import ./plan { StreetPlan }
import ./works { Policy }

pub data StreetRow {
  id: Int,
  street: Text,
  days_alone: Int,
  days_planned: Int,
  cost_alone: Int,
  cost_planned: Int,
  saving: Int,
}

pub StreetRow is fields.Fields

pub fn street_row(planned: StreetPlan, policy: Policy) -> StreetRow {
  (now, alone) = (plan.totals([planned]), plan.totals([plan.as_requested(planned.street, policy)]))
  StreetRow {
    id: planned.street.id,
    street: planned.street.name,
    days_alone: alone.closure_days,
    days_planned: now.closure_days,
    cost_alone: alone.cost,
    cost_planned: now.cost,
    saving: alone.cost - now.cost,
  }
}

pub data ApplicantRow {
  applicant: Text,
  jobs: Int = 0,
  moved: Int = 0,
  cost_alone: Int = 0,
  cost_planned: Int = 0,
  saving: Int = 0,
}

pub ApplicantRow is fields.Fields

pub fn applicant_rows(plans: [StreetPlan], policy: Policy) -> List<ApplicantRow> {
  applicants = Applicants(plans.map(it => it.street))
  var rows = Map<Text, ApplicantRow>()
  for planned in plans {
    for booking in planned.bookings() {
      applicant = applicants.name_for(booking.job)
      edit row = rows.get_or_insert(applicant, ApplicantRow { applicant })
      row.jobs += 1
      if booking.shift() != 0 { row.moved += 1 }
      row.cost_alone += plan.cost_alone(booking.job, planned.street, policy)
      row.cost_planned += booking.charge
      row.saving = row.cost_alone - row.cost_planned
    }
  }

  rows.values().sorted_by(row => row.applicant[..])
}
