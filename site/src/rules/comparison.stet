// The page's totals, and the rows of its tables that set the plan beside the baseline. Money is in
// cents.
import fields
import ./applicants { Applicants }
import ./baseline
import ./plan { StreetPlan }
import ./works { Policy }

pub data Totals { openings: Int, closure_days: Int, cost: Int, flagged_jobs: Int }

pub fn totals(plans: [StreetPlan]) -> Totals {
  Totals {
    openings: plans.sum(it => it.digs.size),
    closure_days: plans.sum(it => it.closures().sum(days => days.size())),
    cost: plans.sum(it => it.cost()),
    flagged_jobs: plans.sum(it => it.bookings().count(booking => booking.is_flagged())),
  }
}

pub data StreetRow {
  id: Int,
  street: Text,
  baseline_days: Int,
  planned_days: Int,
  baseline_cost: Int,
  planned_cost: Int,
  saving: Int,
}

pub StreetRow is fields.Fields

pub fn street_row(planned: StreetPlan, policy: Policy) -> StreetRow {
  (now, base) = (totals([planned]), totals([baseline.for_street(planned.street, policy)]))
  StreetRow {
    id: planned.street.id,
    street: planned.street.name,
    baseline_days: base.closure_days,
    planned_days: now.closure_days,
    baseline_cost: base.cost,
    planned_cost: now.cost,
    saving: base.cost - now.cost,
  }
}

pub data ApplicantRow {
  applicant: Text,
  jobs: Int = 0,
  moved: Int = 0,
  baseline_cost: Int = 0,
  planned_cost: Int = 0,
  saving: Int = 0,
}

pub ApplicantRow is fields.Fields

pub fn applicant_rows(plans: [StreetPlan], policy: Policy) -> List<ApplicantRow> {
  applicants = Applicants(plans.map(it => it.street))
  var rows = Map<Text, ApplicantRow>()
  for planned in plans {
    for booking in planned.bookings() {
      applicant = applicants.name_for(booking.job)
      edit row = rows.get_or_insert(applicant, ApplicantRow { applicant })
      row.jobs += 1
      if booking.shift() != 0 { row.moved += 1 }
      row.baseline_cost += baseline.cost(booking.job, planned.street, policy)
      row.planned_cost += booking.charge
      row.saving = row.baseline_cost - row.planned_cost
    }
  }

  rows.values().sorted_by(row => row.applicant[..])
}
