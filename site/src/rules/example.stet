// A made-up town for the first visit. Some of its jobs already share a trench, some could, and some
// would cut into a new surface.
import ./days
import ./register { Register }
import ./span { Span }
import ./works { Exemption, Job, Paving, Street, Utility }

table applicant(utility: Utility) -> Str {
  :water => "Alderbrook Water"
  :gas   => "Northgate Gas"
  :cable => "Brightline Fibre"
  :sewer => "City Sewers"
  :power => "Valley Power"
}

// The dates are a month and a day.
table Request | street: Int | utility: Utility | title: Str | stretch: (Int, Int) | depth: Int
    | start: (Int, Int) | work_days: Int | leeway: Int {
  main     | 1 | :water | "Replace water main"     | (60, 380)  | 170 | (3, 15)  | 21 | 30
  renewal  | 1 | :gas   | "Renew gas main"         | (180, 460) | 110 | (4, 12)  | 14 | 45
  backbone | 1 | :cable | "Lay fibre backbone"     | (120, 540) | 60  | (6, 14)  | 12 | 90
  lights   | 1 | :power | "Feed new streetlights"  | (410, 580) | 75  | (10, 18) | 10 | 75
  leak     | 2 | :gas   | "Replace corroded valve" | (70, 190)  | 95  | (7, 5)   | 10 | 0
  quay     | 2 | :cable | "Fibre to the quay"      | (40, 240)  | 55  | (5, 17)  | 12 | 60
  outfall  | 2 | :sewer | "Reline outfall sewer"   | (280, 440) | 260 | (8, 16)  | 18 | 30
  hydrants | 2 | :water | "Add fire hydrants"      | (300, 450) | 150 | (10, 11) | 11 | 45
  trunk    | 3 | :sewer | "Rebuild trunk sewer"    | (100, 520) | 280 | (5, 3)   | 24 | 30
  lead     | 3 | :water | "Replace lead pipes"     | (260, 700) | 160 | (6, 2)   | 16 | 45
  ducts    | 3 | :cable | "Lay fibre ducts"        | (340, 760) | 60  | (6, 21)  | 11 | 60
  school   | 3 | :gas   | "Connect the new school" | (0, 300)   | 105 | (10, 4)  | 12 | 30
  feeder   | 4 | :power | "Replace feeder cable"   | (40, 260)  | 80  | (6, 7)   | 12 | 90
  depot    | 4 | :cable | "Link the bus depot"     | (100, 300) | 50  | (9, 13)  | 10 | 45
}

const harbour_paving_id = 6

const leak_exemption = Exemption {
  paving_id: harbour_paving_id,
  reason: "The valve failed its safety inspection and can't wait.",
  approved_by: "R. Osei, City Engineer",
}

fn job(request: Request, year: Int) -> Job {
  requested = days.day_of(year, request.start.0, request.start.1)
  Job {
    id: Int(request) + 1,
    title: request.title,
    applicant: applicant(request.utility),
    utility: request.utility,
    stretch: Span { from: request.stretch.0, to: request.stretch.1 },
    depth: request.depth,
    work_days: request.work_days,
    requested,
    leeway: request.leeway,
    pencilled: requested,
    exemptions: if request == :leak { [leak_exemption] } else { [] },
  }
}

fn paving(id: Int, metres: Int, start: Int, no_dig_months: Int) -> Paving {
  Paving { id, stretch: Span { from: 0, to: metres }, start, work_days: 12, no_dig_months }
}

pub fn town(year: Int) -> Register {
  var streets: List<Street> = [
    Street { id: 1, name: "Mill Road", length: 600, rate: 18_740 },
    Street { id: 2, name: "Harbour Street", length: 450, rate: 21_275 },
    Street { id: 3, name: "Orchard Avenue", length: 800, rate: 16_415 },
    Street { id: 4, name: "Station Lane", length: 320, rate: 19_830 },
  ]

  streets[0].pavings.push(paving(5, 600, days.day_of(year, 9, 6), 36))
  streets[1].pavings.push(paving(harbour_paving_id, 260, days.day_of(year, 4, 19), 24))
  streets[3].pavings.push(paving(7, 320, days.day_of(year - 1, 7, 6), 12))
  for request in Request.all { streets[request.street - 1].jobs.push(job(request, year)) }

  var register = Register.holding(streets, Request.all.size + 1, 8) else panic("the town is sound")
  register.office = "Alderbrook Permit Office"
  register
}
