// What the page tests do and read. Their clock stands at 1 March 2027, so the example town is set
// in 2027.
import json
import test_tabs { BrowserTab, css, open_blank_tab, open_tab, wait }
import ./rules/days
import ./rules/example
import ./rules/refusals { Refusal }
import ./rules/register { Register }
import ./rules/span { Span }
import ./rules/warnings { Warning }
import ./rules/works { Job, Paving, Street, Utility }

pub fn open_office() -> BrowserTab {
  tab = open_tab("/")
  tab.resize(1400, 1000)
  tab
}

// Opens 2027's example town at a later time. That's much quicker than waiting with the page open.
pub fn open_after(delay: Duration, zone: Str = "UTC") -> BrowserTab {
  tab = open_blank_tab()
  tab.set_time_zone(zone)
  tab.store(:local, "register", json.encode(example.town(2027)))
  wait(delay)
  tab.visit("/")
  tab
}

// A job with 30 days of leeway, which asks for a month and a day of 2027.
pub fn request(
  id: Int,
  utility: Utility,
  stretch: (Int, Int),
  depth: Int,
  work_days: Int,
  start: (Int, Int),
) -> Job {
  requested = days.day_of(2027, start.0, start.1)
  Job {
    id,
    title: "{utility.label} works",
    applicant: "{utility.label} Co",
    utility,
    stretch: Span { from: stretch.0, to: stretch.1 },
    depth,
    work_days,
    requested,
    leeway: 30,
    pencilled: requested,
  }
}

// W1 digs 400 m. From 1 June, it closes the street through 14 June.
pub fn water_main(start: (Int, Int) = (6, 1)) -> Job {
  request(1, :water, (0, 400), 150, 10, start)
}

// Ten days of repaving, with 36 months of no digging.
pub fn repaving(year: Int, month: Int, day: Int, stretch: (Int, Int) = (0, 600)) -> Paving {
  Paving {
    id: 2,
    stretch: Span { from: stretch.0, to: stretch.1 },
    start: days.day_of(year, month, day),
    work_days: 10,
    no_dig_months: 36,
  }
}

// Opens a plan with one street, which is 600 m long, at $100 a metre.
pub fn open_high_street(jobs: [Job], pavings: [Paving] = []) -> BrowserTab {
  street = Street { id: 1, name: "High Street", length: 600, rate: 10_000, jobs, pavings }
  register = Register.holding([street], jobs.size + 1, 10) else panic("the street is sound")
  tab = open_blank_tab()
  tab.store(:local, "register", json.encode(register))
  tab.visit("/")
  tab
}

pub fn click_all(tab: BrowserTab, controls: [Text]) {
  for control in controls { tab.click(control) }
}

pub fn add_job(tab: BrowserTab, job: Job) {
  tab.click("Add job")
  tab.type("Work", job.title)
  tab.type("Applicant", job.applicant)
  tab.type("Utility", job.utility.label)
  tab.type("From (m)", "{job.stretch.from}")
  tab.type("To (m)", "{job.stretch.to}")
  tab.type("Depth (cm)", "{job.depth}")
  tab.type("Requested start", "{days.date_of(job.requested)}")
  tab.type("Days of work", "{job.work_days}")
  tab.click("Save")
}

// W1 and G2 shared a trench in February.
pub fn open_after_february() -> BrowserTab {
  open_high_street([
    request(1, :water, (0, 100), 150, 10, (2, 8)),
    request(2, :gas, (50, 150), 100, 5, (2, 15)),
  ])
}

// Their permit is issued, and then the deeper S3 asks for 2 March.
pub fn open_with_february_settled() -> BrowserTab {
  tab = open_after_february()
  tab.click("Issue its permit")
  add_job(tab, request(3, :sewer, (0, 100), 250, 3, (3, 2)))
  tab
}

// The days that a job's opening is closed, and then each of its crews' code, turn and charge.
pub fn opening_of(tab: BrowserTab, code: Str) -> List<Text> {
  tab.click(code)
  crews = tab.texts(css(".crews span")).chunks(3).map(crew => crew.join(" | "))
  tab.texts(css("aside .closed")) + crews
}

pub const february: List<Text> = [
  "Closed 8 Feb – 26 Feb 2027, 19 days",
  "W1 | 8 Feb – 17 Feb 2027 | $7,500.00",
  "G2 | 18 Feb – 22 Feb 2027 | $7,500.00",
]

pub fn move_to(tab: BrowserTab, code: Str, date: Str) {
  tab.click(code)
  tab.type("New start", date)
  tab.click("Move there")
}

pub fn record_exemption(tab: BrowserTab, code: Str) {
  click_all(tab, [code, "Record an exemption"])
  tab.type("Reason", "Gas leak")
  tab.type("Approved by", "R. Osei")
  tab.click("Record")
}

// Openings, closure days, resurfacing and flagged digs.
pub fn scores(tab: BrowserTab) -> List<Text> { tab.texts(css(".score b")) }

pub fn problems(tab: BrowserTab) -> List<Text> { tab.texts(css("dialog form > [role=alert]")) }

pub fn rows(tab: BrowserTab, section: Str, columns: Int) -> List<Text> {
  cells = tab.texts(css(`section[aria-label="` + section + `"] tbody :is(td, th)`))
  cells.chunks(columns).map(row => row.join(" | "))
}

pub fn track(street: Str) -> Text { css(`.lane[aria-label="` + street + `"] .track`) }

// Presses on a block, and takes it some days along its track without letting go.
pub fn pull(tab: BrowserTab, target: Str, street: Str, count: Int) {
  (lane, block) = (tab.bounding_box(track(street)), tab.bounding_box(target))
  (x, y) = (block.width / 2.0, block.height / 2.0)
  tab.point_at(target, x, y)
  tab.pointer_down()
  tab.point_at(track(street), block.x + x - lane.x + F64(count) * lane.width / 365.0, 50.0)
}

pub fn drag(tab: BrowserTab, target: Str, street: Str, count: Int) {
  pull(tab, target, street, count)
  tab.pointer_up()
}

fn nearest(pixels: F64, whole: F64, units: Int) -> Int {
  (pixels / whole * F64(units)).round().to_int() else panic("the track has no size")
}

// Measures a block on the screen, and says which days of 2027 and which metres it covers.
pub fn measure(tab: BrowserTab, target: Str, street: Str, length: Int) -> Text {
  (lane, block) = (tab.bounding_box(track(street)), tab.bounding_box(target))
  first = days.day_of(2027, 1, 1) + nearest(block.x - lane.x, lane.width, 365)
  from = nearest(block.y - lane.y, lane.height, length)
  to = nearest(block.y + block.height - lane.y, lane.height, length)
  "{days.date_of(first)} for {nearest(block.width, lane.width, 365)} days, {from} to {to} m"
}

// A long sewer from 3 May, and a gas repair on the same road that can't move from its date.
pub fn sewer_and_leak(start: (Int, Int)) -> List<Job> {
  leak = Job { ..request(2, :gas, (100, 106), 100, 2, start), leeway: 0 }
  [request(1, :sewer, (0, 400), 260, 45, (5, 3)), leak]
}

// The codes in one of the lists beside the calendar.
pub fn listed(tab: BrowserTab, kind: Warning) -> List<Text> {
  tab.press("escape")
  tab.texts(css("[data-warning={kind.name}] .job-code"))
}

// The codes in all of those lists.
pub fn all_listed(tab: BrowserTab) -> List<Text> {
  tab.press("escape")
  tab.texts(css(".concern .job-code"))
}

pub fn saved_plan(tab: BrowserTab) -> Register {
  register.read(tab.stored(:local, "register") else "") else panic("a plan is saved")
}

// Another tab saves a change, and this one isn't told, as if it were frozen in the background. It
// returns what's then stored. Nothing is stored before the first change to the example town.
pub fn change_unheard(tab: BrowserTab, change: fn(edit Register) fails Refusal) -> Text {
  var held = if tab.stored(:local, "register") is none {
    example.town(2027)
  } else {
    saved_plan(tab)
  }

  change(edit held)
  tab.store(:local, "register", json.encode(held), is_heard: false)
  json.encode(held)
}

// W1 runs the length of the street, and twelve short gas jobs cross it, one every 45 m.
pub fn main_and_twelve_services() -> List<Job> {
  services =
    List.filled_by(12, i => request(i + 2, :gas, (20 + 45 * i, 28 + 45 * i), 100, 3, (5, 10)))
  [request(1, :water, (0, 600), 150, 30, (5, 3))] + services
}
