import test_tabs { BrowserTab, css, open_tab }
import ../clerk {
  click_all, main_and_twelve_services, measure, open_high_street, open_office, request,
  sewer_and_leak,
}
import ../rules/helpers { marked }
import ../rules/works { Job }

with test_tabs

test "each block is drawn over its own days and metres" {
  tab = open_office()
  expect measure(tab, "W1", "Mill Road", 600) == "2027-03-15 for 21 days, 60 to 380 m"

  // G2 asked for 12 April, but it follows W1 into the trench.
  expect measure(tab, "G2", "Mill Road", 600) == "2027-04-05 for 14 days, 180 to 460 m"
  expect measure(tab, css(".lane:nth-of-type(1) .frame"), "Mill Road", 600)
    == "2027-03-15 for 39 days, 60 to 460 m"
  expect measure(tab, "Repaving of Harbour Street, 0–260 m", "Harbour Street", 450)
    == "2027-04-19 for 12 days, 0 to 260 m"

  // Station Lane was repaved last July, and can be dug again on 18 July.
  expect measure(tab, css(".lane:nth-of-type(4) .no-dig"), "Station Lane", 320)
    == "2027-01-01 for 198 days, 0 to 320 m"
}

test "digs in a no-dig period are flagged, apart from the one that's exempt" {
  tab = open_tab("/")
  expect tab.texts(css(".inscription:has(.flag)")) == ["P4", "C6", "P13"]
  expect tab.count(css(".flagged:is(#job-4, #job-6, #job-13)")) == 3
    and tab.count(css(".flagged")) == 3
  expect tab.texts(css(".inscription:has(.exempt)")) == ["G5"]
}

test "no-dig periods run on into later years" {
  tab = open_tab("/")
  tab.click("Next year")
  expect tab.is_visible("14 jobs in other years") and tab.count(css(".job")) == 0
  expect tab.texts(css(".no-dig"))
    == ["No digging until 18 Sep 2030", "No digging until 1 May 2029"]
}

test "a trench is drawn open until it's resurfaced, and today is marked" {
  tab = open_office()
  mill_road = ".lane:nth-of-type(1)"
  expect measure(tab, css("{mill_road} .frame + .trench-fill"), "Mill Road", 600)
    == "2027-03-15 for 39 days, 60 to 380 m"
  expect measure(tab, css("{mill_road} :nth-child(1 of .resurfacing-fill)"), "Mill Road", 600)
    == "2027-04-19 for 4 days, 60 to 460 m"
  expect measure(tab, css("{mill_road} .today"), "Mill Road", 600).starts_with("2027-03-01")
}

// No label covers a job's block or another label.
fn are_clear(tab: BrowserTab, labels: [Text], codes: [Text]) -> Bool {
  (placed, blocks) = (labels.map(it => tab.bounding_box(it)), codes.map(it => tab.bounding_box(it)))
  placed.all(label => (placed + blocks).count(it => it.overlaps(label)) == 1)
}

test "in the year's view, each of twelve short jobs has its code beside it, and can be clicked" {
  set_time_limit(120s)
  tab = open_high_street(main_and_twelve_services())
  (width, height) = each((1920, 1080), (1100, 650), (390, 800))
  tab.resize(width, height)
  codes = List.filled_by(12, i => "G{i + 2}")
  expect tab.texts(css(".caption")) == codes
  tag = "Opening of W1, {codes[..11].join(", ")} and G13"
  expect are_clear(tab, codes.map(code => "Caption of {code}") + [tag], codes + ["W1"])
  for code in codes {
    (block, caption) = (tab.bounding_box(code), tab.bounding_box("Caption of {code}"))
    expect (caption.y - block.y).abs() < 2.0 and 0.0 < caption.x - block.x - block.width < 8.0
    tab.click(if width == 1920 { copy code } else { "Caption of {code}" })
    expect tab.attribute(css("aside article"), "aria-label") == "Job {code}"
    tab.press("escape")
  }
}

test "a short job's badges leave it in sight, even when it's on top of a long one" {
  [sewer, leak] = sewer_and_leak((5, 10)) else panic("there are two")
  tab = open_high_street([marked(Job { ..leak, id: 1 }), Job { ..sewer, id: 2 }])
  tab.resize(1400, 1000)
  expect tab.texts(css(".caption:has(.digs_alone):has(.clash)")) == ["G1"]
  expect tab.texts(css(".block:has(.clash) b")) == ["S2"]
  expect are_clear(tab, ["Caption of G1"], ["G1", "S2"])
  click_all(tab, ["S2", "G1"])
  expect tab.is_visible("G1 digs alone.")
}

test "jobs that hide each other both get captions, and a tag keeps off the job after its opening" {
  tab = open_high_street([
    request(1, :water, (0, 100), 150, 10, (6, 1)),
    marked(request(2, :gas, (0, 100), 100, 10, (6, 11))),
    request(3, :cable, (0, 100), 50, 10, (6, 11)),
    marked(request(4, :sewer, (0, 300), 250, 20, (6, 27))),
  ])
  tab.resize(1400, 1000)
  expect are_clear(
    tab,
    ["Caption of G2", "Caption of C3", "Opening of W1 and C3"],
    ["W1", "G2", "C3", "S4"],
  )
}

test "a short job can be dragged by its caption" {
  tab = open_high_street([request(1, :gas, (100, 106), 100, 2, (4, 26))])
  tab.resize(1400, 1000)
  clerk.drag(tab, "Caption of G1", "High Street", 20)
  expect tab.texts(css(".dates")) == ["16 May – 17 May 2027, 20 days later"]
}
