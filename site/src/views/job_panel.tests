import test_tabs { BrowserTab, css, open_tab }
import ../clerk {
  add_job, main_and_twelve_services, measure, open_high_street, open_office, opening_of, request,
  scores,
}

with test_tabs

// At $164.15 a metre, 160 m cost $26,264 and 80 m cost $13,132. The 180 m that all three jobs share
// cost $29,547, and so do the next 180 m, which two share.
test "a shared opening shows its order, and each job's part of the cost" {
  tab = open_tab("/")
  tab.click("W10")
  expect tab.texts(css(".crews .job-code")) == ["S9", "W10", "C11"]
  expect tab.texts(css(".crews .turn"))
    == ["3 May – 26 May 2027", "27 May – 11 Jun 2027", "12 Jun – 22 Jun 2027"]
  expect tab.texts(css(".crews .number")) == ["$42,679.00", "$31,188.50", "$34,471.50"]
  expect tab.texts(css(".total .number")) == ["$108,339.00", "$101,773.00"]
  expect tab.is_visible("Closed 3 May – 26 Jun 2027, 55 days")

  tab.click("How it's divided")
  expect tab.texts(css(".pieces b"))
    == ["100–260 m", "260–340 m", "340–520 m", "520–700 m", "700–760 m"]
  expect tab.texts(css(".pieces span")) == [
    "S9 pays $26,264.00",
    "S9 pays $6,566.00", "W10 pays $6,566.00",
    "S9 pays $9,849.00", "W10 pays $9,849.00", "C11 pays $9,849.00",
    "W10 pays $14,773.50", "C11 pays $14,773.50",
    "C11 pays $9,849.00",
  ]
}

// The opening runs from 60 to 460 m, over 292 units of the drawing from 14 on.
test "the drawing marks only the overlap as shared, and has the deeper pipe lower" {
  tab = open_office()
  tab.click("G2")
  expect tab.texts(css("svg .length")) == ["120 m", "200 m shared", "80 m"]

  drawing = tab.bounding_box(css("aside svg[role=img]"))
  shared = tab.bounding_box(css(".patch.shared"))
  expect ((shared.x - drawing.x) * 320.0 / drawing.width - 101.6).abs() < 1.0
  expect (shared.width * 320.0 / drawing.width - 146.0).abs() < 1.0
  expect tab.bounding_box(css(".pipe[data-utility=water]")).y
    > tab.bounding_box(css(".pipe[data-utility=gas]")).y
}

test "the drawing has jobs of equal depth on one level, each with its code" {
  tab = open_high_street(main_and_twelve_services())
  tab.click("W1")
  expect tab.attribute(css(".pipe[data-utility=water]"), "y") == "95"
  expect tab.count(css(`.pipe[data-utility=gas][y="71"]`)) == 12
  expect tab.texts(css("svg .label"))
    == List.filled_by(12, i => "G{i + 2}") + ["All at 1.00 m", "W1 at 1.50 m"]
}

test "the calendar shows what the selected job asked for, and its leeway" {
  tab = open_office()
  tab.click("G2")
  expect tab.texts(css(".dates")) == ["5 Apr – 18 Apr 2027, 7 days earlier"]
  expect measure(tab, css(".asked"), "Mill Road", 600) == "2027-04-12 for 14 days, 180 to 460 m"
  expect measure(tab, css(".leeway"), "Mill Road", 600) == "2027-02-26 for 104 days, 180 to 460 m"
  tab.press("escape")
  expect tab.count(css(".asked")) == 0 and tab.count(css(".dates")) == 0
}

test "a job can be moved to a typed date, and put back" {
  too_far = "That's further than Northgate Gas said it could move."
  tab = open_tab("/")
  tab.click("G12")
  tab.type("New start", "2028-02-01")
  tab.click("Move there")
  expect tab.texts(css(".dates")) == ["1 Feb – 12 Feb 2028, 120 days later"]
  expect tab.is_visible(too_far) and tab.is_visible("2028")
  tab.click("Put it back")
  expect tab.texts(css(".dates")) == ["4 Oct – 15 Oct 2027, as requested"]
  expect not tab.is_visible(too_far)
}

test "a job that an opening holds on to says why it isn't on the date that was typed" {
  tab = open_tab("/")
  tab.click("G2")
  tab.type("New start", "2027-04-08")
  tab.click("Move there")
  expect tab.texts(css(".dates")) == ["5 Apr – 18 Apr 2027, 7 days earlier"]
  expect tab.is_visible("It was put on 8 Apr, and takes its turn in the shared opening.")
}

// W1 is issued for 0–100 m, which it closes from 1 to 14 June.
fn add_c2_after_issuing_w1(from: Int, day_of_june: Int) -> BrowserTab {
  tab = open_high_street([request(1, :water, (0, 100), 150, 10, (6, 1))])
  tab.click("W1")
  tab.click("Issue the permit")
  add_job(tab, request(2, :cable, (from, 200), 50, 2, (6, day_of_june)))
  tab
}

test "a job that clashes with an issued one keeps its dates, and gets a warning but no flag" {
  tab = add_c2_after_issuing_w1(90, 14)
  warning =
    "This dig clashes with W1, which has a permit to be open at 0–100 m during 1 Jun – 14 Jun 2027."
  expect opening_of(tab, "C2")[1..] == ["C2 | 14 Jun – 15 Jun 2027 | $11,000.00"]
  expect tab.texts(css("aside .clash")) == [warning]
    and tab.texts(css(".inscription:has(.clash)")) == ["C2"]
  expect scores(tab)[3] == "0"
  expect tab.texts(css(".suggestions :is(.move, .gains span)"))
    == ["Start 1 day later, on 15 Jun.", "Mends 1 clash", "No extra cost", "Marks no job"]
  tab.click("Letters")
  expect tab.texts(css(".paper dd.danger")) == [warning]
}

test "a job that's just after an issued one, or just beside it, doesn't clash" {
  (from, day) = each((90, 15), (100, 14))
  tab = add_c2_after_issuing_w1(from, day)
  expect tab.count(css(".clash")) == 0 and scores(tab)[0] == "2"
  tab.click("Letters")
  expect tab.count(css(".paper dd.danger")) == 0
}
