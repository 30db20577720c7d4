import test_tabs { css, open_tab }
import ../clerk { main_and_twelve_services, open_high_street, open_office }

with test_tabs

// At $164.15 a metre, 160 m cost $26,264 and 80 m cost $13,132. The 180 m that all three jobs share
// cost $29,547, and so do the next 180 m, which two share.
test "a shared opening shows its order, and each job's part of the cost" {
  tab = open_tab("/")
  tab.click("W10")
  expect tab.texts(css(".crews .job-code")) == ["S9", "W10", "C11"]
  expect tab.texts(css(".crews .turn"))
    == ["3 May – 26 May 2027", "27 May – 11 Jun 2027", "12 Jun – 22 Jun 2027"]
  expect tab.texts(css(".crews .number")) == ["$42,679.00", "$31,188.50", "$34,471.50"]
  expect tab.texts(css(".total .number")) == ["$108,339.00", "$101,773.00"]
  expect tab.is_visible("Closed 3 May – 26 Jun 2027, 55 days")

  tab.click("How it's divided")
  expect tab.texts(css(".pieces b"))
    == ["100–260 m", "260–340 m", "340–520 m", "520–700 m", "700–760 m"]
  expect tab.texts(css(".pieces span")) == [
    "S9 pays $26,264.00",
    "S9 pays $6,566.00", "W10 pays $6,566.00",
    "S9 pays $9,849.00", "W10 pays $9,849.00", "C11 pays $9,849.00",
    "W10 pays $14,773.50", "C11 pays $14,773.50",
    "C11 pays $9,849.00",
  ]
}

// The opening runs from 60 to 460 m, over 292 units of the drawing from 14 on.
test "the drawing marks only the overlap as shared, and has the deeper pipe lower" {
  tab = open_office()
  tab.click("G2")
  expect tab.texts(css("svg .length")) == ["120 m", "200 m shared", "80 m"]

  drawing = tab.bounding_box(css("aside svg[role=img]"))
  shared = tab.bounding_box(css(".patch.shared"))
  expect ((shared.x - drawing.x) * 320.0 / drawing.width - 101.6).abs() < 1.0
  expect (shared.width * 320.0 / drawing.width - 146.0).abs() < 1.0
  expect tab.bounding_box(css(".pipe[data-utility=water]")).y
    > tab.bounding_box(css(".pipe[data-utility=gas]")).y
}

test "the drawing has jobs of equal depth on one level, each with its code" {
  tab = open_high_street(main_and_twelve_services())
  tab.click("W1")
  expect tab.attribute(css(".pipe[data-utility=water]"), "y") == "95"
  expect tab.count(css(`.pipe[data-utility=gas][y="71"]`)) == 12
  expect tab.texts(css("svg .label"))
    == List.filled_by(12, i => "G{i + 2}") + ["All at 1.00 m", "W1 at 1.50 m"]
}
