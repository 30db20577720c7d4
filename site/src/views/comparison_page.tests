import test_tabs { css, role, wait }
import ../clerk { click_all, move_to, open_high_street, open_office, repaving, rows, water_main }

with test_tabs

test "streets are compared by closure days and cost" {
  tab = open_office()
  tab.click("Comparison")
  expect rows(tab, "By street", 6) == [
    "Mill Road | 73 | 69 | $223,006.00 | $185,526.00 | $37,480.00",
    "Harbour Street | 67 | 67 | $134,032.50 | $134,032.50 | $0.00",
    "Orchard Avenue | 78 | 71 | $259,357.00 | $157,584.00 | $101,773.00",
    "Station Lane | 30 | 30 | $83,286.00 | $83,286.00 | $0.00",
  ]
}

// W1 and G2 each save half of 200 m, which is $18,740. On Orchard Avenue, S9 saves $26,264, W10
// saves $41,037.50 and C11 saves $34,471.50.
test "applicants are compared by what they'd pay" {
  tab = open_office()
  tab.click("Comparison")
  expect rows(tab, "By applicant", 6) == [
    "Alderbrook Water | 3 | 1 | $164,106.50 | $104,329.00 | $59,777.50",
    "Brightline Fibre | 4 | 1 | $229,861.00 | $195,389.50 | $34,471.50",
    "City Sewers | 2 | 0 | $102,983.00 | $76,719.00 | $26,264.00",
    "Northgate Gas | 3 | 1 | $127,247.00 | $108,507.00 | $18,740.00",
    "Valley Power | 2 | 0 | $75,484.00 | $75,484.00 | $0.00",
  ]
}

test "closures are drawn as they were asked for, and as they're planned" {
  tab = open_office()
  tab.click("Comparison")
  expect tab.attribute(css(".street:nth-child(2) .baseline i:first-of-type"), "aria-label")
    == "15 Mar – 8 Apr 2027"

  // W1 and G2 close Mill Road for 39 days, from the 74th day of the year.
  strip = tab.bounding_box(css(".street:nth-child(2) .planned"))
  first = tab.bounding_box(css(".street:nth-child(2) .planned i:first-of-type"))
  expect ((first.x - strip.x) / strip.width * 365.0).round() == 73.0
  expect (first.width / strip.width * 365.0).round() == 39.0
}

test "the keyboard can find out the dates of a closure" {
  tab = open_office()
  tab.click("Comparison")
  tab.press_in("Next year", "tab")
  wait(1s)
  expect tab.texts(role(:tooltip)) == ["15 Mar – 8 Apr 2027"]
}

// Only its planned dates, and not those that it asked for, bring W1 within 60 days of the repaving.
test "an issued job's figures, planned and alone, go by its permit until that's withdrawn" {
  tab = open_high_street([water_main()], pavings: [repaving(2027, 8, 20, stretch: (0, 100))])
  click_all(tab, ["W1", "Dig alone"])
  move_to(tab, "W1", "2027-06-11")
  click_all(tab, ["Issue the permit", "Options for High Street", "Edit street"])
  tab.type("Resurfacing ($ a metre)", "150")
  click_all(tab, ["Save", "Office", "Office policy…"])
  tab.type("Resurfacing (days)", "10")
  click_all(tab, ["Save", "Repaving of High Street, 0–100 m", "Delete repaving", "Comparison"])
  expect rows(tab, "By street", 6)
    == ["High Street | 14 | 14 | $40,000.00 | $30,000.00 | $10,000.00"]

  click_all(tab, ["Calendar", "W1", "Withdraw the permit", "Comparison"])
  expect rows(tab, "By street", 6) == ["High Street | 20 | 20 | $60,000.00 | $60,000.00 | $0.00"]
}
