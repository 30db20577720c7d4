// What the page says of waivers, in a job's panel, its letter and the comparison.
import test_tabs { BrowserTab, css }
import ../clerk {
  click_all, listed, open_high_street, opening_of, repaving, request, rows, scores, water_main,
}
import ../rules/days
import ../rules/works { Job, Paving }

with test_tabs

fn waiver(code: Str, metres: Int) -> Text {
  "{code} has {metres} m of resurfacing waived, since the pavers are due there within 60 days of the street's reopening."
}

fn waivers_in_panel(tab: BrowserTab, code: Str) -> List<Text> {
  tab.click(code)
  tab.texts(css("aside .waiver"))
}

// What a letter about one job says of its waiver and its cost.
fn costs_in_letter(tab: BrowserTab, applicant: Str) -> List<Text> {
  click_all(tab, ["Letters", applicant])
  notes = tab.texts(css(".paper dd"))
  tab.click("Calendar")
  notes.filter(it => it.contains("waive") or it.starts_with("$"))
}

test "a main that's finished just before the pavers come pays nothing, as it would alone" {
  (month, day) = each((7, 1), (6, 15), (8, 14))
  tab = open_high_street([water_main()], pavings: [repaving(2027, month, day)])
  expect opening_of(tab, "W1")
    == ["Closed 1 Jun – 14 Jun 2027, 14 days", "W1 | 1 Jun – 10 Jun 2027 | $0.00"]
  expect waivers_in_panel(tab, "W1") == [waiver("W1", 400)]
  expect scores(tab) == ["1", "14", "$0.00", "0"]
  expect costs_in_letter(tab, "Water Co") == [waiver("W1", 400), "$0.00."]
  tab.click("Comparison")
  expect rows(tab, "By street", 6) == ["High Street | 14 | 14 | $0.00 | $0.00 | $0.00"]
}

test "repaving that starts a day too late or too soon waives nothing" {
  (start, flagged) = each(((8, 15), "0"), ((6, 14), "1"))
  tab = open_high_street([water_main()], pavings: [repaving(2027, start.0, start.1)])
  expect waivers_in_panel(tab, "W1") == [] and scores(tab) == ["1", "14", "$40,000.00", flagged]
  expect costs_in_letter(tab, "Water Co") == ["$40,000.00."]
}

test "a metre under two projects is waived once" {
  pavings = [
    repaving(2027, 7, 1, stretch: (100, 250)),
    Paving { ..repaving(2027, 8, 1, stretch: (200, 300)), id: 3 },
  ]
  tab = open_high_street([water_main()], pavings: pavings)
  expect waivers_in_panel(tab, "W1") == [waiver("W1", 200)] and scores(tab)[2] == "$20,000.00"
}

test "jobs share just the metres that aren't waived" {
  jobs = [
    request(1, :water, (0, 100), 150, 10, (6, 1)),
    request(2, :gas, (50, 150), 100, 5, (6, 11)),
  ]
  tab = open_high_street(jobs, pavings: [repaving(2027, 7, 1, stretch: (80, 120))])
  expect waivers_in_panel(tab, "W1") == [waiver("W1", 20)]
  expect waivers_in_panel(tab, "G2") == [waiver("G2", 40)]
  expect tab.texts(css(".total .number")) == ["$11,000.00", "$3,000.00"]
  tab.click("How it's divided")
  expect tab.texts(css(".pieces :is(b, span)")) == [
    "0–50 m", "W1 pays $5,000.00",
    "50–100 m", "20 m waived", "W1 pays $1,500.00", "G2 pays $1,500.00",
    "100–150 m", "20 m waived", "G2 pays $3,000.00",
  ]
  expect costs_in_letter(tab, "Water Co")
    == [waiver("W1", 20), "$6,500.00, instead of $8,000.00 alone."]
  expect costs_in_letter(tab, "Gas Co")
    == [waiver("G2", 40), "$4,500.00, instead of $6,000.00 alone."]
}

test "a piece that's partly waived is divided as one" {
  jobs = [
    request(1, :cable, (0, 3), 50, 2, (6, 1)),
    request(2, :gas, (0, 3), 100, 2, (6, 1)),
    request(3, :water, (0, 3), 150, 2, (6, 1)),
  ]
  tab = open_high_street(jobs, pavings: [repaving(2027, 7, 1, stretch: (1, 2))])
  tab.press_in("W3", "enter")
  expect tab.texts(css(".crews :is(.job-code, .number)"))
    == ["W3", "$66.67", "G2", "$66.67", "C1", "$66.66"]
}

test "a job that's merged away from its waiver makes a loss, until it's marked to dig alone" {
  jobs = [
    request(1, :water, (0, 100), 150, 10, (5, 3)),
    request(2, :gas, (0, 100), 100, 5, (5, 22)),
  ]
  tab = open_high_street(jobs, pavings: [repaving(2027, 7, 26)])
  expect opening_of(tab, "G2") == [
    "Closed 3 May – 21 May 2027, 19 days",
    "W1 | 3 May – 12 May 2027 | $5,000.00",
    "G2 | 13 May – 17 May 2027 | $5,000.00",
  ]
  expect waivers_in_panel(tab, "G2") == []
  expect tab.texts(css(".total .number")) == ["$10,000.00", "$10,000.00"]
  expect costs_in_letter(tab, "Gas Co") == ["$5,000.00, instead of $0.00 alone."]
  tab.click("Comparison")
  expect rows(tab, "By applicant", 6) == [
    "Gas Co | 1 | 1 | $0.00 | $5,000.00 | Loss: −$5,000.00",
    "Water Co | 1 | 0 | $10,000.00 | $5,000.00 | $5,000.00",
  ]

  click_all(tab, ["Calendar", "G2", "Dig alone"])
  expect opening_of(tab, "G2")[1..] == ["G2 | 22 May – 26 May 2027 | $0.00"]
  expect opening_of(tab, "W1")[1..] == ["W1 | 3 May – 12 May 2027 | $10,000.00"]
}

test "a street whose job is moved away from its waiver makes a loss" {
  moved = Job { ..water_main(), pencilled: days.day_of(2027, 5, 31) }
  tab = open_high_street([moved], pavings: [repaving(2027, 8, 14)])
  tab.click("Comparison")
  expect rows(tab, "By street", 6)
    == ["High Street | 14 | 14 | $0.00 | $40,000.00 | Loss: −$40,000.00"]
}

test "a suggestion counts the waiver that it gains" {
  tab = open_high_street([request(1, :water, (0, 100), 150, 10, (7, 10))], pavings: [
    repaving(2027, 7, 1),
  ])
  expect listed(tab, :flag) == ["W1"] and scores(tab)[2] == "$10,000.00"
  expect tab.texts(css(".suggestions :is(.move, .gains span)"))
    == ["Start 23 days earlier, on 17 Jun.", "Clears 1 flag", "Saves $10,000.00", "Marks no job"]
  tab.click("Move W1")
  expect costs_in_letter(tab, "Water Co")
    == [waiver("W1", 100), "$0.00, instead of $10,000.00 alone."]
}

// A day's move of the repaving would gain the waiver, or lose it.
test "an issued opening neither gains nor loses a waiver until its permit is withdrawn" {
  (day, arrow, issued, withdrawn) =
    each((14, "right", "$0.00", "$40,000.00"), (15, "left", "$40,000.00", "$0.00"))
  tab = open_high_street([water_main()], pavings: [repaving(2027, 8, day)])
  click_all(tab, ["W1", "Issue the permit"])
  tab.press_in("Repaving of High Street, 0–600 m", arrow)
  tab.reload()
  expect waivers_in_panel(tab, "W1")
    == if day == 14 { [waiver("W1", 400).replace("are due", "were due")] } else { [] }
  tab.click("Comparison")
  expect rows(tab, "By street", 6) == ["High Street | 14 | 14 | {issued} | {issued} | $0.00"]
  click_all(tab, ["Calendar", "W1", "Withdraw the permit"])
  expect scores(tab)[2] == withdrawn
}
