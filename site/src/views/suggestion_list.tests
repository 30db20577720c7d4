import test_tabs { BrowserTab, css, open_tab, wait }
import ../clerk {
  all_listed, click_all, listed, measure, move_to, open_after, open_high_street, open_office,
  opening_of, repaving, request, scores, sewer_and_leak, water_main,
}
import ../rules/helpers { marked, span }
import ../rules/works { Job }

with test_tabs

// C6 would have 200 m waived at $212.75, and P4 170 m at $187.40. P13 and C14 overlap for 160 m at
// $198.30, C3 and its partners for 340 m at $187.40, and W8 and S7 for 140 m at $212.75.
test "suggestions that clear flags come first, and then those that save most" {
  tab = open_office()
  expect tab.texts(css(".movers .job-code")) == ["C6", "P4", "P13", "C3", "W8"]
  expect tab.texts(css(".move")) == [
    "Start 44 days earlier, on 3 Apr.",
    "Start 56 days earlier, on 23 Aug.",
    "Start 86 days later, on 1 Sep, to share with C14.",
    "Start 56 days earlier, on 19 Apr, to share with W1 and G2.",
    "Start 38 days earlier, on 3 Sep, to share with S7.",
  ]
  expect tab.texts(css(".gains span")) == [
    "Clears 1 flag", "Saves $42,550.00", "Marks no job",
    "Clears 1 flag", "Saves $31,858.00", "Marks no job",
    "Clears 1 flag", "Saves $31,728.00", "Marks no job",
    "Saves $63,716.00", "Marks no job",
    "Saves $29,785.00", "Marks no job",
  ]
  expect measure(tab, css(".arrow:not(.earlier)"), "Station Lane", 320)
    == "2027-06-07 for 86 days, 40 to 260 m"
}

test "a suggestion does what it says, and a double click takes only the one" {
  tab = open_office()
  tab.double_click("Move P13")
  expect scores(tab) == ["10", "233", "$528,700.50", "2"]
  expect measure(tab, "P13", "Station Lane", 320) == "2027-09-01 for 12 days, 40 to 260 m"
}

test "a job's panel has the suggestions that it's part of" {
  tab = open_tab("/")
  tab.click("C14")
  expect tab.texts(css(".movers .job-code")) == ["P13"]
}

test "a page that's left open stops suggesting dates that have passed" {
  tab = open_after(24h * 33)
  expect tab.is_visible("Move C6")
  wait(24h)
  expect tab.texts(css(".movers .job-code")) == ["P4", "P13", "C3", "W8"]
}

fn cents(money: Str) -> Int {
  money.replace("$", "").replace(",", "").replace(".", "").to_int() else panic("it isn't money")
}

test "each suggestion's Move saves and clears just what it shows" {
  (code, saving, flagged, dates) = each(
    ("P13", 3_172_800, "2", "1 Sep – 12 Sep 2027, 86 days later"),
    ("C6", 4_255_000, "2", "3 Apr – 14 Apr 2027, 44 days earlier"),
    ("P4", 3_185_800, "2", "23 Aug – 1 Sep 2027, 56 days earlier"),
    ("C3", 6_371_600, "3", "19 Apr – 30 Apr 2027, 56 days earlier"),
    ("W8", 2_978_500, "3", "3 Sep – 13 Sep 2027, 38 days earlier"),
  )
  tab = open_tab("/")
  tab.click("Move {code}")
  expect cents(scores(tab)[2]) == 56_042_850 - saving and scores(tab)[3] == flagged
  tab.click(code)
  expect tab.texts(css(".dates")) == [dates]
}

fn first_suggestion(tab: BrowserTab) -> List<Text> {
  tab.texts(css(".suggestions li:first-child :is(.job-code, .move, .gains span)"))
}

test "a job is moved clear of one that digs alone" {
  [sewer, leak] = sewer_and_leak((5, 10)) else panic("there are two")
  tab = open_high_street([sewer, marked(leak)])
  expect first_suggestion(tab) == [
    "S1",
    "Start 13 days later, on 16 May. That helps G2.",
    "Mends 1 clash",
    "No extra cost",
    "Marks no job",
  ]
  tab.click("Move S1")
  expect all_listed(tab) == []
}

test "a whole opening is moved just far enough to mend a leeway" {
  gas = Job { ..request(2, :gas, (50, 150), 100, 5, (6, 3)), leeway: 10 }
  tab = open_high_street([request(1, :water, (0, 100), 150, 20, (6, 1)), gas])
  expect first_suggestion(tab) == [
    "W1",
    "G2",
    "Start 8 days earlier, on 24 May.",
    "Mends 1 leeway",
    "No extra cost",
    "Marks no job",
  ]
  tab.click("Move W1 and G2")
  expect opening_of(tab, "W1")[1..]
    == ["W1 | 24 May – 12 Jun 2027 | $7,500.00", "G2 | 13 Jun – 17 Jun 2027 | $7,500.00"]
}

test "the shorter job is marked to mend its leeway, in one step of Undo" {
  tab = open_high_street(sewer_and_leak((4, 26)))
  expect first_suggestion(tab) == [
    "G2",
    "Start 52 days earlier, on 26 Apr, and dig alone.",
    "Mends 1 leeway",
    "Costs $600.00 more",
    "Marks G2",
  ]
  tab.click(each("Mark G2", "Coordinate them all"))
  expect scores(tab) == ["2", "55", "$40,600.00", "0"]
  tab.click("G2")
  expect tab.is_visible("G2 digs alone.")
  tab.click("Undo")
  expect scores(tab) == ["1", "51", "$40,000.00", "0"] and tab.is_visible("Dig alone")
  expect tab.is_disabled("Undo")
}

test "the job that's marked needn't be the one in trouble, whose panel has the suggestion too" {
  tab = open_high_street(sewer_and_leak((5, 10)))
  if each(false, true) { tab.click("G2") }
  expect first_suggestion(tab) == [
    "S1",
    "Start 13 days later, on 16 May, and dig alone. That helps G2.",
    "Mends 1 leeway",
    "Costs $600.00 more",
    "Marks S1",
  ]
  tab.click("Mark S1")
  expect opening_of(tab, "G2")[1..] == ["G2 | 10 May – 11 May 2027 | $600.00"]
}

test "nothing is suggested if the only cure is beyond a leeway" {
  [sewer, leak] = sewer_and_leak((5, 10)) else panic("there are two")
  tab = open_high_street([
    Job { ..sewer, leeway: 12 },
    Job { ..leak, digs_alone: each(false, true) },
  ])
  expect all_listed(tab).has("G2") and first_suggestion(tab) == []
}

test "a mark can clear flags, and stays when its job is moved and flagged again" {
  jobs = [
    request(1, :water, (0, 100), 150, 10, (6, 4)),
    request(2, :gas, (20, 80), 100, 5, (5, 25)),
  ]
  tab = open_high_street(jobs.map(it => Job { ..it, leeway: 0 }), pavings: [repaving(2027, 6, 20)])
  expect listed(tab, :flag) == ["W1", "G2"]
  expect first_suggestion(tab) == [
    "G2",
    "Start 20 days earlier, on 25 May, and dig alone. That helps W1.",
    "Clears 2 flags",
    "Mends 1 leeway",
    "Saves $10,000.00",
    "Marks G2",
  ]
  tab.click("Mark G2")
  expect all_listed(tab) == []
  move_to(tab, "G2", "2027-07-05")
  expect tab.is_visible("G2 digs alone.") and listed(tab, :flag) == ["G2"]
}

test "either of two jobs that clash is offered the earlier of its least moves, unless it's issued" {
  tab = open_high_street([water_main(), marked(request(2, :gas, (0, 400), 100, 10, (6, 1)))])
  shown = css(".suggestions :is(.job-code, .move, .gains span)")
  gains: List<Text> = ["Mends 1 clash", "No extra cost", "Marks no job"]
  expect tab.texts(shown)
    == ["W1", "Start 14 days earlier, on 18 May. That helps G2."]
      + gains
      + ["G2", "Start 14 days earlier, on 18 May. That helps W1."]
      + gains

  tab.press_in("W1", "enter")
  click_all(tab, ["Issue the permit", "Close the panel"])
  expect tab.texts(shown) == ["G2", "Start 14 days earlier, on 18 May."] + gains
}
