import test_tabs { css, open_tab }
import ../clerk { click_all, open_with_february_settled }

with test_tabs

const to_northgate = """
  Alderbrook Permit Office
  1 Mar 2027

  Dear Northgate Gas,

  We have checked your 3 requests against the other works on our streets, and we propose new dates for 1 job.

  G2: Renew gas main, Mill Road, 180–460 m
    Requested: 12 Apr – 25 Apr 2027.
    Proposed: 5 Apr – 18 Apr 2027, 7 days earlier.
    Shared trench: 200 m, at 180–380 m, with W1 (Alderbrook Water), which goes in before you.
    Resurfacing: $33,732.00, instead of $52,472.00 alone.

  G5: Replace corroded valve, Harbour Street, 70–190 m
    Dates: 5 Jul – 14 Jul 2027, as you requested.
    Exemption: Approved by R. Osei, City Engineer, for the repaving of 19 Apr 2027: The valve failed its safety inspection and can't wait.
    Resurfacing: $25,530.00.

  G12: Connect the new school, Orchard Avenue, 0–300 m
    Dates: 4 Oct – 15 Oct 2027, as you requested.
    Resurfacing: $49,245.00.

  Your resurfacing comes to $108,507.00 in all. Please reply to confirm these dates, or to offer others.

  Yours faithfully,
  Alderbrook Permit Office

  """

test "the letter that's shown is the one that's copied and downloaded" {
  tab = open_tab("/")
  tab.click("Letters")
  tab.click("Northgate Gas")
  for shown in tab.texts(css(".paper :is(p:not(:last-child), dd)")) {
    expect to_northgate.contains(shown)
  }

  expect tab.count(css(".paper dd")) == 9
  tab.click("Copy")
  tab.click("Download")
  expect tab.copied() == to_northgate
  expect tab.downloads().map(file => file.text()) == [to_northgate]
}

test "a letter warns of flagged digs until the plan clears them" {
  tab = open_tab("/")
  tab.click("Letters")
  tab.click("Valley Power")
  expect tab.texts(css(".paper dd.danger")) == [
    "This dig cuts 220 m of new surface, which can't be dug until 18 Jul 2027. It needs other dates or an exemption.",
    "This dig cuts 170 m of new surface, which can't be dug until 18 Sep 2030. It needs other dates or an exemption.",
  ]

  tab.click("Calendar")
  tab.click("Coordinate them all")
  tab.click("Letters")
  expect tab.count(css(".paper dd.danger")) == 0
  expect tab.is_visible("1 Sep – 12 Sep 2027, 86 days later.")
}

test "the list of applicants shows who has changes, and who has a warning" {
  tab = open_tab("/")
  tab.click("Letters")
  expect tab.texts(css(".applicants small")).map(it => it.first_bytes(1))
    == ["1", "1", "0", "1", "0"]
  expect tab.texts(css(".applicants button:has(.badge) b")) == ["Brightline Fibre", "Valley Power"]
}

test "a printout has the chosen letter, and nothing else" {
  tab = open_tab("/")
  tab.click("Letters")
  tab.click("Northgate Gas")
  others = css(".masthead, [role=tablist], .applicants, .actions")
  expect tab.is_visible(others)
  tab.set_printing(true)
  expect tab.is_visible("Dear Northgate Gas,") and tab.texts(css(".paper dd")).size == 9
  expect not tab.is_visible(others)
}

test "an applicant whose jobs are all issued gets no letter" {
  tab = open_with_february_settled()
  tab.click("Letters")
  expect tab.texts(css(".applicants b")) == ["Sewer Co"]
}

test "a letter leaves out an issued job and its charge" {
  tab = open_tab("/")
  click_all(tab, ["G2", "Issue the permit", "Letters", "Northgate Gas"])
  expect tab.texts(css(".paper .job-code")) == ["G5", "G12"]
  expect tab.is_visible("Your resurfacing comes to $74,775.00 in all.")
}
