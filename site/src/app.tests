import test_tabs { css, open_tab }
import ./clerk { scores }

with test_tabs

// Alone, the 14 jobs need 193 days of work and 56 of resurfacing, and two of them have a day in
// common. Sharing saves 200 m on Mill Road at $187.40, and 620 m on Orchard Avenue at $164.15.
test "the totals compare the plan with every job digging alone" {
  tab = open_tab("/")
  expect scores(tab) == ["11", "237", "$560,428.50", "3"]
  expect tab.texts(css(".score .change")) == ["−3", "−11", "−$139,253.00"]
  expect tab.texts(css(".score .before")).map(it => it.replace(" if each dug alone", ""))
    == ["14", "248", "$699,681.50", "3"]
}
