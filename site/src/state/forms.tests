import test_tabs { css, open_tab }

with test_tabs

test "a form that was left open doesn't put back what another tab has changed" {
  (first, second) = (open_tab("/"), open_tab("/"))
  for tab in [first, second] {
    tab.click("G2")
    tab.click("Edit job")
  }

  second.type("Depth (cm)", "200")
  second.click("Save")
  first.type("Work", "Renew the gas main")
  first.click("Save")
  expect second.texts(css(".crews .job-code")) == ["G2", "W1"]
}
