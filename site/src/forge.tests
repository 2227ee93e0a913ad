import test_tabs { css, open_tab }

with test_tabs

test "a forged emblem is still there after a reload" {
  tab = open_tab("/")
  for button in ["Forge your own", css("#forged-A1")] { tab.click(button) }
  link = tab.value("Link to your gate")
  tab.reload()
  tab.click("Forge your own")
  expect tab.value("Link to your gate") == link
}

test "Start afresh can be undone" {
  tab = open_tab("/")
  for button in ["Forge your own", css("#forged-A1")] { tab.click(button) }
  link = tab.value("Link to your gate")
  tab.click("Start afresh")
  tab.click(css(".forge button", text: "Undo"))
  expect tab.value("Link to your gate") == link
}
