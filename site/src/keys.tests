import test_tabs { css, open_tab }
import ./player { press_each, punched }

with test_tabs

test "each shortcut does what the guide says" {
  tab = open_tab("/")
  press_each(tab, ["w", "a", "a", "a"])
  expect punched(tab) == ["A2", "B4"]
  press_each(tab, ["s", "d", "r"])
  expect punched(tab) == ["E3", "F5"]
  tab.press("ctrl+z")
  expect punched(tab) == ["B3", "C5"]

  tab.type("Top blade", "3")
  press_each(tab, ["c", "l", "l", "o", "c", "l"])
  expect tab.texts(css(".print strong, .print strong + span"))
    == ["1. Sapphire", "A3–G7", "2. Ruby", "No shutter"]
}

test "a key that's pressed in a dialog spends no exposure" {
  tab = open_tab("/")
  tab.click("Forge your own")
  tab.press("l")
  tab.press("escape")
  expect tab.is_enabled("Expose")
}
