import test_tabs { css, open_tab }
import ./player { punched }

with test_tabs

test "each shortcut does what the guide says" {
  tab = open_tab("/")
  for key in ["w", "a", "a", "a"] { tab.press(key) }
  expect punched(tab) == ["A2", "B4"]
  for key in ["s", "d", "r"] { tab.press(key) }
  expect punched(tab) == ["E3", "F5"]
  tab.press("ctrl+z")
  expect punched(tab) == ["B3", "C5"]

  tab.type("Top blade", "3")
  for key in ["c", "l", "l", "o", "c", "l"] { tab.press(key) }
  expect tab.texts(css(".print strong, .print strong + span"))
    == ["1. Sapphire", "A3–G7", "2. Ruby", "No shutter"]
}

test "a key that's pressed in a dialog spends no exposure" {
  tab = open_tab("/")
  tab.click("Forge your own")
  tab.press("l")
  tab.press("escape")
  expect tab.is_enabled("Expose")
}
