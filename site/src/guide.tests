import test_tabs { css, open_tab, role }
import ./player { punched }

with test_tabs

test "the specimens are spaced as their captions say" {
  tab = open_tab("/")
  tab.click("How to play")
  for holes in ["C4, E4", "B4, G4", "C3, E6"] {
    expect tab.is_visible(role(:img, "Its holes: {holes}"))
  }
}

test "starting over asks first, and then forgets everything" {
  tab = open_tab("/")
  for button in ["Expose", "A1", "How to play", "Start over…"] { tab.click(button) }
  tab.press("escape")
  expect tab.texts(css(".brief dd")) == ["1", "0", "1"]
  tab.click("Start over…")
  tab.click("Forget it all")
  expect tab.texts(css(".brief dd")) == ["0", "0", "1"] and tab.count(role(:dialog)) == 0
  expect punched(tab) == ["C3", "D5"] and tab.is_disabled("Undo")
}

test "starting over forgets the other gates too, in every tab, and goes back to the first" {
  (tab, other) = (open_tab("/?gate=3"), open_tab("/?gate=2c15e81951e98155"))
  for button in ["Expose", "A1"] { other.click(button) }
  for button in ["Expose", "How to play", "Start over…", "Forget it all"] { tab.click(button) }
  expect tab.texts(css(".brief h2")) == ["The Outer Gate"]
  tab.back()
  expect tab.texts(css(".brief h2, .brief dd")) == ["The Archers’ Gate", "0", "0", "1"]
  expect other.texts(css(".brief dd")) == ["0", "0", "1"]
  expect punched(other) == [] and other.is_disabled("Undo")
}

test "starting over at the first gate opens the shutter" {
  tab = open_tab("/")
  tab.type("Top blade", "6")
  for button in ["Expose", "How to play", "Start over…", "Forget it all"] { tab.click(button) }
  expect tab.is_visible("Drag over the ice to close the shutter.")
}
