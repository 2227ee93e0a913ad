import test_tabs { css, open_tab, role }
import ./beam { Beam }
import ./player { Tally, chart_cell, click_each, gate_title, punched, tally }

with test_tabs

test "the specimens are spaced as their captions say" {
  tab = open_tab("/")
  tab.click("How to play")
  for holes in ["C4, E4", "B4, G4", "C3, E6"] {
    expect tab.is_visible(role(:img, "Its holes: {holes}"))
  }
}

test "the guide gives each color's real reach" {
  tab = open_tab("/")
  tab.click("How to play")
  words = tab.texts(css(".chart-guide"))[0].replace(" reaches", "")
  for color in Beam.all {
    (least, greatest) = beam.band_of(color)
    expect words.contains("{color.label} {least} to {greatest}")
  }
}

test "the guide says how to aim a hint" {
  tab = open_tab("/")
  tab.click("How to play")
  expect tab.has_text(css(".chart-guide"), "To aim a hint")
}

test "starting over asks first, and then forgets everything" {
  tab = open_tab("/")
  click_each(tab, ["Expose", "A1", "How to play", "Start over…"])
  tab.press("escape")
  expect tally(tab) == Tally { exposures: 1, hints: 0, par: 1 }
  tab.click("Start over…")
  tab.click("Forget it all")
  expect tally(tab) == Tally { exposures: 0, hints: 0, par: 1 } and tab.count(role(:dialog)) == 0
  expect punched(tab) == ["C3", "D5"] and tab.is_disabled("Undo")
}

test "starting over forgets the other gates too, in every tab, and goes back to the first" {
  (tab, other) = (open_tab("/?gate=3"), open_tab("/?gate=2c15e81951e98155"))
  click_each(other, ["Expose", "A1"])
  click_each(tab, ["Expose", "How to play", "Start over…", "Forget it all"])
  expect gate_title(tab) == "The Outer Gate"
  tab.back()
  expect gate_title(tab) == "The Archers’ Gate"
  expect tally(tab) == Tally { exposures: 0, hints: 0, par: 1 }
  expect tally(other) == Tally { exposures: 0, hints: 0, par: 1 }
  expect punched(other) == [] and other.is_disabled("Undo")
}

test "starting over at the first gate opens the shutter" {
  tab = open_tab("/")
  tab.type("Top blade", "6")
  click_each(tab, ["Expose", "How to play", "Start over…", "Forget it all"])
  expect tab.is_visible("Drag over the ice to close the shutter.")
}

test "whatever was done, and wherever, starting over shows just what a first visit does" {
  set_time_limit(2m)
  first_visit = open_tab("/?gate=1", browser: "newcomer").screen()
  tab = open_tab("/?gate={each(1, 3)}")
  buttons = each(
    "Take a hint, A1, Expose, Try it in the gate",
    "A1, Try it in the gate, Clear the plate",
    "A1, A1",
  )
  tab.type("Left blade", "3")
  tab.click(chart_cell(1, 1))
  click_each(tab, buttons.split_text(", ").list())
  if tab.is_enabled("Try it in the gate") { tab.click("Try it in the gate") }
  click_each(tab, ["How to play", "Start over…", "Forget it all"])
  expect tab.screen() == first_visit
}
