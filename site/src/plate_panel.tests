import test_tabs { css, open_tab, role }
import ./player { Tally, click_each, drag, gate_face, punch, punched, tally }

with test_tabs

test "the tools shift, turn and clear the plate, and Undo takes each step back" {
  tab = open_tab("/")
  expect tab.is_disabled("Undo")
  click_each(tab, ["Shift left", "Shift left", "Shift up"])
  expect punched(tab) == ["A2", "B4"] and tab.is_disabled("Shift left")
  tab.click("Half turn")
  expect punched(tab) == ["F4", "G6"]
  click_each(tab, ["Shift down", "Clear the plate"])
  expect punched(tab) == [] and tab.is_disabled("Try it in the gate")
  tab.click("Undo")
  expect punched(tab) == ["F5", "G7"]
  tab.click("Undo")
  expect punched(tab) == ["F4", "G6"]
}

test "a shift stops at the plate's edge, and costs nothing" {
  tab = open_tab("/")
  click_each(tab, ["Shift right", "Shift right", "Shift right"])
  expect punched(tab) == ["F3", "G5"] and tab.is_disabled("Shift right")
  expect tally(tab) == Tally { exposures: 0, hints: 0, par: 1 }
}

test "a wrong plate is refused with a reason, which goes when the plate changes" {
  tab = open_tab("/")
  tab.click("Try it in the gate")
  expect tab.has_text(css(".refusal"), "no picture shows why yet")
  tab.click("Expose")
  tab.click("Ruby")
  tab.click("Try it in the gate")
  expect tab.is_visible("It stays shut. Your light differs in exposure 1.")
  expect tab.attribute("Jade", "aria-pressed") == "true"
  tab.click("A1")
  expect not tab.has_text(css(".plate-panel"), "shut")
}

test "a refusal goes when a new picture is taken, or at another gate" {
  tab = open_tab("/?gate=2")
  punch(tab, "C3 D5")
  tab.click("Try it in the gate")
  expect tab.has_text(css(".plate-panel"), "no picture shows why yet")

  // The first gate starts with this same plate.
  tab.click(each("Expose", "Gate 1, 0 stars"))
  expect not tab.has_text(css(".plate-panel"), "no picture shows why yet")
}

test "a plate with too few holes is told so, and not to take an exposure" {
  tab = open_tab("/?gate=3")
  tab.click("A1")
  tab.click("Try it in the gate")
  expect tab.is_visible("It stays shut. The emblem has 3 holes, and your plate has 1.")
}

test "a shifted answer opens the gate if the shutter hasn't been used" {
  tab = open_tab("/")
  tab.click("Expose")
  punch(tab, "D5 F3")
  tab.click("Try it in the gate")
  expect tab.is_visible(role(:dialog, "The gate opens"))
}

test "the same answer is refused after a shutter test, until it's moved into place" {
  tab = open_tab("/")
  tab.click("Expose")
  drag(tab, gate_face(), ["A4", "G7"])
  tab.click("Expose")
  punch(tab, "D5 F3")
  tab.click("Try it in the gate")
  expect tab.has_text(css(".refusal"), "the shutter in exposure 2 shows that it’s shifted")
  tab.click("Shift down")
  tab.click("Try it in the gate")
  expect tab.is_visible(role(:dialog, "The gate opens"))
}

test "the button glows only while the plate agrees with every picture, and there is one" {
  tab = open_tab("/")
  punch(tab, "D5 F3")
  expect tab.count(css(".try.ready")) == 0
  tab.click("Expose")
  expect tab.count(css(".try.ready")) == 1
  drag(tab, gate_face(), ["A4", "G7"])
  tab.click("Expose")
  expect tab.count(css(".try.ready")) == 0
}

test "the button doesn't glow beside a refusal, though the plate agrees with every picture" {
  tab = open_tab("/")
  tab.type("Bottom blade", "1")
  tab.click("Expose")
  expect tab.count(css(".try.ready")) == 1
  tab.click("Try it in the gate")
  expect tab.has_text(css(".refusal"), "It stays shut") and tab.count(css(".try.ready")) == 0
}
