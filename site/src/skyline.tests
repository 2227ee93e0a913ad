import test_tabs { css, open_tab }
import ./player { color_in, drag, gate_face, gate_title, punch, punched }

with test_tabs

test "each gate keeps its own plate and shutter, and Undo doesn't cross between them" {
  tab = open_tab("/?gate=4")
  drag(tab, gate_face(), ["A1", "C7"])
  tab.click("Expose")
  tab.click("B2")
  tab.click("Gate 5, 0 stars")
  expect gate_title(tab) == "The Queen’s Gate"
  expect punched(tab) == [] and tab.is_disabled("Undo") and tab.is_enabled("Expose")
  expect tab.value("Right blade") == "7"
  tab.back()
  expect punched(tab) == ["B2"] and tab.is_visible("Uncovered: A1–C7")
}

test "opening a gate lights its tower, and no other" {
  tab = open_tab("/")
  tab.click("Expose")
  tab.click("Take a hint")
  punch(tab, "D5 F3")
  tab.click("Try it in the gate")
  expect tab.attribute(css(".citadel a.open"), "aria-label") == "Gate 1, 2 stars"
  expect color_in(tab, css(".citadel canvas"), 0.5 / 9.0, 0.85).r > 200
  expect color_in(tab, css(".citadel canvas"), 1.5 / 9.0, 0.85).r < 50
}
