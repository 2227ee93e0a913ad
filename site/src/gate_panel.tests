import test_tabs { css, open_blank_tab, open_tab, wait }
import ./player { drag, emblem_wall, gate_face, middle_of }

with test_tabs

test "a drag over the ice frames the shutter, which covers both plates" {
  tab = open_tab("/")
  drag(tab, gate_face(), ["D6", "B2", "A4"])
  expect tab.is_visible("Uncovered: A4–D6")
  expect tab.value("Right blade") == "4" and tab.value("Top blade") == "4"
  tab.click("Expose")
  expect tab.texts(css(".light-meter")) == ["1 hole lit", "1 hole lit"]
  tab.click("Open the shutter")
  expect tab.texts(css(".light-meter")) == ["2 holes lit"]
}

test "each slider moves its own blade" {
  tab = open_tab("/")
  for (blade, line) in [("Left", 2), ("Right", 5), ("Top", 3), ("Bottom", 4)] {
    tab.type("{blade} blade", "{line}")
  }

  expect tab.is_visible("Uncovered: B3–E4")

  // The blades are drawn over that many cells, on both plates.
  wait(1s)
  panel = each(".gate-panel", ".plate-panel")
  cell = tab.bounding_box(css("{panel} .blades")).width / 7.0
  for (blade, covered) in [("left", 1.0), ("right", 2.0), ("top", 2.0), ("bottom", 3.0)] {
    box = tab.bounding_box(css("{panel} .blade.{blade}"))
    expect (min(box.width, box.height) - covered * cell).abs() < 1.0
  }
}

test "an interrupted drag puts the shutter back" {
  tab = open_blank_tab()
  tab.add_touch_screen()
  tab.visit("/")
  tab.type("Left blade", "2")
  (x, y) = middle_of(tab, gate_face(), "C3")
  tab.finger_down(gate_face(), x, y)
  expect tab.is_visible("Uncovered: C3")
  tab.cancel_touch()
  expect tab.is_visible("Uncovered: B1–G7")
}

test "the emblem's wall is lit only for settings that have been exposed" {
  tab = open_tab("/")
  expect tab.has_text(css(".emblem-wall"), "The wall is dark.")
  tab.click("Expose")
  expect tab.is_visible(emblem_wall()) and tab.is_disabled("On the wall")
  tab.click("Ruby")
  expect not tab.is_visible(emblem_wall()) and tab.is_enabled("Expose")
  tab.click("Jade")
  expect tab.is_visible(emblem_wall())
}

test "the down arrow lowers the top blade" {
  tab = open_tab("/")
  tab.type("Top blade", "3")
  tab.press_in("Top blade", "down")
  expect tab.is_visible("Uncovered: A4–G7")
}
