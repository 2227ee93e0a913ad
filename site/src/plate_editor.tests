import test_tabs { css, open_tab }
import ./player {
  drag, gate_face, middle_of, open_with_touch, plate, point_at_cell, press_each, punched,
}

with test_tabs

test "a click punches a cell, and another fills it in" {
  tab = open_tab("/")
  tab.click("G1")
  expect punched(tab) == ["G1", "C3", "D5"]
  tab.click("C3")
  expect punched(tab) == ["G1", "D5"]
}

test "a hole is dragged, and stops short of another one" {
  tab = open_tab("/")
  drag(tab, plate(), ["C3", "D4", "D5"])
  expect punched(tab) == ["D4", "D5"]
  drag(tab, plate(), ["D4", "E4", "D4"])
  expect punched(tab) == ["D4", "D5"]
}

test "a drag that's interrupted changes nothing, and nor does a second finger" {
  tab = open_with_touch("/")
  (from, to) = (middle_of(tab, plate(), "C3"), middle_of(tab, plate(), "F2"))
  tab.finger_down(plate(), from.0, from.1)
  tab.finger_move(plate(), to.0, to.1)
  tab.finger_down(plate(), 5.0, 5.0, finger: 2)
  tab.finger_up(finger: 2)
  expect punched(tab) == ["F2", "D5"]
  tab.cancel_touch()
  expect punched(tab) == ["C3", "D5"]
  tab.tap("A1")
  expect punched(tab) == ["A1", "C3", "D5"]
}

test "the keyboard moves over the plate, stops at its edge and punches" {
  tab = open_tab("/")
  tab.focus("B1")
  press_each(tab, ["left", "left", "down", "space"])
  expect tab.is_focused("A2") and punched(tab) == ["A2", "C3", "D5"]
  press_each(tab, ["right", "right", "up", "up"])
  expect tab.is_focused("C1")
}

test "the right button neither punches the plate nor moves the shutter" {
  tab = open_tab("/")
  tab.right_click("A1")
  tab.right_click(gate_face())
  expect punched(tab) == ["C3", "D5"] and tab.is_visible("Drag over the ice to close the shutter.")
}

test "a hole that's dragged back to where it was leaves nothing to undo" {
  tab = open_tab("/")
  drag(tab, plate(), ["C3", "C4", "C3"])
  expect punched(tab) == ["C3", "D5"] and tab.is_disabled("Undo")
}

test "the light follows a hole while it's held, and a drag ends if the gate changes under it" {
  tab = open_tab("/?gate=2")
  tab.click("Gate 1, 0 stars")
  tab.click("Expose")
  point_at_cell(tab, plate(), "D5")
  tab.pointer_down()
  point_at_cell(tab, plate(), "F3")
  expect tab.texts(css(".comparison strong")) == ["100% alike."]
  tab.back()
  tab.pointer_up()
  expect punched(tab) == [] and tab.texts(css(".light-meter")) == ["0 holes lit"]
  tab.forward()
  expect punched(tab) == ["C3", "D5"]
}
