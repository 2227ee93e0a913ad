import random
import test_tabs { BrowserTab, css, open_blank_tab, open_tab, wait }
import ./player { drag, emblem_wall, gate_face, middle_of }

with test_tabs

test "a drag over the ice frames the shutter, which covers both plates" {
  tab = open_tab("/")
  drag(tab, gate_face(), ["D6", "B2", "A4"])
  expect tab.is_visible("Uncovered: A4–D6")
  expect tab.value("Right blade") == "4" and tab.value("Top blade") == "4"
  tab.click("Expose")
  expect tab.texts(css(".light-meter")) == ["1 hole lit", "1 hole lit"]
  tab.click("Open the shutter")
  expect tab.texts(css(".light-meter")) == ["2 holes lit"]
}

test "each slider moves its own blade" {
  tab = open_tab("/")
  for (blade, line) in [("Left", 2), ("Right", 5), ("Top", 3), ("Bottom", 4)] {
    tab.type("{blade} blade", "{line}")
  }

  expect tab.is_visible("Uncovered: B3–E4")

  // The blades are drawn over that many cells, on both plates.
  wait(1s)
  panel = each(".gate-panel", ".plate-panel")
  cell = tab.bounding_box(css("{panel} .blades")).width / 7.0
  for (blade, covered) in [("left", 1.0), ("right", 2.0), ("top", 2.0), ("bottom", 3.0)] {
    box = tab.bounding_box(css("{panel} .blade.{blade}"))
    expect (min(box.width, box.height) - covered * cell).abs() < 1.0
  }
}

test "an interrupted drag puts the shutter back" {
  tab = open_blank_tab()
  tab.add_touch_screen()
  tab.visit("/")
  tab.type("Left blade", "2")
  (x, y) = middle_of(tab, gate_face(), "C3")
  tab.finger_down(gate_face(), x, y)
  expect tab.is_visible("Uncovered: C3")
  tab.cancel_touch()
  expect tab.is_visible("Uncovered: B1–G7")
}

test "the emblem's wall is lit only for settings that have been exposed" {
  tab = open_tab("/")
  expect tab.has_text(css(".emblem-wall"), "The wall is dark.")
  tab.click("Expose")
  expect tab.is_visible(emblem_wall()) and tab.is_disabled("On the wall")
  tab.click("Ruby")
  expect not tab.is_visible(emblem_wall()) and tab.is_enabled("Expose")
  tab.click("Jade")
  expect tab.is_visible(emblem_wall())
}

test "the down arrow lowers the top blade" {
  tab = open_tab("/")
  tab.type("Top blade", "3")
  tab.press_in("Top blade", "down")
  expect tab.is_visible("Uncovered: A4–G7")
}

fn close_in(tab: BrowserTab) {
  for (blade, line) in [("Left", 2), ("Right", 6), ("Top", 2), ("Bottom", 6)] {
    tab.type("{blade} blade", "{line}")
  }
}

test "every blade goes the way that its arrow key points, and the way that it's dragged" {
  set_time_limit(2m)
  tab = open_tab("/")
  for (blade, key, from, to, window) in [
    ("Left", "left", 1.25, 0.25, "A2–F6"), ("Left", "right", 1.25, 2.25, "C2–F6"),
    ("Right", "left", 5.75, 4.75, "B2–E6"), ("Right", "right", 5.75, 6.75, "B2–G6"),
    ("Top", "up", 1.25, 0.25, "B1–F6"), ("Top", "down", 1.25, 2.25, "B3–F6"),
    ("Bottom", "up", 5.75, 4.75, "B2–F5"), ("Bottom", "down", 5.75, 6.75, "B2–F7"),
  ] {
    // A thumb is beside its blade's edge, so `from` and `to` are measured in cells of the ice.
    close_in(tab)
    is_level = key is "left" | "right"
    slider = css(if is_level { ".blade-slider.across" } else { ".blade-slider.down" })
    cell = tab.bounding_box(gate_face()).width / 7.0
    for i, along in [from * cell, to * cell] {
      if is_level { tab.point_at(slider, along, 11.0) } else { tab.point_at(slider, 11.0, along) }
      if i == 0 { tab.pointer_down() } else { tab.pointer_up() }
    }

    expect tab.is_visible("Uncovered: {window}")

    close_in(tab)
    tab.press_in("{blade} blade", key)
    expect tab.is_visible("Uncovered: {window}")
  }
}

test "a finger slides the bottom blade up, and doesn't scroll the page" {
  tab = open_blank_tab()
  tab.add_touch_screen()
  tab.resize(390, 700)
  tab.visit("/")
  (slider, cell) = (css(".blade-slider.down"), tab.bounding_box(gate_face()).width / 7.0)
  tab.finger_down(slider, 11.0, 6.75 * cell)
  tab.finger_move(slider, 11.0, 3.75 * cell)
  tab.finger_up()
  expect tab.is_visible("Uncovered: A1–G4")
}

test "the gate's rows and columns are named, each beside its own cells and clear of the sliders" {
  tab = open_tab("/")
  tab.resize(each(1366, 390), 800)
  expect tab.texts(css(".gate-panel .coordinates span")).join("") == "ABCDEFG1234567"
  face = tab.bounding_box(gate_face())
  sliders = tab.bounding_boxes(css(".blade-slider"))
  for i, name in tab.bounding_boxes(css(".gate-panel .coordinates span")) {
    along = if i < 7 {
      name.x + name.width / 2.0 - face.x
    } else {
      name.y + name.height / 2.0 - face.y
    }

    expect (along - (F64(i % 7) + 0.5) * face.width / 7.0).abs() < 1.0
    expect not name.overlaps(face) and not sliders.any(slider => name.overlaps(slider))
  }
}

fn open_with_touch(width: Int) -> BrowserTab {
  tab = open_blank_tab()
  tab.add_touch_screen()
  tab.resize(width, 800)
  tab.visit("/?gate=5")
  tab
}

// Slides a blade by its thumb, with a finger, to a line that's counted from 1.
fn slide(tab: BrowserTab, blade: Str, to: Int) {
  from = tab.value("{blade} blade").to_int() else panic("a slider has a number")
  cell = tab.bounding_box(gate_face()).width / 7.0
  is_level = blade is "Left" | "Right"
  slider = css(if is_level { ".blade-slider.across" } else { ".blade-slider.down" })
  for i, line in [from, to] {
    along = (F64(line) - if blade is "Left" | "Top" { 0.75 } else { 0.25 }) * cell
    (x, y) = if is_level { (along, 11.0) } else { (11.0, along) }
    if i == 0 { tab.finger_down(slider, x, y) } else { tab.finger_move(slider, x, y) }
  }

  tab.finger_up()
}

test "a finger slides each blade to the far end, and opens it again" {
  set_time_limit(2m)
  tab = open_with_touch(each(390, 1024))
  for (blade, home, window) in [
    ("Left", 1, "G1–G7"), ("Top", 1, "A7–G7"), ("Right", 7, "A1–A7"), ("Bottom", 7, "A1–G1"),
  ] {
    slide(tab, blade, 8 - home)
    expect tab.is_visible("Uncovered: {window}")
    slide(tab, blade, home)
    expect tab.is_visible("Drag over the ice to close the shutter.")
  }
}

test "a finger closes the left or top blade of a window that's two lines wide" {
  tab = open_with_touch(each(390, 1024))
  for (blade, window) in [("Left", "D3–D4"), ("Top", "C4–D4")] {
    drag(tab, gate_face(), ["C3", "D4"])
    slide(tab, blade, 7)
    expect tab.is_visible("Uncovered: {window}")
  }
}

test "a blade follows a finger to any line, short of the opposite blade, whatever has the focus" {
  set_time_limit(3m)
  tab = open_with_touch(390)
  blades = ["Left", "Right", "Top", "Bottom"]
  var rng = random.new(1), lines = [1, 7, 1, 7]
  for _ in 0..40 {
    if rng.below(3) == 0 { tab.focus("{blades[rng.below(4)]} blade") }
    (blade, to) = (rng.below(4), rng.below(7) + 1)
    slide(tab, blades[blade], to)
    lines[blade] = if blade % 2 == 0 {
      min(to, lines[blade + 1])
    } else {
      max(to, lines[blade - 1])
    }

    expect blades.map(name => tab.value("{name} blade")) == lines.map(line => "{line}")
  }
}
