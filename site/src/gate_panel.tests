import random
import test_tabs { BrowserTab, css, open_tab, wait }
import ./player { chart_of, drag, emblem_wall, gate_face, middle_of, open_with_touch }

with test_tabs

test "a drag over the ice frames the shutter, which covers both plates" {
  tab = open_tab("/")
  drag(tab, gate_face(), ["D6", "B2", "A4"])
  expect tab.is_visible("Uncovered: A4–D6")
  expect tab.value("Right blade") == "4" and tab.value("Top blade") == "4"
  tab.click("Expose")
  expect tab.texts(css(".light-meter")) == ["1 hole lit", "1 hole lit"]
  tab.click("Open the shutter")
  expect tab.texts(css(".light-meter")) == ["2 holes lit"]
}

test "a click on the ice uncovers one cell, and the gate, the chart and the print all name it" {
  tab = open_tab("/?gate=5")
  drag(tab, gate_face(), ["D4"])
  tab.click("Expose")
  expect tab.is_visible("Uncovered: D4")
  expect tab.texts(css(".chart-panel h3 small")) == ["D4"] and chart_of(tab) == []
  expect tab.texts(css(".print .facts > *")) == ["1. Jade", "D4", "0% alike"]
  expect tab.texts(css(".comparison p")) == ["0% alike. Only one wall is lit."]
  tab.click("Open the shutter")
  expect tab.texts(css(".chart-panel h3 small")) == ["No shutter"]
}

test "each slider moves its own blade" {
  tab = open_tab("/")
  for (blade, line) in [("Left", 2), ("Right", 5), ("Top", 3), ("Bottom", 4)] {
    tab.type("{blade} blade", "{line}")
  }

  expect tab.is_visible("Uncovered: B3–E4")

  // The blades are drawn over that many cells, on both plates.
  wait(1s)
  panel = each(".gate-panel", ".plate-panel")
  cell = tab.bounding_box(css("{panel} .blades")).width / 7.0
  for (blade, covered) in [("left", 1.0), ("right", 2.0), ("top", 2.0), ("bottom", 3.0)] {
    box = tab.bounding_box(css("{panel} .blade.{blade}"))
    expect (min(box.width, box.height) - covered * cell).abs() < 1.0
  }
}

test "an interrupted drag puts the shutter back" {
  tab = open_with_touch("/")
  tab.type("Left blade", "2")
  (x, y) = middle_of(tab, gate_face(), "C3")
  tab.finger_down(gate_face(), x, y)
  expect tab.is_visible("Uncovered: C3")
  tab.cancel_touch()
  expect tab.is_visible("Uncovered: B1–G7")
}

test "the emblem's wall is lit only for settings that have been exposed" {
  tab = open_tab("/")
  expect tab.has_text(css(".emblem-wall"), "The wall is dark.")
  tab.click("Expose")
  expect tab.is_visible(emblem_wall()) and tab.is_disabled("On the wall")
  tab.click("Ruby")
  expect not tab.is_visible(emblem_wall()) and tab.is_enabled("Expose")
  tab.click("Jade")
  expect tab.is_visible(emblem_wall())
}

test "the down arrow lowers the top blade" {
  tab = open_tab("/")
  tab.type("Top blade", "3")
  tab.press_in("Top blade", "down")
  expect tab.is_visible("Uncovered: A4–G7")
}

fn close_in(tab: BrowserTab) {
  for (blade, line) in [("Left", 2), ("Right", 6), ("Top", 2), ("Bottom", 6)] {
    tab.type("{blade} blade", "{line}")
  }
}

// Where a blade's thumb is when it's at a line, counted from 1: its slider, and a point in that. A
// thumb is half a cell wide, and lies just inside its blade's edge.
fn thumb_at(tab: BrowserTab, blade: Str, line: Int) -> (Text, F64, F64) {
  cell = tab.bounding_box(gate_face()).width / 7.0
  along = (F64(line) - if blade is "Left" | "Top" { 0.75 } else { 0.25 }) * cell
  if blade is "Left" | "Right" {
    (css(".blade-slider.across"), along, 11.0)
  } else {
    (css(".blade-slider.down"), 11.0, along)
  }
}

type Pointer = mouse | finger

// Slides a blade by its thumb, from wherever it is to that line.
fn slide(tab: BrowserTab, pointer: Pointer, blade: Str, to: Int) {
  from = tab.value("{blade} blade").to_int() else panic("a slider has a number")
  (slider, from_x, from_y) = thumb_at(tab, blade, from)
  (_, to_x, to_y) = thumb_at(tab, blade, to)
  match pointer {
    :mouse => {
      tab.point_at(slider, from_x, from_y)
      tab.pointer_down()
      tab.point_at(slider, to_x, to_y)
      tab.pointer_up()
    }
    :finger => {
      tab.finger_down(slider, from_x, from_y)
      tab.finger_move(slider, to_x, to_y)
      tab.finger_up()
    }
  }
}

test "every blade goes the way that its arrow key points, and the way that it's dragged" {
  set_time_limit(2m)
  tab = open_tab("/")
  for (blade, key, line, window) in [
    ("Left", "left", 1, "A2–F6"), ("Left", "right", 3, "C2–F6"),
    ("Right", "left", 5, "B2–E6"), ("Right", "right", 7, "B2–G6"),
    ("Top", "up", 1, "B1–F6"), ("Top", "down", 3, "B3–F6"),
    ("Bottom", "up", 5, "B2–F5"), ("Bottom", "down", 7, "B2–F7"),
  ] {
    close_in(tab)
    slide(tab, :mouse, blade, line)
    expect tab.is_visible("Uncovered: {window}")

    close_in(tab)
    tab.press_in("{blade} blade", key)
    expect tab.is_visible("Uncovered: {window}")
  }
}

test "a finger slides the bottom blade up, and doesn't scroll the page" {
  tab = open_with_touch("/", size: (390, 700))
  slide(tab, :finger, "Bottom", 4)
  expect tab.is_visible("Uncovered: A1–G4")
}

test "the gate's rows and columns are named, each beside its own cells and clear of the sliders" {
  tab = open_tab("/")
  tab.resize(each(1366, 390), 800)
  expect tab.texts(css(".gate-panel .coordinates span")).join("") == "ABCDEFG1234567"
  face = tab.bounding_box(gate_face())
  sliders = tab.bounding_boxes(css(".blade-slider"))
  for i, name in tab.bounding_boxes(css(".gate-panel .coordinates span")) {
    along = if i < 7 {
      name.x + name.width / 2.0 - face.x
    } else {
      name.y + name.height / 2.0 - face.y
    }

    expect (along - (F64(i % 7) + 0.5) * face.width / 7.0).abs() < 1.0
    expect not name.overlaps(face) and not sliders.any(slider => name.overlaps(slider))
  }
}

test "a finger slides each blade to the far end, and opens it again" {
  set_time_limit(2m)
  tab = open_with_touch("/?gate=5", size: (each(390, 1024), 800))
  for (blade, home, window) in [
    ("Left", 1, "G1–G7"), ("Top", 1, "A7–G7"), ("Right", 7, "A1–A7"), ("Bottom", 7, "A1–G1"),
  ] {
    slide(tab, :finger, blade, 8 - home)
    expect tab.is_visible("Uncovered: {window}")
    slide(tab, :finger, blade, home)
    expect tab.is_visible("Drag over the ice to close the shutter.")
  }
}

test "a finger closes the left or top blade of a window that's two lines wide" {
  tab = open_with_touch("/?gate=5", size: (each(390, 1024), 800))
  for (blade, window) in [("Left", "D3–D4"), ("Top", "C4–D4")] {
    drag(tab, gate_face(), ["C3", "D4"])
    slide(tab, :finger, blade, 7)
    expect tab.is_visible("Uncovered: {window}")
  }
}

test "a blade follows a finger to any line, short of the opposite blade, whatever has the focus" {
  set_time_limit(3m)
  tab = open_with_touch("/?gate=5", size: (390, 800))
  blades = ["Left", "Right", "Top", "Bottom"]
  var rng = random.new(1), lines = [1, 7, 1, 7]
  for _ in 0..40 {
    if rng.below(3) == 0 { tab.focus("{blades[rng.below(4)]} blade") }
    (blade, to) = (rng.below(4), rng.below(7) + 1)
    slide(tab, :finger, blades[blade], to)
    lines[blade] = if blade % 2 == 0 {
      min(to, lines[blade + 1])
    } else {
      max(to, lines[blade - 1])
    }

    expect blades.map(name => tab.value("{name} blade")) == lines.map(line => "{line}")
  }
}
