import test_tabs { BrowserTab, css, open_blank_tab, open_tab }
import ./plate { Plate }
import ./player {
  Tally, chart_cell, chart_of, click_each, drag, emblem_wall, gate_face, listed_hints,
  open_with_touch, point_at_cell, press_each, punch, tally,
}
import ./seal

with test_tabs

const crowded_advice = "It’s too crowded to read, so close the shutter further."

// The spacings of which the chart says that the emblem has this many, such as "2" or "unread".
fn having(tab: BrowserTab, count: Str) -> List<Text> {
  chart_of(tab).filter(cell => cell.contains(": {count} in")).map(cell => Text(cell.cut(':').0))
}

// The emblem's count and the player's, as they're drawn, and then how the cell is styled.
fn look_of(tab: BrowserTab, right: Int, down: Int) -> List<Text> {
  id = "#spacing_{right}_{down}"
  tab.texts(css("{id} > b, {id} > small"))
    + ["unread", "hinted", "matched", "missing", "stray"]
      .filter(name => tab.count(css("{id}.{name}")) == 1)
      .map(name => Text(name))
}

test "ruby and sapphire read the whole chart between them, whichever beam is chosen afterward" {
  tab = open_tab("/?gate=5")
  expect having(tab, "unread").size == 84
  click_each(tab, ["Ruby", "Expose"])
  expect having(tab, "1") == ["6 right, 1 down", "5 left, 2 down", "4 right, 4 down"]
  expect having(tab, "0").size == 57 and having(tab, "unread").size == 24
  expect having(tab, "unread").all(name => not name.bytes.any(digit => digit is '4'..='6'))

  click_each(tab, ["Sapphire", "Expose"])
  expect having(tab, "1").size == 10 and having(tab, "0").size == 74
  whole = chart_of(tab)
  tab.click("Jade")
  expect chart_of(tab) == whole
  tab.reload()
  expect chart_of(tab) == whole and tally(tab) == Tally { exposures: 2, hints: 0, par: 2 }
}

test "a read cell is matched, stray or missing, and an unread one is none of those" {
  tab = open_tab("/?gate=4")
  tab.click("Expose")
  punch(tab, "A1 B1 C1 E1")
  expect look_of(tab, 4, 0) == ["1", "1", "matched"]
  expect look_of(tab, 2, 0) == ["0", "2", "stray"]
  expect look_of(tab, 2, 2) == ["1", "0", "missing"]
  expect look_of(tab, -1, 0) == ["?", "2", "unread"]
  expect look_of(tab, 0, 4) == ["0", "0", "matched"]
  expect look_of(tab, 0, 6) == ["?", "0", "unread"] and look_of(tab, 0, 5) == look_of(tab, 0, 6)
  expect chart_of(tab)[..2] == [
    "1 right: unread in the emblem, 2 on your plate",
    "2 right: 0 in the emblem, 2 on your plate (stray)",
  ]
}

test "a crowded exposure reads nothing, and a smaller window has a chart of its own" {
  tab = open_tab("/?gate=6")
  click_each(tab, ["Sapphire", "Expose"])
  expect tab.is_visible(emblem_wall()) and tab.texts(css(".comparison strong")) == ["0% alike."]
  expect tally(tab) == Tally { exposures: 1, hints: 0, par: 3 } and having(tab, "unread").size == 84
  expect tab.is_visible(crowded_advice)

  drag(tab, gate_face(), ["D1", "G7"])
  expect not tab.is_visible(crowded_advice) and having(tab, "unread").size == 45
  expect tab.count(chart_cell(4, 0)) == 0 and tab.count(chart_cell(3, 6)) == 1
  tab.click("Expose")
  expect having(tab, "2") == ["2 right", "2 down"]
  expect having(tab, "1") == [
    "1 right, 1 down", "3 right, 1 down", "2 left, 2 down", "2 right, 2 down", "1 right, 3 down",
    "3 right, 3 down",
  ]
  expect having(tab, "unread").size == 21
  expect having(tab, "unread").all(name => any rows in 4..=6 { name.ends_with("{rows} down") })

  drag(tab, gate_face(), ["C1", "G7"])
  expect having(tab, "unread").size == 58 and chart_of(tab).size == 58
}

test "six lit holes are read, and seven aren't called crowded until they're exposed" {
  tab = open_tab("/?gate=9")
  drag(tab, gate_face(), ["A1", "D4"])
  click_each(tab, ["Sapphire", "Expose"])
  expect having(tab, "unread") == [] and emblem_pairs(tab) == 15

  drag(tab, gate_face(), ["A1", "E4"])
  expect not tab.screen().contains("crowded")
  tab.click("Expose")
  expect tab.is_visible(crowded_advice) and having(tab, "unread").size == chart_of(tab).size
  tab.click("Jade")
  expect tab.is_visible(crowded_advice)
}

// Each count is drawn twice, once for each direction.
fn emblem_pairs(tab: BrowserTab) -> Int {
  tab.texts(css(".spacing b")).sum(count => count.to_int() else panic("a cell is unread")) / 2
}

test "a hint shows as at least 1, with no shutter only, until its cell is read" {
  tab = open_tab("/?gate=5")
  tab.click("Take a hint")
  expect listed_hints(tab) == ["6 right, 1 down"]
  expect having(tab, "at least 1") == ["6 right, 1 down"]
  expect look_of(tab, 6, 1) == ["≥1", "0", "unread", "hinted"]
  drag(tab, gate_face(), ["A1", "G6"])
  expect look_of(tab, 6, 1) == ["?", "0", "unread"] and having(tab, "at least 1") == []
  click_each(tab, ["Open the shutter", "Ruby", "Expose"])
  expect look_of(tab, 6, 1) == ["1", "0", "missing"]
}

test "an open gate's chart is all read, however crowded, and its stars are kept" {
  tab = open_tab("/?gate=9")
  punch(tab, "D1 B2 F2 D3 A4 C4 D4 E4 G4 D5 B6 F6 D7")
  click_each(tab, ["Try it in the gate", "Stay and play with the light"])
  expect chart_of(tab).count(cell => cell.ends_with("(matched)")) == 84
  expect look_of(tab, 4, 0)[0] == "4" and look_of(tab, 2, 0)[0] == "3"
  expect look_of(tab, 0, 6)[0] == "1" and emblem_pairs(tab) == 78
  expect tab.is_visible("Gate 9, 3 stars") and tab.count(css(".in-reach")) == 0
}

test "an exposure that was saved before there was a chart is read" {
  tab = open_blank_tab()
  tab.store(
    :local,
    "progress",
    `{"rounds":{"3":{"emblem":{"holes":[{"column":3,"row":1},{"column":1,"row":4},`
      + `{"column":5,"row":4}]},"trial":{"holes":[]},"exposures":[{"beam":"jade",`
      + `"shutter":{"left":0,"right":6,"top":0,"bottom":6}}],"hints":[],"is_open":false}}}`,
  )
  tab.visit("/?gate=3")
  expect tally(tab) == Tally { exposures: 1, hints: 0, par: 1 }
  expect having(tab, "1") == ["4 right", "2 left, 3 down", "2 right, 3 down"]
}

test "the cells that are outlined before an exposure are those that it reads" {
  tab = open_tab("/?gate=3")
  tab.click(each("Ruby", "Amber", "Jade", "Sapphire"))
  names = tab.texts(css(".in-reach .sr-only")).map(cell => Text(cell.cut(':').0))
  tab.click("Expose")
  expect tab.texts(css(".spacing:not(.unread) .sr-only")).map(cell => Text(cell.cut(':').0))
    == names
  expect names.size >= 48 and tab.count(css(".in-reach")) == 0
}

test "the chart says when a window has no cell within the beam's reach" {
  tab = open_tab("/?gate=3")
  tab.click("Ruby")
  for (corner, advice) in [
    ("D5", "Ruby reads 4 to 6 cells out from the center, as outlined."),
    ("D4", "This window is too small for Ruby to read any cell."),
    ("A1", "This window is too small for Ruby to read any cell."),
  ] {
    drag(tab, gate_face(), ["A1", corner])
    expect tab.texts(css(".advice")) == [advice]
  }

  expect chart_of(tab) == []
}

test "my counts follow a hole while it's dragged" {
  tab = open_tab("/")
  expect look_of(tab, 1, 2)[1] == "1"
  point_at_cell(tab, player.plate(), "D5")
  tab.pointer_down()
  point_at_cell(tab, player.plate(), "A4")
  expect look_of(tab, 1, 2)[1] == "0" and look_of(tab, -2, 1)[1] == "1"
}

test "each cell lies as far from the center as its spacing, whatever the shutter leaves out" {
  tab = open_tab("/")
  tab.type("Right blade", each("7", "4"))
  board = tab.bounding_box(css(".cells"))
  for (right, down) in [(3, 0), (-2, 5), (1, -6)] {
    box = tab.bounding_box(chart_cell(right, down))
    expect (box.x - board.x - F64(right + 6) * board.width / 13.0).abs() < 1.0
    expect (box.y - board.y - F64(down + 6) * board.width / 13.0).abs() < 1.0
  }
}

fn readout(tab: BrowserTab) -> List<Text> { tab.texts(css(".readout strong")) }

test "choosing a cell names it with both counts, for free, and choosing it again clears it" {
  tab = open_tab("/?gate=4")
  tab.click("Expose")
  punch(tab, "A1 B1 C1 E1")
  saved = tab.stored(:local, "progress")
  tab.click(chart_cell(2, -2))
  expect readout(tab) == ["2 left, 2 down: 1 in the emblem, 0 on your plate (missing)"]
  expect tab.count(css(".spacing[aria-pressed='true']")) == 2
  tab.click(chart_cell(1, 0))
  expect readout(tab) == ["1 right: unread in the emblem, 2 on your plate"]
  tab.click(chart_cell(each(1, -1), 0))
  expect readout(tab) == [] and tab.count(css(".spacing[aria-pressed='true']")) == 0
  expect tab.stored(:local, "progress") == saved
}

test "a choice goes for good when the shutter closes past it, or the gate is left" {
  tab = open_tab("/")
  tab.click(chart_cell(3, 1))
  tab.type("Right blade", "4")
  expect readout(tab).size == 1
  match each("blade", "drag", "leave") {
    "blade" => tab.type("Right blade", "3")
    "drag" => drag(tab, gate_face(), ["A2", "G2"])
    else => click_each(tab, ["Gate 2, 0 stars", "Gate 1, 0 stars"])
  }

  expect readout(tab) == []
  tab.press("o")
  expect readout(tab) == []
}

test "a choice outlasts a drag that frames a window with room for it" {
  tab = open_tab("/")
  tab.click(chart_cell(3, 1))
  drag(tab, gate_face(), ["B2", "C2", "E3"])
  expect tab.is_visible("Uncovered: B2–E3") and readout(tab).size == 1
}

test "the keys step over the center, stop at the window's edge, and choose a cell" {
  tab = open_tab("/")
  tab.focus("Try it in the gate")
  tab.press("tab")
  expect tab.is_focused(chart_cell(1, 0))
  press_each(tab, ["left", "down", "down", "enter"])
  expect readout(tab) == ["1 left, 2 down: unread in the emblem, 0 on your plate"]
  tab.press("space")
  expect readout(tab) == []

  // The cell that was last visited is left out of this chart, which is one column wide.
  drag(tab, gate_face(), ["C1", "C3"])
  tab.focus("Try it in the gate")
  for (key, down) in [
    ("tab", -2), ("up", -2), ("right", -2), ("down", -1), ("down", 1), ("end", 1),
  ] {
    tab.press(key)
    expect tab.is_focused(chart_cell(0, down))
  }
}

test "Home and End go to the ends of the row, or with Ctrl to the corners, and choose nothing" {
  tab = open_tab("/?gate=5")
  tab.focus(chart_cell(1, 0))
  for (key, right, down) in [
    ("home", -6, 0), ("end", 6, 0), ("ctrl+home", -6, -6), ("ctrl+end", 6, 6),
  ] {
    tab.press(key)
    expect tab.is_focused(chart_cell(right, down)) and readout(tab) == []
  }
}

test "a finger chooses a cell on a phone" {
  tab = open_with_touch("/", size: (390, 700))
  tab.tap(chart_cell(1, 2))
  expect readout(tab) == ["1 right, 2 down: unread in the emblem, 1 on your plate"]
}

test "two emblems that agree in all that's been read have the same chart, whatever is chosen" {
  var charts = List<List<Text>>()

  // Jade reads only "2 right" in each, since the last hole is 5 or 6 rows from the others.
  for drawing in ["o.o . . . . . o", "o.o . . . . ......o"] {
    tab = open_tab("/?gate={seal.write(Plate.drawn(drawing))}")
    click_each(tab, ["Expose", "A1", "A7", "Ruby", chart_cell(0, 6)])
    expect having(tab, "1") == ["2 right"]
    charts.push(
      tab.texts(css(".chart-panel, .spacing b, .faint, .in-reach, .unread, .hinted, .matched"))
    )
  }

  expect charts[0] == charts[1]
}
