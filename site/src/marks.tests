import random
import test_tabs { BrowserTab, css, open_tab, role }
import ./player {
  Tally, chart_cell, click_each, color_in, drag, emblem_wall, gate_face, plate, point_at_cell,
  punch, tally,
}

with test_tabs

// The ends of each line on a wall, as fractions of its width and height.
fn lines_on(tab: BrowserTab, wall: Str) -> List<List<F64>> {
  List.filled_by(tab.count(css(".{wall} .stripes line")), i => {
    ["x1", "y1", "x2", "y2"]
      .map(end => {
        text = tab.attribute(css(".{wall} .stripes line:nth-of-type({i + 1})"), end)
        0.5 + (text?.to_float() else panic("a line has two ends")) / 2.0
      })
      .list()
  })
}

// The two cells that each join runs between, as in "A1 D1".
fn joined(tab: BrowserTab) -> List<Text> {
  List.filled_by(tab.count(css(".joins path")), i => {
    path = tab.attribute(css(".joins path:nth-of-type({i + 1})"), "d") else panic("it has no path")
    parts = path.words().list()
    numbers = [1, 2, 9, 10].map(at => parts[at].to_int() else panic("it's off the grid"))
    "{name(numbers[0], numbers[1])} {name(numbers[0] + numbers[2], numbers[1] + numbers[3])}"
  })
}

fn name(column: Int, row: Int) -> Text { "{"ABCDEFG"[column..column + 1]}{row + 1}" }

test "a chosen spacing joins my pairs, and marks its bright stripes on each lit wall" {
  tab = open_tab("/?gate=1")
  click_each(tab, ["Expose", "Clear the plate", "A1", "D1", "G1", chart_cell(3, 0)])

  expect tab.texts(css(".readout")) == ["3 right: 1 in the emblem, 2 on your plate (stray)"]
  expect joined(tab) == ["A1 D1", "D1 G1"]
  lines = lines_on(tab, "emblem-wall")
  expect lines.size == 9 and lines[4][0] == 0.5 and lines_on(tab, "trial-wall") == lines
  expect tab.bounding_box(css(".emblem-wall .stripes")) == tab.bounding_box(emblem_wall())
  for line in lines {
    expect line[0] == line[2] and line[1] <= 0.0 and line[3] >= 1.0

    // The light fades toward the edge, so each line is compared with the dark stripe beside it.
    expect color_in(tab, emblem_wall(), line[0], 0.5).g > 80
    inward = if line[0] < 0.5 { 1.0 } else { -1.0 }
    expect color_in(tab, emblem_wall(), line[0] + inward / 18.0, 0.5).g < 20
  }

  tab.click("Ruby")
  expect lines_on(tab, "trial-wall").size == 7 and lines_on(tab, "emblem-wall") == []
  expect tally(tab) == Tally { exposures: 1, hints: 0, par: 1 }
  tab.click(chart_cell(3, 0))
  expect tab.count(css(".marks")) == 0
}

test "slanted lines run along the stripes, with the ruler put away too" {
  tab = open_tab("/?gate=2")
  click_each(tab, ["Expose", role(:switch, "Ruler"), chart_cell(2, -4)])

  // The plate is blank, so its wall isn't lit.
  expect lines_on(tab, "trial-wall") == []
  lines = lines_on(tab, "emblem-wall")
  expect lines.size == 17
  for line in lines[6..=10] {
    for share in [0.48, 0.5, 0.52] {
      (x, y) = (line[0] + share * (line[2] - line[0]), line[1] + share * (line[3] - line[1]))
      expect color_in(tab, emblem_wall(), x, y).g > 180
    }
  }
}

test "only lit pairs are joined, and a join follows a dragged hole" {
  tab = open_tab("/?gate=3")
  punch(tab, "C1 A2 G5 E6")
  tab.click(chart_cell(-2, 1))
  expect joined(tab) == ["C1 A2", "G5 E6"]
  expect tab.bounding_box(css(".joins")) == tab.bounding_box(plate())
  tab.type("Right blade", "6")
  expect joined(tab) == ["C1 A2"]
  point_at_cell(tab, plate(), "A2")
  tab.pointer_down()
  point_at_cell(tab, plate(), "C7")
  expect joined(tab) == ["E6 C7"]
}

test "a wall with no holes lit has no stripe lines" {
  tab = open_tab("/?gate=5")
  drag(tab, gate_face(), ["B1", "D3"])
  click_each(tab, ["Expose", "B1", "D1", chart_cell(2, 0)])
  expect tab.texts(css(".light-meter")) == ["0 holes lit", "2 holes lit"]
  expect lines_on(tab, "emblem-wall") == [] and lines_on(tab, "trial-wall").size == 5
  expect tab.texts(css(".readout")) == ["2 right: 0 in the emblem, 1 on your plate (stray)"]
}

test "a wall with one hole lit has its stripe lines" {
  tab = open_tab("/?gate=5")
  drag(tab, gate_face(), ["A1", "D3"])
  click_each(tab, ["Expose", chart_cell(2, 0)])
  expect tab.texts(css(".emblem-wall .light-meter")) == ["1 hole lit"]
  expect lines_on(tab, "emblem-wall").size == 5
}

test "through any window, a wall has stripe lines just when light reaches it" {
  set_time_limit(2m)
  (emblem, own) = ([(0, 1), (6, 2), (3, 3), (1, 4), (4, 5)], [(1, 0), (2, 2), (5, 5)])
  tab = open_tab("/?gate=5")
  for (column, row) in own { tab.click(name(column, row)) }
  tab.click(chart_cell(2, 0))
  var rng = random.new(1), seen = Set<List<Bool>>()
  for _ in 0..20 {
    // Every window is 3 by 2, so the choice always fits.
    (left, top) = (rng.below(5), rng.below(6))
    drag(tab, gate_face(), [name(left, top), name(left + 2, top + 1)])
    if rng.below(4) > 0 { tab.press("l") }
    is_paid = tab.is_visible("On the wall")
    are_lit = [if is_paid { emblem.list() } else { [] }, own.list()]
      .map(holes => holes.any(((x, y)) => left <= x <= left + 2 and top <= y <= top + 1))
      .list()
    expect ["emblem", "trial"].map(wall => tab.count(css(".{wall}-wall .stripes line"))).list()
      == are_lit.map(is_lit => if is_lit { 5 } else { 0 })
    if is_paid { seen.add(are_lit) }
  }

  expect seen.size == 4
}
