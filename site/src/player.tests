// What the page tests share: the things that a player does, and ways to read the page back.
import test_tabs { BrowserTab, TestColor, css, open_blank_tab }
import ./grid

// `size` is the window's width and height.
pub fn open_with_touch(address: Str, size: (Int, Int)? = none) -> BrowserTab {
  tab = open_blank_tab()
  tab.add_touch_screen()
  if size is some((width, height)) { tab.resize(width, height) }
  tab.visit(address)
  tab
}

pub fn click_each(tab: BrowserTab, targets: [Str]) {
  for target in targets { tab.click(target) }
}

pub fn press_each(tab: BrowserTab, keys: [Str]) {
  for key in keys { tab.press(key) }
}

// The cells of the trial plate that are punched, in reading order.
pub fn punched(tab: BrowserTab) -> List<Text> {
  grid.cells.map(cell => cell.name()).filter(name => tab.attribute(name, "aria-pressed") == "true")
}

// Moves the pointer to the middle of a cell, such as "B3", of a grid on the page.
pub fn point_at_cell(tab: BrowserTab, target: Str, name: Str) {
  (x, y) = middle_of(tab, target, name)
  tab.point_at(target, x, y)
}

pub fn middle_of(tab: BrowserTab, target: Str, name: Str) -> (F64, F64) {
  cell_width = tab.bounding_box(target).width / 7.0
  ((F64(name[0] - 'A') + 0.5) * cell_width, (F64(name[1] - '1') + 0.5) * cell_width)
}

pub fn drag(tab: BrowserTab, target: Str, path: [Str]) {
  point_at_cell(tab, target, path[0])
  tab.pointer_down()
  for name in path[1..] { point_at_cell(tab, target, name) }
  tab.pointer_up()
}

pub fn gate_face() -> Text { css(".gate-face") }
pub fn plate() -> Text { css("#trial") }
pub fn emblem_wall() -> Text { css(".emblem-wall canvas") }
pub fn trial_wall() -> Text { css(".trial-wall canvas") }

// Clicks each of the cells, which are given as in "A1 C4".
pub fn punch(tab: BrowserTab, names: Str) { click_each(tab, names.words().list()) }

// The color at a point of a canvas, which is given as fractions of its width and height.
pub fn color_in(tab: BrowserTab, canvas: Str, across: F64, down: F64) -> TestColor {
  box = tab.bounding_box(canvas)
  tab.color_at(canvas, box.width * across, box.height * down)
}

// Colors from all over a picture.
pub fn sample(tab: BrowserTab, canvas: Str) -> List<TestColor> {
  List.filled_by(
    12,
    i => color_in(tab, canvas, 0.2 + 0.053 * F64(i), 0.25 + 0.043 * F64(i * 5 % 12)),
  )
}

// Whether a picture in jade or moonlight has the stripes of E2 and C6, the second gate's emblem. An
// eighth of an order to the right and a sixteenth down, their waves are in step. As far to the
// left, they cancel. The wall is 3 orders wide.
pub fn has_leaning_stripes(tab: BrowserTab, canvas: Str) -> Bool {
  (across, down) = (1.0 / 24.0, 0.5 + 1.0 / 48.0)
  color_in(tab, canvas, 0.5 + across, down).g > 200
    and color_in(tab, canvas, 0.5 - across, down).g < 110
}

// The chart's cell that many places right of its center and below it.
pub fn chart_cell(right: Int, down: Int) -> Text { css("#spacing_{right}_{down}") }

// What each cell of the chart says to a screen reader, with a spacing and its reverse listed once.
pub fn chart_of(tab: BrowserTab) -> List<Text> {
  cells = tab.texts(css(".spacing .sr-only"))
  expect cells == cells.reversed()
  cells[cells.size / 2..].list()
}

// The three counts above the bench.
pub data Tally { exposures: Int, hints: Int, par: Int }

pub fn tally(tab: BrowserTab) -> Tally {
  shown = tab.texts(css(".brief dd"))
  counts = shown.map(count => count.to_int() else panic("it isn't a count"))
  expect counts.size == 3 and shown == counts.map(count => "{count}")
  Tally { exposures: counts[0], hints: counts[1], par: counts[2] }
}

pub fn Tally.cost(self) -> Int { @exposures + @hints }

// The spacings that hints have named, in the order that they were bought.
pub fn listed_hints(tab: BrowserTab) -> List<Text> { tab.texts(css(".hints li strong")) }

pub fn gate_title(tab: BrowserTab) -> Text {
  [title] = tab.texts(css(".brief h2")) else panic("there isn't one title")
  title
}
