// What the page tests share: the things that a player does, and ways to read the page back.
import test_tabs { BrowserTab }
import ./grid

// The cells of the trial plate that are punched, in reading order.
pub fn punched(tab: BrowserTab) -> List<Text> {
  grid.cells.map(cell => cell.name()).filter(name => tab.attribute(name, "aria-pressed") == "true")
}

// Moves the pointer to the middle of a cell, such as "B3", of a grid on the page.
pub fn point_at_cell(tab: BrowserTab, target: Str, name: Str) {
  (x, y) = middle_of(tab, target, name)
  tab.point_at(target, x, y)
}

pub fn middle_of(tab: BrowserTab, target: Str, name: Str) -> (F64, F64) {
  cell_width = tab.bounding_box(target).width / 7.0
  ((F64(name[0] - 'A') + 0.5) * cell_width, (F64(name[1] - '1') + 0.5) * cell_width)
}

pub fn drag(tab: BrowserTab, target: Str, path: [Str]) {
  point_at_cell(tab, target, path[0])
  tab.pointer_down()
  for name in path[1..] { point_at_cell(tab, target, name) }
  tab.pointer_up()
}
