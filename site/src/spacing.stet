// The distance and direction between two holes, which is all that their stripes depend on.
import ./grid { Cell, Line, Offset, side }

// A pair of holes has no first and second, so a spacing always points down the page, or to the
// right if it's level.
pub data Spacing { right: Offset, down: Line } where down > 0 or right >= 0

pub fn Spacing.between(a: Cell, b: Cell) -> Spacing {
  claim Cell.at(a.column + result.right, a.row + result.down) == b
    or Cell.at(b.column + result.right, b.row + result.down) == a

  (right, down) = (b.column - a.column, b.row - a.row)
  if down > 0 or (down == 0 and right >= 0) {
    Spacing { right, down }
  } else {
    Spacing { right: -right, down: -down }
  }
}

pub fn Spacing.length_squared(self) -> Int { @right * @right + @down * @down }

// Which square ring of the chart it's on, counted out from the center. That's the larger of its
// columns apart and its rows apart.
pub fn Spacing.ring(self) -> Int { max(@right.abs(), @down) }

// The step from the upper hole to the lower one, as in "3 left, 2 down".
pub fn Spacing.describe(self) -> Text {
  across = "{@right.abs()} {if @right < 0 { "left" } else { "right" }}"
  if @down == 0 { across } else if @right == 0 { "{@down} down" } else { "{across}, {@down} down" }
}

// Every spacing that two different cells can have.
pub const spacings: List<Spacing> = list_spacings()

// A spacing of nothing is only ever found between a cell and itself.
pub spec fn Spacing.is_real(self) -> Bool { @right != 0 or @down != 0 }

pub proof fn each_is_listed_once() {
  claim every spacing: Spacing { spacings.has(spacing) == spacing.is_real() }
  claim spacings.all_distinct(spacing => spacing)

  prove every spacing: Spacing {
    if spacing.is_real() {
      spacings[spacing.down * (2 * side - 1) + spacing.right - 1] == spacing
    }
  }
}

fn list_spacings() -> List<Spacing> {
  var found = List<Spacing>()
  for down in 0..side {
    for right in 1 - side..side {
      if down > 0 or right > 0 { found.push(Spacing { right, down }) }
    }
  }

  found
}

expect spacings.size == 84

expect Spacing.between(Cell { column: 1, row: 5 }, Cell { column: 4, row: 3 })
  == Spacing { right: -3, down: 2 }

expect Spacing { right: -3, down: 2 }.describe() == "3 left, 2 down"
expect Spacing { right: 0, down: 2 }.describe() == "2 down"

test "following a spacing's words leads from one cell to the other" {
  step = each(spacings)
  var right = 0, down = 0
  for part in step.describe().split_text(", ") {
    (count, way) = part.cut(' ')
    cells = count.to_int() else panic("there's no number")
    expect cells > 0
    match way else "" {
      "left" => right -= cells
      "right" => right += cells
      "down" => down += cells
      else => panic("there's no direction")
    }
  }

  expect (right, down) == (step.right, step.down)
}
