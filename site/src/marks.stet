// What's drawn over the walls and the plate for the spacing that's chosen on the chart.
import ./chart
import ./game
import ./grid { side }
import ./lantern
import ./wave

// A line along the middle of each bright stripe. They're all long enough to cross the wall.
pub view StripeLines() {
  spacing = game.chosen else return
  (run, rise) = (-2.0 * F64(spacing.down), 2.0 * F64(spacing.right))

  <svg class="marks stripes" viewBox="-1 -1 2 2" aria-hidden="true">
    for i, (x, y) in wave.bright_stripes(spacing, lantern.beam.nanometers) key i {
      <line x1={x - run} y1={y - rise} x2={x + run} y2={y + rise}/>
    }
  </svg>
}

// A join bows a little, so that those along one line can be told apart.
pub view Joins() {
  spacing = game.chosen else return
  radius = 1.0 + F64(spacing.length_squared()) / 2.0

  <svg class="marks joins" viewBox="-0.5 -0.5 {side} {side}" aria-hidden="true">
    for from in chart.pair_starts(game.trial, lantern.shutter, spacing) key from {
      <path d="M {from.column} {from.row} a {radius} {radius} 0 0 0 {spacing.right} {spacing.down}"/>
    }
  </svg>
}
