// A plate's holes as a figure of stars. A faint line joins each pair, as each made a set of
// stripes.
import ./grid { side }
import ./plate { Plate }

pub view Figure(plate: Plate, label: Str) {
  <svg
    class="figure"
    viewBox="-0.5 -0.5 {side} {side}"
    role="img"
    aria-label="{label}: {plate.holes.map(hole => hole.name()).join(", ")}"
  >
    <g stroke="#fff" stroke-width="0.03" stroke-opacity={0.12 + 1.2 / F64(plate.holes.size + 1)}>
      for i, from in plate.holes key from {
        for to in plate.holes[..i] key to {
          <line x1={from.column} y1={from.row} x2={to.column} y2={to.row}/>
        }
      }
    </g>
    for hole in plate.holes key hole {
      <circle cx={hole.column} cy={hole.row} r="0.26" fill="#fff"/>
    }
  </svg>
}
