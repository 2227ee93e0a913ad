// The names of a plate's columns and rows, which lie along its bottom and its right side.
import ./grid { side }

pub view Coordinates() {
  <div class="coordinates letters" aria-hidden="true">
    for column in 0..side { <span>{grid.column_name(column)}</span> }
  </div>
  <div class="coordinates numbers" aria-hidden="true">
    for row in 1..=side { <span>"{row}"</span> }
  </div>
}
