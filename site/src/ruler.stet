// Two arms that lie over a picture, each one order long. An arm crosses one dark stripe for each
// cell between two holes, in its own direction.
import ./beam { Beam }
import ./wave

pub view Ruler(beam: Beam) {
  live arm = 100.0 / wave.orders_to_edge(beam.nanometers)
  live outline = "M 0 {-@arm} V 0 H {@arm} M -3 {-@arm} h 6 M {@arm} -3 v 6"

  <svg class="ruler" viewBox="-100 -100 200 200" aria-hidden="true">
    <path d={@outline} stroke="#000a" stroke-width="3.5"/>
    <path d={@outline} stroke="#fff" stroke-width="1.5"/>
  </svg>
}
