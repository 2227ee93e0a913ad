// The colors that the lantern can shine.
import ./spacing { Spacing }

// Longer waves spread wider, so ruby magnifies the stripes and sapphire shows more of them.
pub table Beam | label: Str | nanometers: F64 | css_color: Literal {
  ruby         | "Ruby"     | 680.0           | "#ff5d6c"
  amber        | "Amber"    | 595.0           | "#ffb547"
  jade         | "Jade"     | 520.0           | "#3ee6a8"
  sapphire     | "Sapphire" | 440.0           | "#6f9bff"
}

// The innermost and the outermost ring of the chart that a color reads.
pub table band_of(beam: Beam) -> (Int, Int) {
  :ruby     => (4, 6)
  :amber    => (3, 5)
  :jade     => (2, 4)
  :sapphire => (1, 3)
}

// Whether an exposure in this color can read that spacing's cell of the chart.
pub fn Beam.reaches(self, spacing: Spacing) -> Bool {
  spec ring = max(spacing.right.abs(), spacing.down)
  claim result == match self {
    :sapphire => 1 <= ring <= 3
    :jade => 2 <= ring <= 4
    :amber => 3 <= ring <= 5
    :ruby => 4 <= ring <= 6
  }

  (innermost, outermost) = band_of(self)
  innermost <= spacing.ring() <= outermost
}
