// The colors that the lantern can shine.

// Longer waves spread wider, so ruby magnifies the stripes and sapphire shows more of them.
pub table Beam | label: Str | nanometers: F64 | css_color: Literal {
  ruby         | "Ruby"     | 680.0           | "#ff5d6c"
  amber        | "Amber"    | 595.0           | "#ffb547"
  jade         | "Jade"     | 520.0           | "#3ee6a8"
  sapphire     | "Sapphire" | 440.0           | "#6f9bff"
}
