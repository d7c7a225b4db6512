import ../rules/cheese { Worm }

pub data Color { red: F64, green: F64, blue: F64, opacity: F64 = 1.0 }
pub Color is vector

fn rgb(red: Int, green: Int, blue: Int) -> Color {
  Color { red: F64(red), green: F64(green), blue: F64(blue) }
}

pub const cheese_lit = rgb(255, 226, 130)
pub const cheese_shaded = rgb(222, 152, 44)
pub const rind = rgb(176, 106, 22)
pub const hollow = rgb(52, 28, 10)
pub const cream = rgb(255, 247, 226)
pub const caption = rgb(169, 188, 194)
pub const ink = rgb(16, 26, 31)
pub const steel = rgb(160, 232, 255)
pub const wire = rgb(230, 234, 237)
pub const wood = rgb(112, 72, 44)

// style.css gives the worms the same colors.
pub table of_worm(worm: Worm) -> Color {
  :alfie => rgb(250, 100, 82)
  :bea   => rgb(74, 163, 250)
  :cleo  => rgb(56, 196, 126)
  :dot   => rgb(170, 126, 246)
  :ezra  => rgb(255, 160, 210)
}

pub fn Color.mix(self, other: Color, share: F64) -> Color { self + (other - self) * share }

pub fn Color.faded(self, opacity: F64) -> Color { Color { ..self, opacity: @opacity * opacity } }

pub fn Color.css(self) -> Text {
  "rgb({@red.round()} {@green.round()} {@blue.round()} / {@opacity})"
}
