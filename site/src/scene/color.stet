// Each part runs from 0 to 255.
pub data Color { red: F64, green: F64, blue: F64 }

pub fn Color.new(hex: Int) -> Color {
  Color { red: F64(hex >> 16), green: F64((hex >> 8) & 0xff), blue: F64(hex & 0xff) }
}

pub fn between(from: F64, to: F64, amount: F64) -> F64 { from + (to - from) * amount }

pub fn Color.toward(self, other: Color, amount: F64) -> Color {
  Color {
    red: between(@red, other.red, amount),
    green: between(@green, other.green, amount),
    blue: between(@blue, other.blue, amount),
  }
}

pub fn Color.css(self, opacity: F64 = 1.0) -> Text {
  "rgb({@red.round()} {@green.round()} {@blue.round()} / {opacity.to_fixed(2)})"
}

pub fn blend(from: Int, to: Int, amount: F64) -> Text {
  Color(from).toward(Color(to), amount).css()
}
