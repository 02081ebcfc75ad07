// Exact fractions, so that rounding never decides where a shot goes.

// A fraction isn't kept in its lowest terms, so compare sizes with `is_below` and not with `==`.
pub data Fraction { top: Int, bottom: Int } where bottom > 0

pub fn Fraction.new(top: Int, bottom: Int = 1) -> Fraction {
  require bottom != 0

  if bottom > 0 { Fraction { top, bottom } } else { Fraction { top: -top, bottom: -bottom } }
}

pub fn Fraction.is_below(self, other: Fraction) -> Bool {
  @top * other.bottom < other.top * @bottom
}

pub fn Fraction.is_whole(self) -> Bool { @top % @bottom == 0 }

// This rounds, so it's only for drawing.
pub fn Fraction.to_float(self) -> F64 { F64(@top) / F64(@bottom) }

// Writes the fraction as a pupil would, as in "7 1/2".
pub fn Fraction.mixed_number(self) -> Text {
  require @top >= 0

  whole = @top / @bottom
  rest = @top % @bottom
  if rest == 0 { return "{whole}" }

  common = rest.gcd(@bottom)
  part = "{rest / common}/{@bottom / common}"
  if whole == 0 { part } else { "{whole} {part}" }
}
