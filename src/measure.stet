// Lengths, kept in exact eighths of an inch, and written as quilters write them.

// A length. It's read and written in inches, so `Eighths(20)` is "2 1/2".
pub type Eighths = distinct Int

pub const inch: Eighths = 8
pub const yard: Eighths = inch * 36

pub Eighths is Shown {
  fn text(self) -> Text { write_in(inch, self) }
}

pub Eighths is FromText {
  is_number = true
  misfit = "must be inches in whole eighths, such as 2.5 or \"2 1/2\""
  fn read(text: Str) -> Eighths? { read_in(inch, text) }
}

// A length that's read and written in yards, as the shop measures it.
pub data Yards { length: Eighths }

pub Yards is Shown {
  fn text(self) -> Text { write_in(yard, @length) }
}

pub Yards is FromText {
  misfit = "must be yards that come to whole eighths of an inch, such as 1/4"
  fn read(text: Str) -> Yards? { Yards { length: try read_in(yard, text) } }
}

// Writes a whole number, a fraction in its lowest terms, or both.
fn write_in(unit: Eighths, length: Eighths) -> Text {
  require unit > 0 and length >= 0

  (whole, rest) = (length / unit, Int(length % unit))
  if rest == 0 { return "{whole}" }
  common = rest.gcd(Int(unit))
  fraction = "{rest / common}/{Int(unit) / common}"
  if whole == 0 { fraction } else { "{whole} {fraction}" }
}

// Reads "2", "2.5", "5/2" or "2 1/2". Nothing is rounded, so it's none for a length that isn't a
// whole number of eighths of an inch.
fn read_in(unit: Eighths, text: Str) -> Eighths? {
  number = try read_mixed_number(text)
  scaled = try number.numerator.checked_mul(Int(unit))
  if scaled % number.denominator != 0 { return none }
  Eighths(try number.whole.checked_mul(Int(unit))?.checked_add(scaled / number.denominator))
}

type MixedNumber { whole: Int = 0, numerator: Int = 0, denominator: Int = 1 } where denominator > 0

fn read_mixed_number(text: Str) -> MixedNumber? {
  if text.cut('.') is (whole, some(places)) {
    var denominator = 1
    for _ in places.bytes { denominator = try denominator.checked_mul(10) }
    return MixedNumber {
      whole: try read_digits(whole),
      numerator: try read_digits(places),
      denominator,
    }
  }

  (before, some(below)) = text.cut('/') else return MixedNumber { whole: try read_digits(text) }
  denominator = try read_digits(below)
  if denominator == 0 { return none }
  match before.cut(' ') {
    (whole, some(above)) => MixedNumber {
      whole: try read_digits(whole),
      numerator: try read_digits(above),
      denominator,
    }
    (above, none) => MixedNumber { numerator: try read_digits(above), denominator }
  }
}

fn read_digits(text: Str) -> Int? { Int.of(try text.to_u64()) }
