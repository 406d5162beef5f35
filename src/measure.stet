// Lengths, kept in exact eighths of an inch, and written as quilters write them.

// A length. It's read and written in inches, so `Eighths(20)` is "2 1/2".
pub type Eighths = distinct Int

pub const inch: Eighths = 8
pub const yard: Eighths = inch * 36

pub Eighths is Shown {
  fn text(self) -> Text {
    claim spells(result, Int(self), per_unit: 8)

    write_in(inch, self)
  }
}

pub Eighths is FromText {
  is_number = true
  misfit = "must be inches in whole eighths, such as 2.5 or \"2 1/2\""
  fn read(text: Str) -> Eighths? {
    claim if result is some(length) { spells(text, Int(length), per_unit: 8) }

    read_in(inch, text)
  }
}

// A length that's read and written in yards, as the shop measures it.
pub data Yards { length: Eighths }

pub Yards is Shown {
  fn text(self) -> Text {
    claim spells(result, Int(@length), per_unit: 36 * 8)

    write_in(yard, @length)
  }
}

pub Yards is FromText {
  misfit = "must be yards that come to whole eighths of an inch, such as 1/4"
  fn read(text: Str) -> Yards? {
    claim if result is some(yards) { spells(text, Int(yards.length), per_unit: 36 * 8) }

    Yards { length: try read_in(yard, text) }
  }
}

// Whether someone who reads `text` gets exactly this many eighths of an inch.
pub spec fn spells(text: [u8], eighths: Int, per_unit: Int) -> Bool {
  (whole, above, below) = parts_of(text) else return false
  below > 0 and (eighths - whole * per_unit) * below == above * per_unit
}

// The eighths of an inch that someone reads `text` as, or 0 if it isn't a length.
pub spec fn eighths_in(text: [u8], per_unit: Int) -> Int {
  claim every eighths: Int {
    if spells(text, eighths, per_unit) { result == eighths }
  }

  (whole, above, below) = parts_of(text) else return 0
  if below > 0 { whole * per_unit + above * per_unit / below } else { 0 }
}

// The whole part, numerator and denominator of "2", "2.5", "5/2" or "2 1/2".
spec fn parts_of(text: [u8]) -> (Int, Int, Int)? {
  if text.cut('.') is (whole, some(places)) {
    return (try number_of(whole), try number_of(places), Int(10).power(places.size))
  }

  (before, some(below)) = text.cut('/') else return (try number_of(text), 0, 1)
  (whole, some(above)) =
    before.cut(' ') else return (0, try number_of(before), try number_of(below))
  (try number_of(whole), try number_of(above), try number_of(below))
}

spec fn number_of(digits: [u8]) -> Int? {
  if digits.size == 0 or any c in digits { c is not '0'..='9' } { return none }
  value_of_digits(digits, 10)
}

// Writes a whole number, a fraction in its lowest terms, or both.
fn write_in(unit: Eighths, length: Eighths) -> Text {
  require unit > 0 and length >= 0
  claim spells(result, Int(length), Int(unit))

  (whole, rest) = (length / unit, Int(length % unit))
  if rest == 0 { return "{whole}" }
  common = rest.gcd(Int(unit))
  spec above = rest / common
  spec below = Int(unit) / common
  prove above * common == rest and below * common == Int(unit)
  prove (Int(length) - whole * Int(unit)) * below == above * Int(unit)
  fraction = "{rest / common}/{Int(unit) / common}"
  prove fraction.bytes == decimal(above) + "/" + decimal(below)
  proof decimal_back(above)
  proof decimal_back(below)
  proof decimal_back(whole)
  if whole == 0 { fraction } else { "{whole} {fraction}" }
}

// Reads "2", "2.5", "5/2" or "2 1/2". Nothing is rounded, so it's none for a length that isn't a
// whole number of eighths of an inch.
fn read_in(unit: Eighths, text: Str) -> Eighths? {
  claim if result is some(length) { spells(text, Int(length), Int(unit)) }

  number = try read_mixed_number(text)
  scaled = try number.numerator.checked_mul(Int(unit))
  if scaled % number.denominator != 0 { return none }
  Eighths(try number.whole.checked_mul(Int(unit))?.checked_add(scaled / number.denominator))
}

type MixedNumber { whole: Int = 0, numerator: Int = 0, denominator: Int = 1 } where denominator > 0

fn read_mixed_number(text: Str) -> MixedNumber? {
  claim if result is some(number) {
    parts_of(text) is some((whole, above, below))
      and whole == number.whole
      and below > 0
      and above * number.denominator == number.numerator * below
  }

  if text.cut('.') is (whole, some(places)) {
    (numerator, denominator) = try read_places(places)
    return MixedNumber { whole: try read_digits(whole), numerator, denominator }
  }

  (before, some(below)) = text.cut('/') else return MixedNumber { whole: try read_digits(text) }
  denominator = try read_digits(below)
  if denominator == 0 { return none }
  match before.cut(' ') {
    (whole, some(above)) => MixedNumber {
      whole: try read_digits(whole),
      numerator: try read_digits(above),
      denominator,
    }
    (above, none) => MixedNumber { numerator: try read_digits(above), denominator }
  }
}

// Reads what follows a decimal point, as a numerator and a denominator.
fn read_places(places: Str) -> (Int, Int)? {
  claim if result is some((numerator, denominator)) {
    denominator > 0
      and number_of(places) is some(above)
      and above * denominator == numerator * Int(10).power(places.size)
  }

  // Trailing zeros change nothing, and there may be more of them than an Int has room for.
  var digits = places
  while digits.size > 1 and digits.ends_with("0") {
    invariant if number_of(digits) is some(short) {
      number_of(places) is some(long)
        and long * Int(10).power(digits.size) == short * Int(10).power(places.size)
    }

    digits = digits[..digits.size - 1]
  }

  var denominator = 1
  for _ in digits.bytes { denominator = try denominator.checked_mul(10) }
  (try read_digits(digits), denominator)
}

fn read_digits(text: Str) -> Int? { Int.of(try text.to_u64()) }
