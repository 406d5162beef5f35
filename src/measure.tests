import json

test "inches are read as decimals, fractions or mixed numbers" {
  expect Eighths.read(each("2.5", "2.500", "5/2", "2 1/2", "2 4/8")) == Eighths(20)
  expect Eighths.read("0.125") == Eighths(1) and Eighths.read("40") == Eighths(320)
}

test "a decimal may have as many places as a database prints" {
  expect Yards.read("0.25000000000000000000") == Yards { length: yard / 4 }
  expect Eighths.read("2.50000000000000000000") == Eighths(20)
}

test "a length that isn't whole eighths is refused, and not rounded" {
  expect Eighths.read(each("2.1", "1/3", "1/16", "0.1250001")) is none
}

test "other text is refused" {
  expect Eighths.read(
    each("", " ", "-1", "+1", "1/0", "1/", "/2", "2.", "1 2", "1.5/2", "2-1/2", "1e2")
  ) is none
  expect Eighths.read(each("9223372036854775807", "9223372036854775807/8", "99999999999999999999"))
    is none
}

test "no text makes the reader panic" (text: Text) {
  if Eighths.read(text) is some(length) { expect length >= 0 }
}

test "lengths are written in lowest terms" {
  expect [0, 2, 8, 23].map(n => "{Eighths(n)}") == ["0", "1/4", "1", "2 7/8"]
  expect [36, 96, 288, 468].map(n => "{Yards { length: Eighths(n) }}")
    == ["1/8", "1/3", "1", "1 5/8"]
}

test "what's written reads back" (count: u32) {
  length = Eighths(count)
  expect Eighths.read("{length}") == length
  expect Yards.read("{Yards { length }}") == Yards { length }
}

// The claims would let a reader refuse everything.
test "any length is accepted in each of its forms, however it's padded or scaled" (
  count: u32,
  zeros: u8,
  factor: u16,
) {
  (whole, rest, padding) = (Int(count) / 8, Int(count) % 8, "0".repeat(Int(zeros)))
  scale = Int(factor) + 1
  for text in [
    "{padding}{whole}.{(rest * 125).zero_pad(3)}{padding}",
    "{padding}{Int(count) * scale}/{padding}{8 * scale}",
    "{whole} {rest * scale}/{8 * scale}",
  ] {
    expect Eighths.read(text) == Eighths(count)
    expect Yards.read(text) == Yards { length: Eighths(count) * 36 }
  }
}

test "JSON may have inches as a number or as text, and is sent text" {
  expect json.decode<List<Eighths>>(`[2.5, "2 1/2", 3]`) == [Eighths(20), Eighths(20), Eighths(24)]
  expect json.encode([Eighths(20), Eighths(24)]) == `["2 1/2","3"]`
}
