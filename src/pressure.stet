// Pressures are whole pascals above the open air's. People read and write them in kilopascals.

// The tank's fixed-point numbers are sized for this, which is ten atmospheres.
pub const highest = 1_000_000

pub type Pressure = Int where 0 <= it <= highest

// The gap between the pressures that a regulator can be set to.
pub type Step = Int where 1 <= it <= highest

type Kilopascals = Decimal(3)

// Returns none unless the text is a number of kilopascals that makes a Pressure, with no rounding.
pub fn parse(text: Str) -> Pressure? {
  kilopascals = try Kilopascals.read(text)
  Pressure.of(kilopascals.units)
}

pub fn in_kpa(pressure: Pressure) -> Text {
  Kilopascals.units(pressure).text().without_trailing_zeros()
}

test "a pressure is read exactly, or not at all" {
  expect parse("0") == 0 and parse("0.001") == 1 and parse("4.25") == 4250
  expect parse("1000") == highest
  expect parse(each("", "-0.001", "1000.001", "0.0005", "4kPa", "1e99")) is none
}

test "a printed pressure reads back the same" (pressure: Pressure) {
  expect parse(in_kpa(pressure)) == pressure
}
