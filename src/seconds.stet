// Times are whole ticks of the simulation. People read and write them in seconds.

pub const ticks_per_second = 50
pub const tick_time = 1s / ticks_per_second

// A time or a length of time that a show gives, which is at most a day. The show may last longer.
pub type Ticks = Int where 0 <= it <= 86_400 * ticks_per_second

type Seconds = Decimal(1)

// Returns none unless the text is a number of seconds that makes Ticks, with no rounding.
pub fn parse(text: Str) -> Ticks? {
  tenths = (try Seconds.read(text)).units
  Ticks.of(try tenths.checked_mul(ticks_per_second / 10))
}

pub fn in_seconds(ticks: Int) -> Text {
  tenths = ticks * 10 / ticks_per_second
  "{tenths / 10}.{tenths % 10} s"
}

// Two decimal places are enough for any tick.
pub fn exact(ticks: Int) -> Text {
  hundredths = ticks * (100 / ticks_per_second)
  "{hundredths / 100}.{(hundredths % 100).zero_pad(2)}"
}

test "an exact time always has two decimal places" {
  expect exact(0) == "0.00" and exact(1) == "0.02" and exact(95) == "1.90"
  expect exact(4_320_049) == "86400.98"
}

test "seconds are read exactly, or not at all" {
  expect parse("0") == 0 and parse("0.1") == 5 and parse("4.5") == 225
  expect parse("86400") == 4_320_000
  expect parse(each("", "-0.1", "86400.1", "0.02", "1.25", "5s", "1:30", "9e17", "1e99")) is none
}

test "a printed time reads back rounded down to a tenth" (ticks: Ticks) {
  expect parse(in_seconds(ticks).trim_suffix(" s")) == ticks - ticks % 5
}
