// The two numbers that an instrument reports for a peak.

// A time, or a difference between times, in whatever unit the instrument uses. It's exact, so a
// peak on the very edge of a window is always inside it.
pub type Time = Decimal(6)

// Far beyond any run, and small enough that arithmetic on times can't overflow.
pub const max_time: Time = 1_000_000_000

// Rounds to six places, since some instruments print every digit of a float.
pub fn parse_time(text: Str) -> Time? {
  time = try Time.from_float(try text.to_float(), :half_even)
  if -max_time <= time <= max_time { time } else { none }
}

pub fn format_time(time: Time) -> Text { time.text().without_trailing_zeros() }

// How far from a peak a compound can be and still be hidden in it. The compound may arrive a
// tolerance away from its listed time, and two arrivals a tolerance apart can't be told apart.
pub fn hiding_distance(tolerance: Time) -> Time { tolerance * 2 }

// Only `text` is ever written out, so no digit of an area can change. `value` is for comparisons.
pub type Area { pub readonly text: Text, pub readonly value: F64 }
  claim @text.to_float() is some(number) and (number == 0.0) == (@value == 0.0)

pub fn parse_area(text: Str) -> Area? {
  claim if result is some(area) { area.text == text }
  claim if result is some(area) {
    text.to_float() is some(number) and area.is_zero() == (number == 0.0)
  }

  value = try text.to_float()
  if value < 0.0 { return none }
  Area { text, value }
}

pub fn Area.is_zero(self) -> Bool { @value == 0.0 }

expect parse_time("4.25") == 4.25
expect parse_time("12.345666666666667") == 12.345667
expect parse_time(each("", "4,25", "nan", "inf", "1000000001", "1e300")) is none
expect format_time(10) == "10" and format_time(-0.05) == "-0.05"
expect parse_area("1.2300E+05")?.text == "1.2300E+05"
expect parse_area(each("", "n.a.", "-1", "1,200", "nan", "1e999")) is none
expect parse_area(each("0", "0.000", "-0", "0e5"))?.is_zero() == true
