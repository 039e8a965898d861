// The unit of the times in the names.
import time { NanoDuration }
import ./matching { Span }

pub table Unit | nanoseconds: Int | places: Int {
  ns           | 1                | 9
  us           | 1_000            | 6
  ms           | 1_000_000        | 3
  s            | 1_000_000_000    | 0
}

// The columns agree about how long a second is.
expect Unit.all.all(unit => unit.nanoseconds * 10.pow(unit.places) == 1_000_000_000)

// Converts a limit to this unit. Times differ by whole units, so rounding down loses nothing.
pub fn Unit.limit(self, nanoseconds: Span) -> Span {
  claim every span: Span { (span <= result) == (span * @nanoseconds <= nanoseconds) }

  nanoseconds / @nanoseconds
}

pub type AmountError = malformed | not_whole

// Reads a length of time that may have a sign, such as "-0.025s", as a number of this unit. Unlike
// a limit, an amount can't be rounded, since it's added to times.
pub fn Unit.amount(self, text: Str) -> Int {
  length = NanoDuration.parse(text) catch _ { fail AmountError.malformed }
  if length.ns % @nanoseconds != 0 or splits_a_nanosecond(text) { fail AmountError.not_whole }
  length.ns / @nanoseconds
}

const number_chars = ascii_set("0123456789.")

// `NanoDuration.parse` drops what's finer than a nanosecond, so this looks at each fraction in a
// text that it has accepted.
fn splits_a_nanosecond(text: Str) -> Bool {
  for rest in text.split('.').list()[1..] {
    digits = rest[..rest.bytes.find_where(c => not c.is_digit()) else rest.size]
    symbol = rest[digits.size..].split_in(number_chars).first() else ""
    scale = NanoDuration.parse("1{symbol}") catch _ { panic("a number is followed by a unit") }

    // Long multiplication, from the last digit. No digit of the product may be left behind.
    var carry = 0
    for digit in reverse digits.bytes {
      product = carry + Int(digit - '0') * scale.ns
      if product % 10 != 0 { return true }
      carry = product / 10
    }
  }

  false
}

// Returns a span in seconds, exactly, as in "1.25s".
pub fn Unit.seconds(self, span: Int) -> Text {
  per_second = 10.pow(@places)
  fraction = span % per_second
  if fraction == 0 { return "{span / per_second}s" }
  "{span / per_second}.{fraction.zero_pad(@places).trim_end_chars("0")}s"
}

// Returns an amount in seconds, exactly, as in "+1.25s". Zero has no sign.
pub fn Unit.signed_seconds(self, amount: Int) -> Text {
  sign = if amount < 0 { "-" } else if amount > 0 { "+" } else { "" }
  "{sign}{@seconds(amount.abs())}"
}

expect Unit.ms.limit(1_999_999) == 1
expect Unit.ns.seconds(10_000_000_001) == "10.000000001s"
expect Unit.us.seconds(1_250_000) == "1.25s"
expect Unit.ms.seconds(20_000) == "20s"
expect Unit.s.seconds(0) == "0s"
expect Unit.ms.signed_seconds(-25) == "-0.025s"
expect Unit.us.signed_seconds(1_250_000) == "+1.25s"
expect Unit.ns.signed_seconds(0) == "0s"
