// The unit of the times in the names.
import ./matching { Span }

pub table Unit | nanoseconds: Int | places: Int {
  ns           | 1                | 9
  us           | 1_000            | 6
  ms           | 1_000_000        | 3
  s            | 1_000_000_000    | 0
}

// The columns agree about how long a second is.
expect Unit.all.all(unit => unit.nanoseconds * 10.pow(unit.places) == 1_000_000_000)

// Converts a limit to this unit. Times differ by whole units, so rounding down loses nothing.
pub fn Unit.limit(self, nanoseconds: Span) -> Span {
  claim every span: Span { (span <= result) == (span * @nanoseconds <= nanoseconds) }

  nanoseconds / @nanoseconds
}

// Returns a span in seconds, exactly, as in "1.25s".
pub fn Unit.seconds(self, span: Int) -> Text {
  per_second = 10.pow(@places)
  fraction = span % per_second
  if fraction == 0 { return "{span / per_second}s" }
  "{span / per_second}.{fraction.zero_pad(@places).trim_end_chars("0")}s"
}

expect Unit.ms.limit(1_999_999) == 1
expect Unit.ns.seconds(10_000_000_001) == "10.000000001s"
expect Unit.us.seconds(1_250_000) == "1.25s"
expect Unit.ms.seconds(20_000) == "20s"
expect Unit.s.seconds(0) == "0s"
