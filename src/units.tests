test "an amount is written like a tolerance, and may have a sign" {
  expect Unit.ms.amount(each("-25ms", "-0.025s", "-25000us", "-25000µs", "-.02s5.ms")) == -25
  expect Unit.s.amount(each("+1h30m", "1.5h", "1h29.5m30s", "1.5000000000000000000000h")) == 5400
  expect Unit.us.amount(each("0", "-0", "+0s", "-0.0ns")) == 0
  expect Unit.ns.amount("0.00000000005m") == 3
  expect Unit.ns.amount("0.0000000000025h") == 9
  expect Unit.ms.amount(
    each("", "-", "25", "ms", "--25ms", "1s-5ms", " 1s", "1e3s", "1d", "1.5")
  ) fails AmountError.malformed
}

test "any number of nanoseconds reads back" (count: Int) {
  expect Unit.ns.amount("{count}ns") == count
  expect Unit.ns.amount("{NanoDuration { ns: count }}") == count
}

test "an amount is never rounded" {
  expect Unit.ms.amount(each("2500us", "-2500us", "0.0005s", "1s1ns")) fails AmountError.not_whole
  finer = each("0.5ns", "-1.5ns", "1.0001µs", "1.5h1.0000000001s", "1.000000000000000000000001s")
  expect each(Unit.all).amount(finer) fails AmountError.not_whole
}

type Places = Int where 1 <= it <= 15

test "a fraction is taken just if it's a whole number of the unit" (
  unit: Unit,
  digits: u16,
  places: Places,
) {
  (symbol, scale): (Str, Int) = each(("us", 1_000), ("s", 10.pow(9)), ("h", 3600 * 10.pow(9)))
  power = 10.pow(places)
  text = "{digits / power}.{(digits % power).zero_pad(places)}{symbol}"
  (above, below) = (i128(digits) * scale, i128(power) * unit.nanoseconds)
  if above % below == 0 {
    expect unit.amount(text) == above / below
  } else {
    expect unit.amount(text) fails AmountError.not_whole
  }
}
