import json

fn are_close(a: Str, b: Str, amount: Amount) -> Bool {
  (x, y) = (json.normalize(a), json.normalize(b))
  expect is_within(x, y, amount) == is_within(y, x, amount)
  is_within(x, y, amount)
}

expect ["0", "007", "0.10", "9".repeat(40)].all(text => Amount.of(text) is not none)

test "an amount is up to 40 characters of digits, with at most a point between them" {
  text: Text = each("", ".", "1.", ".5", "-1", "+1", "1e3", "1.2.3", "1_0", "0." + "1".repeat(39))
  expect Amount.of(text) is none
}

expect are_close("1", "1.1", "0.10") and not are_close("1", "1.10000000000000000001", "0.10")
expect are_close("-0.05", "0.05", "0.1") and not are_close("-0.05", "0.051", "0.1")
expect are_close("-0", "0.0", "0") and not are_close("9007199254740993", "9007199254740992", "0.9")

test "an exponent may be of any size" {
  power: Text =
    each("999999999", "{far}", "{far + 1}", "{2 * far}", "{Int.max_value()}", "9".repeat(50))
  most = "9".repeat(40)
  expect are_close("1e{power}", "1.0e{power}", "0")
  for other in ["1", "2e{power}", "-1e{power}", "10e{power}", "0.1e{power}", "1e{power}0"] {
    expect not are_close("1e{power}", other, most)
  }

  for other in ["0", "2e-{power}", "-1e-{power}", "10e-{power}", "0.1e-{power}", "1e-{power}0"] {
    expect are_close("1e-{power}", other, "0.{"0".repeat(37)}1")
    expect not are_close("1e-{power}", other, "0")
  }

  expect are_close("1e-{power}", "0.1", "0.1") and not are_close("-1e-{power}", "0.1", "0.1")
}

test "a borrow is carried through any number of digits" {
  expect are_close("1e5000", "9".repeat(5000), "1")
  expect not are_close("1e5000", "9".repeat(5000), "0.999")
}

type Mantissa = Int where -1100 <= it <= 1100
type Shift = Int where 0 <= it <= 30

// Its value is `mantissa` times 10 to the power of `shift` - 15.
data Sample { mantissa: Mantissa, shift: Shift }

fn Sample.units(self) -> i128 {
  var units = i128(@mantissa)
  for _ in 0..@shift { units *= 10 }
  units
}

test "it agrees with whole numbers, at the limit and on both sides" (
  a: Sample,
  b: Sample,
  c: Sample,
) {
  gap = max(a.units() - b.units(), b.units() - a.units())
  for limit in [gap - 1, gap, gap + 1, c.units()].filter(limit => limit >= 0) {
    digits = "{limit}".pad_start(39, '0')
    amount = "{digits[..24]}.{digits[24..]}"
    expect are_close("{a.units()}e-15", "{b.units()}e-15", amount) == (gap <= limit)
  }
}
