// Decides exactly whether two numbers are close. A number may have a million digits, or an exponent
// that long, so the work is done on the digits that are written, and never on the zeros between.

// No line can hold enough digits to bridge this many places.
const far = 1_000_000_000_000_000

pub type Amount = Text where it.size <= 40 and is_plain_decimal(it)

fn is_plain_decimal(text: Str) -> Bool {
  (whole, fraction) = text.cut('.')
  is_digits(whole) and if fraction is some(digits) { is_digits(digits) } else { true }
}

fn is_digits(text: Str) -> Bool {
  not text.is_empty() and text.bytes.all(byte => byte.is_digit())
}

// Whether `a` and `b`, spelled as `fields.parse` spells them, are at most `amount` apart.
pub fn is_within(a: Str, b: Str, amount: Amount) -> Bool {
  claim result or a != b

  if a == b { return true }

  // Two different numbers aren't close if either has a huge exponent, and of a number with a hugely
  // negative one, only the sign matters. So any stand-ins will do that keep the two different.
  (x, y, limit) = (Number(a, 2 * far), Number(b, 3 * far), Number(amount, far))
  not is_positive([(1, x), (-1, y), (-1, limit)])
    and not is_positive([(-1, x), (1, y), (-1, limit)])
}

// The last digit counts units of 10 to the power `lowest_place`.
type Number { sign: Int, digits: Text, lowest_place: Int }

// `stand_in` replaces the size of an exponent that's beyond `far`.
fn Number.new(text: Str, stand_in: Int) -> Number {
  (mantissa, written_exponent) = text.cut('e')
  (whole, written_fraction) = mantissa.trim_prefix("-").cut('.')
  (exponent, fraction) = (written_exponent else "0", written_fraction else "")
  power = if exponent.to_int() is some(exact) and -far <= exact <= far {
    exact
  } else {
    sign_of(exponent) * stand_in
  }

  Number { sign: sign_of(mantissa), digits: whole + fraction, lowest_place: power - fraction.size }
}

fn sign_of(text: Str) -> Int {
  if text.starts_with("-") { -1 } else { 1 }
}

fn Number.highest_place(self) -> Int { @lowest_place + @digits.size - 1 }

fn Number.signed_digit(self, place: Int) -> Int {
  if place < @lowest_place or place > @highest_place() { return 0 }
  @sign * Int(@digits[@highest_place() - place] - '0')
}

// The highest place below `place` that has a written digit.
fn Number.next_place(self, place: Int) -> Int? {
  if @lowest_place < place { min(@highest_place(), place - 1) } else { none }
}

// Adds or subtracts each number, from the highest place down, until the sum's sign is certain.
fn is_positive(terms: [(Int, Number); 3]) -> Bool {
  var sum = 0, place = Int.max_value()

  // What's left of each term is less than one unit of `place`.
  while sum.abs() < terms.size {
    place = if sum != 0 {
      place - 1
    } else {
      terms.filter_map(((_, number)) => number.next_place(place)).max() else return false
    }

    sum = sum * 10 + terms.sum(((sign, number)) => sign * number.signed_digit(place))
  }

  sum > 0
}
