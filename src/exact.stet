// Decimal numbers, kept exactly as the user wrote them. Whether daughters outweigh their parent
// can't be left to floats, in which 0.1 + 0.2 is more than 0.3.
import big { Nat }

// These limits keep every product in the kinematics clear of a float's overflow and underflow.
const places = 60
const max_power = 25

const largest: Nat = power_of_ten(places + max_power)

// A number that isn't negative, as a count of units of 1e-60.
pub data Exact { units: Nat }

pub table Problem | message: Str {
  malformed       | "isn't a number"
  negative        | "is negative"
  too_large       | "is larger than 1e25"
  too_precise     | "has more than 60 decimal places"
}

fn power_of_ten(power: Size) -> Nat { Nat.from_u64(10).pow(power) }

// Reads a number such as 5, 0.511 or 1.2e-4.
pub fn parse(text: Str) -> Exact {
  (is_negative, size) = parse_with_sign(text)
  if is_negative and not size.is_zero() { fail Problem.negative }
  size
}

// Reads a number of either sign, within the same limits, and rounds it to a float.
pub fn parse_float(text: Str) -> F64 {
  (is_negative, size) = parse_with_sign(text)
  if is_negative and not size.is_zero() { -size.to_float() } else { size.to_float() }
}

fn parse_with_sign(text: Str) -> (Bool, Exact) {
  is_negative = text.starts_with("-")
  unsigned = text.trim_prefix(if is_negative { "-" } else { "+" }).lower_ascii()
  (mantissa, exponent_text) = unsigned.cut('e')
  exponent = (exponent_text else "0").to_int() else fail Problem.malformed
  (whole, after_point) = mantissa.cut('.')
  digits = "{whole}{after_point else ""}"
  if digits.is_empty() or not digits.bytes.all(byte => byte.is_digit()) { fail Problem.malformed }

  first = digits.bytes.find_where(byte => byte != '0')
    else return (is_negative, Exact { units: Nat.zero() })

  significant = digits.trim_chars("0")

  // Written out in full, the count of units has this many digits.
  length = i128(exponent) + whole.size - first + places
  if length > places + max_power + 1 { fail Problem.too_large }
  if length < significant.size { fail Problem.too_precise }

  leading = Nat.parse_decimal(significant) else panic("the digits were checked and counted")
  units = leading.mul(power_of_ten(Size(length - significant.size)))
  if units.compare(largest) > 0 { fail Problem.too_large }
  (is_negative, Exact { units })
}

pub fn Exact.is_zero(self) -> Bool { @units.is_zero() }

// Returns the nearest float.
pub fn Exact.to_float(self) -> F64 {
  "{@units}e-{places}".to_float() else panic("a sum of a table's numbers fits in a float")
}

// Shows every digit, so that two numbers that differ never look the same.
pub Exact is Shown {
  fn text(self) -> Text {
    digits = @units.decimal().pad_start(places + 1, '0')
    point = digits.size - places
    "{digits[..point]}.{digits[point..]}".without_trailing_zeros()
  }
}
