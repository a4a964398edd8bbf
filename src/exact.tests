test "the usual ways to write a number" {
  expect "{parse("5")}" == "5"
  expect "{parse("+0.5110")}" == "0.511"
  expect "{parse(".5")}" == "0.5"
  expect "{parse("100.")}" == "100"
  expect "{parse("1.2E-4")}" == "0.00012"
  expect "{parse("0012e+2")}" == "1200"
  expect "{parse("-0.0e99")}" == "0"
  expect parse_float("-2.5") == -2.5
}

test "what isn't a number is refused" {
  text =
    each("", ".", "-", "e5", "1e", "1.2.3", "1e2e3", "1e0.5", "--1", "-+1", "nan", "inf", "1,5")
  expect parse(text) fails :malformed
}

test "the limits, and just past them" {
  expect parse("1e25").to_float() == 1e25
  expect parse("1e-60").to_float() == 1e-60
  expect parse("1.{"0".repeat(9000)}").to_float() == 1.0
  expect parse("10000000000000000000000000.1") fails :too_large
  expect parse("1e9223372036854775807") fails :too_large
  expect parse("1.5e-60") fails :too_precise
  expect parse("1e-9223372036854775807") fails :too_precise
  expect parse("-1e-60") fails :negative
  expect parse_float("-2e25") fails :too_large
}

test "digits that a float would lose are kept" {
  expect parse("0.1").units.add(parse("0.2").units) == parse("0.3").units
  expect parse("1.00000000000000000001") != parse("1")
}

type Power = Int where -60 <= it <= 5

test "a number rounds to the float that its text does, and prints as itself" (
  digits: u64,
  power: Power,
) {
  text = "{digits}e{power}"
  expect parse(text).to_float() == text.to_float()
  expect parse("{parse(text)}") == parse(text)
}
