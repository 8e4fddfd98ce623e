expect Fraction.parse("-0.125") == Fraction(-1, 8)
expect Fraction.parse("-.5") == Fraction(-1, 2)
expect Fraction.parse("6/8") == Fraction(3, 4)

test "text that isn't a number is refused" {
  text = each("", ".", "-", "1/0", "1/", "/2", "1/2/3", "1.2.3", ".-5", "0.5/2", " 1")
  expect Fraction.parse(text) is none
}

expect Fraction.parse("-1.2345e-05") == Fraction(-2469, 200_000_000)
expect Fraction.parse("4.8E-1") == Fraction(12, 25)
expect Fraction.parse("3e+2") == Fraction(300)
expect Fraction.parse("1e3") == Fraction(1000)
expect Fraction.parse("-.5e0001") == Fraction(-5)
expect Fraction.parse("2.e-0") == Fraction(2)

test "an exponent is exact, however far it moves the point" {
  zeros = "0".repeat(9999)
  expect "{Fraction.parse("7e9999") else panic("refused")}" == "7{zeros}"
  expect "{Fraction.parse("7e-9999") else panic("refused")}" == "7/1{zeros}"
}

test "an exponent is an optional sign and one to four digits, after a decimal" {
  text = each(
    "1e",
    "e5",
    "1e2.5",
    "1e10000",
    "1/2e3",
    "1e3/2",
    "1e00001",
    "1e-10000",
    "1e+",
    "1e+-2",
    ".e1",
    "-e1",
    "1e2e3",
    "1E2e3",
    "1e2E3",
    "1e 2",
    "1e2 ",
    "1e1_0",
    "1e0x1",
  )

  expect Fraction.parse(text) is none
}
