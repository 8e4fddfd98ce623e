// Divisors of whole numbers of any size, for claims. None of this is compiled.

part proofs/divisors

// Any whole number, where `every n: Int` would cover only 64 bits.
pub spec data Whole { value: Int }

pub spec fn divides(divisor: Int, number: Int) -> Bool {
  opaque

  quotient(number, divisor) * divisor == number
}

pub spec fn quotient(number: Int, divisor: Int) -> Int {
  opaque

  if divisor == 0 { 0 } else { number / divisor }
}

// The greatest common divisor, by Euclid's algorithm.
pub spec fn gcd_of(a: Int, b: Int) -> Int {
  opaque

  decreases max(b, -b)

  claim result >= 0 and (result == 0) == (a == 0 and b == 0)

  if b == 0 { max(a, -a) } else { gcd_of(b, a % b) }
}
