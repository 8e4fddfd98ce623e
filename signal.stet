// What each operation does to a stream, in the textbook's terms. The claims are stated in these
// words. None of this is compiled, and its arithmetic is exact.

// A stream of fractions, over one denominator. It's silent before its first sample and after its
// last, and the operations below keep all of their output, however long.
pub spec data Signal { numerators: [Int], denominator: Int }

// A place in a stream, which may be any whole number.
pub spec data Position { n: Int }

pub spec fn item(numbers: [Int], n: Int) -> Int {
  if 0 <= n < numbers.size { numbers[n] } else { 0 }
}

// Returns the numerator of sample n.
pub spec fn Signal.at(self, n: Int) -> Int { item(@numerators, n) }

// y[n] = left[n] + right[n]
pub spec fn added(left: Signal, right: Signal) -> Signal {
  claim result.denominator == left.denominator * right.denominator
  claim every at: Position {
    result.at(at.n) == left.at(at.n) * right.denominator + right.at(at.n) * left.denominator
  }

  size = max(left.numerators.size, right.numerators.size)
  Signal {
    numerators: range_list(0, size)
      .map(n => left.at(n) * right.denominator + right.at(n) * left.denominator),
    denominator: left.denominator * right.denominator,
  }
}
