// What each operation does to a stream, in the textbook's terms. The claims are stated in these
// words. None of this is compiled, and its arithmetic is exact.

import ./fraction { Fraction }

// A stream of fractions, over one denominator. It's silent before its first sample and after its
// last, and the operations below keep all of their output, however long.
pub spec data Signal { numerators: [Int], denominator: Int } where denominator > 0

// A place in a stream, which may be any whole number.
pub spec data Position { n: Int }

pub spec fn item(numbers: [Int], n: Int) -> Int {
  if 0 <= n < numbers.size { numbers[n] } else { 0 }
}

// Returns the numerator of sample n.
pub spec fn Signal.at(self, n: Int) -> Int { item(@numerators, n) }

// y[n] = left[n] + right[n]
pub spec fn added(left: Signal, right: Signal) -> Signal {
  claim result.denominator == left.denominator * right.denominator
  claim every at: Position {
    result.at(at.n) == left.at(at.n) * right.denominator + right.at(at.n) * left.denominator
  }

  size = max(left.numerators.size, right.numerators.size)
  Signal {
    numerators: range_list(0, size)
      .map(n => left.at(n) * right.denominator + right.at(n) * left.denominator),
    denominator: left.denominator * right.denominator,
  }
}

// y[n] = x[n - count]
pub spec fn delayed(x: Signal, count: Int) -> Signal {
  claim result.denominator == x.denominator
  claim if count >= 0 {
    every at: Position { result.at(at.n) == x.at(at.n - count) }
  }

  numerators = range_list(0, x.numerators.size + count).map(n => x.at(n - count))
  Signal { numerators, denominator: x.denominator }
}

// y[n] = x[n * factor]
pub spec fn downsampled(x: Signal, factor: Int) -> Signal {
  claim result.denominator == x.denominator
  claim if factor >= 1 {
    every at: Position { result.at(at.n) == x.at(at.n * factor) }
  }

  numerators = range_list(0, x.numerators.size).map(n => x.at(n * factor))
  Signal { numerators, denominator: x.denominator }
}

// y[n] = x[n / factor] if factor divides n, or else 0
pub spec fn upsampled(x: Signal, factor: Int) -> Signal {
  claim result.denominator == x.denominator
  claim if factor >= 1 {
    every at: Position { result.at(at.n) == spread(x, factor, at.n) }
  }

  numerators = range_list(0, x.numerators.size * factor).map(n => spread(x, factor, n))
  Signal { numerators, denominator: x.denominator }
}

pub spec fn spread(x: Signal, factor: Int, n: Int) -> Int {
  if factor >= 1 and n.floor_mod(factor) == 0 { x.at(n.floor_div(factor)) } else { 0 }
}

// y[n] = weight * x[n]
pub spec fn scaled(x: Signal, weight: Fraction) -> Signal {
  claim result.denominator == weight.denominator.value() * x.denominator
  claim every at: Position { result.at(at.n) == weight.numerator.value() * x.at(at.n) }

  Signal {
    numerators: x.numerators.map(numerator => weight.numerator.value() * numerator),
    denominator: weight.denominator.value() * x.denominator,
  }
}

// y[n] = weights[0] x[n] + weights[1] x[n-1] + …
pub spec fn filtered(x: Signal, weights: [Fraction]) -> Signal {
  last = weights.last() else return silence()
  lag = weights.size - 1
  added(filtered(x, weights[..lag]), scaled(delayed(x, lag), last))
}

pub spec fn silence() -> Signal { Signal { numerators: [], denominator: 1 } }

// Whether a list holds the first samples of a stream.
pub spec fn Signal.starts_with(self, samples: [Fraction]) -> Bool {
  every n, sample in samples { sample.stands_for(@at(n), @denominator) }
}

// Whether a stream is just these samples, with silence around them.
pub spec fn Signal.is_list(self, samples: [Fraction]) -> Bool {
  @numerators.size == samples.size and @starts_with(samples)
}

// Whether two streams have the same value at every position.
pub spec fn same_samples(a: Signal, b: Signal) -> Bool {
  every at: Position { a.at(at.n) * b.denominator == b.at(at.n) * a.denominator }
}

// y[n] = -x[n]
pub spec fn negated(x: Signal) -> Signal {
  claim result.denominator == x.denominator
  claim every at: Position { result.at(at.n) == -x.at(at.n) }

  Signal { numerators: x.numerators.map(numerator => -numerator), denominator: x.denominator }
}

// x[position] = 1, and every other sample is 0
pub spec fn impulse_at(position: Int) -> Signal {
  opaque

  claim result.denominator == 1
  claim if position >= 0 {
    every at: Position {
      result.at(at.n) == if at.n == position { 1 } else { 0 }
    }
  }

  numerators = range_list(0, position + 1).map(n => if n == position { 1 } else { 0 })
  Signal { numerators, denominator: 1 }
}

// Whether every sample from `position` on is 0.
pub spec fn Signal.is_silent_from(self, position: Int) -> Bool {
  every at: Position {
    if at.n >= position { @at(at.n) == 0 }
  }
}

pub spec fn magnitude(number: Int) -> Int { max(number, -number) }

// Whether every sample is between -1 and 1.
pub spec fn Signal.is_in_range(self) -> Bool {
  every at: Position { magnitude(@at(at.n)) <= @denominator }
}

// Returns a number with the sign of |sample n| - limit.
pub spec fn Signal.excess(self, n: Int, limit: Fraction) -> Int {
  magnitude(@at(n)) * limit.denominator.value() - limit.numerator.value() * @denominator
}
