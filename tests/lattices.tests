// Each step of a lattice uses both results of the last, so as chains it doubles with every step.
// These are built on tables, which stay as small as the filters that they stand for.

import multirate { Fraction, Polyphase, delay, filter, fraction_filter, identity, samples }
import random
import ./helpers { random_samples }

// Returns the upper and the lower band.
fn lattice(gains: [Fraction]) -> (Polyphase, Polyphase) {
  var upper = identity().reduce(), lower = delay(1).reduce()
  for step, gain in gains {
    k = fraction_filter([gain]).reduce()
    late = if step == 0 { lower } else { lower.then(delay(2).reduce()) }
    (upper, lower) = (upper.minus(late.then(k)), late.plus(upper.then(k)))
  }

  (upper, lower)
}

// Returns 1/2, 1/3, 1/4 and so on.
fn falling_gains(steps: Size) -> List<Fraction> {
  List.filled_by(steps, step => Fraction(1, step + 2))
}

fn filter_weights(table: Polyphase) -> List<Fraction> { table.run_with_tail(samples([1])) }

test "a lattice of 2 steps is a pair of filters with 4 weights" {
  (upper, lower) = lattice(falling_gains(2))
  expect upper == filter([6, -3, -1, -2], over: 6).reduce()
  expect lower == filter([2, -1, 3, 6], over: 6).reduce()
}

test "a lattice of 32 steps is a pair of filters with 64 weights" {
  (upper, lower) = lattice(falling_gains(32))
  (above, below) = (filter_weights(upper), filter_weights(lower))
  expect above.size == 64 and not above.any(weight => weight.is_zero())
  expect (above[0], above[1], above[63]) == (Fraction(1), Fraction(-1, 2), Fraction(-1, 33))
  expect (below.size, below[0], below[63]) == (64, Fraction(1, 33), Fraction(1))
}

fn later(input: [Fraction], count: Size) -> List<Fraction> {
  List.filled_by(input.size, n => input.get(n - count) else Fraction(0))
}

test "a long lattice gives the samples that working through its steps does" (seed: u64) {
  var rng = random.new(seed)
  gains = List.filled_by(24 + rng.below(17), _ => Fraction(rng.below(19) - 9, 1 + rng.below(9)))
  input = random_samples(edit rng) + List.filled(2 * gains.size, Fraction(0))
  var above = input, below = later(input, 1)
  for step, gain in gains {
    late = later(below, if step == 0 { 0 } else { 2 })
    below = List.filled_by(input.size, n => late[n].add(above[n].mul(gain)))
    above = List.filled_by(input.size, n => above[n].sub(late[n].mul(gain)))
  }

  (upper, lower) = lattice(gains)
  expect upper.run(input) == above
  expect lower.run(input) == below
}
