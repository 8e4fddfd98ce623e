// Adding and subtracting tables.

import multirate {
  Fraction, RateMismatch, TooLarge, delay, downsample, filter, fraction_filter, in_series, samples,
  upsample,
}
import random
import ./helpers { comb, random_samples }
import ./recipes { Recipe, at_rate_of, random_recipe }

test "bands that are reduced separately add up to a delay" {
  low = in_series([filter([1, 1], over: 2), comb(2), filter([1, 1])])
  high = in_series([filter([1, -1], over: 2), comb(2), filter([-1, 1])])
  bank = low.reduce().plus(high.reduce())
  expect bank == delay(1).reduce()
  expect bank.inputs_per_cycle == 1
  expect bank.round_trip() == :lossless(1)
}

test "tables with different cycles are combined over a common one" {
  (a, b, input) = (comb(2).reduce(), comb(3).reduce(), samples([1, 2, 3, 4, 5, 6]))
  expect a.plus(b).inputs_per_cycle == 6
  expect a.plus(b).run(input) == samples([2, 0, 3, 4, 5, 0])
  expect a.minus(b).run(input) == samples([0, 0, 3, -4, 5, 0])
}

test "denominators cancel in a sum, and stay in a difference" {
  a = upsample(2).then(fraction_filter([Fraction(1, 3), Fraction(1, 5)])).reduce()
  b = upsample(2).then(fraction_filter([Fraction(2, 3), Fraction(-1, 5)])).reduce()
  expect a.plus(b) == upsample(2).reduce()
  expect a.plus(b).multiplications_per_output() == Fraction(1, 2)
  expect "{a.minus(b)}" == "y[2k] = -1/3 x[k]\ny[2k+1] = 2/5 x[k]"
}

test "a table minus itself is silence at the same rate" {
  thirds = downsample(3).reduce()
  silence = thirds.minus(thirds)
  expect silence.rate() == Fraction(1, 3)
  expect silence.multiplications_per_output() == Fraction(0)
  expect silence.run(samples([1, 2, 3, 4, 5, 6, 7])) == samples([0, 0, 0])
}

test "tables with different rates can't be added or subtracted" {
  (a, b) = (downsample(2).reduce(), downsample(3).reduce())
  expect a.plus(b) fails RateMismatch { .. }
  expect a.minus(b) fails RateMismatch { .. }
  _ = (if each(true, false) { a.plus(b) } else { a.minus(b) }) catch RateMismatch(e) {
    expect "{e}" == "can't add a branch of rate 1/2 to a branch of rate 1/3"
  }
}

test "rates are compared exactly, even if their cross products outgrow 64 bits" {
  sparse = downsample(1 << 56)
  (a, b) = (sparse.then(upsample(257)).reduce(), sparse.reduce())
  expect a.plus(a) == a.then(filter([2]).reduce())
  expect a.minus(a).rate() == a.rate()
  expect a.plus(b) fails RateMismatch { .. }
  expect b.minus(a) fails RateMismatch { .. }
}

test "a sum of tables is too large just when the sum of their chains is" {
  // The common cycle has 4 outputs and 2^56 inputs, or 6 outputs and half as many inputs again.
  sparse = downsample(1 << 54)
  (a, fits, too_long) = (sparse.then(comb(2)), sparse.then(comb(4)), sparse.then(comb(3)))
  expect a.reduce().plus(fits.reduce()) == a.plus(fits).reduce()
  expect a.reduce().minus(fits.reduce()) == a.minus(fits).reduce()

  (table, other) = (a.reduce(), too_long.reduce())
  expect a.plus(too_long).reduce() fails TooLarge {}
  expect table.plus(other) fails TooLarge {}
  expect table.minus(other) fails TooLarge {}
}

test "tables add and subtract as their chains and the model do" (seed: u64) {
  var rng = random.new(seed)
  left = random_recipe(edit rng, 2)
  right = at_rate_of(left, random_recipe(edit rng, 2))
  (a, b) = (left.chain().reduce(), right.chain().reduce())
  input = random_samples(edit rng)
  expect a.plus(b) == left.chain().plus(right.chain()).reduce()
  expect a.minus(b) == left.chain().minus(right.chain()).reduce()
  expect a.plus(b).run(input) == Recipe.branches(left, right).expected(input)
  expect a.minus(b).run(input) == Recipe.difference(left, right).expected(input)
}

test "tables are refused just when their rates differ" (seed: u64) {
  var rng = random.new(seed)
  (left, right) = (random_recipe(edit rng, 1), random_recipe(edit rng, 1))
  (a, b) = (left.chain().reduce(), right.chain().reduce())
  table = (if each(true, false) { a.plus(b) } else { a.minus(b) }) catch RateMismatch(e) {
    expect left.rate() != right.rate()
    expect e == RateMismatch { left: left.chain().rate, right: right.chain().rate }
    return
  }

  expect left.rate() == right.rate()
  expect table.rate() == left.chain().rate
}

test "a table can be used twice at every step, whatever its rate and its cycle" (seed: u64) {
  var rng = random.new(seed)
  first = random_recipe(edit rng, 2)
  second = at_rate_of(first, random_recipe(edit rng, 2))
  var a = first.chain().reduce(), b = second.chain().reduce()

  // Every two steps double both tables.
  for _ in 0..32 { (a, b) = (a.plus(b), a.minus(b)) }
  gain = filter([1 << 16])
  expect a == first.chain().then(gain).reduce()
  expect b == second.chain().then(gain).reduce()
}
