// Adding and subtracting tables.

import multirate { RateMismatch, filter }
import random
import ./recipes { Recipe, at_rate_of, random_recipe, random_samples }

test "tables add and subtract as their chains and the model do" (seed: u64) {
  var rng = random.new(seed)
  left = random_recipe(edit rng, 2)
  right = at_rate_of(left, random_recipe(edit rng, 2))
  (a, b) = (left.chain().reduce(), right.chain().reduce())
  input = random_samples(edit rng)
  expect a.plus(b) == left.chain().plus(right.chain()).reduce()
  expect a.minus(b) == left.chain().minus(right.chain()).reduce()
  expect a.plus(b).run(input) == Recipe.branches(left, right).expected(input)
  expect a.minus(b).run(input) == Recipe.difference(left, right).expected(input)
}

test "tables are refused just when their rates differ" (seed: u64) {
  var rng = random.new(seed)
  (left, right) = (random_recipe(edit rng, 1), random_recipe(edit rng, 1))
  (a, b) = (left.chain().reduce(), right.chain().reduce())
  table = (if each(true, false) { a.plus(b) } else { a.minus(b) }) catch RateMismatch(e) {
    expect left.rate() != right.rate()
    expect e == RateMismatch { left: left.chain().rate, right: right.chain().rate }
    return
  }

  expect left.rate() == right.rate()
  expect table.rate() == left.chain().rate
}

test "a table can be used twice at every step, whatever its rate and its cycle" (seed: u64) {
  var rng = random.new(seed)
  first = random_recipe(edit rng, 2)
  second = at_rate_of(first, random_recipe(edit rng, 2))
  var a = first.chain().reduce(), b = second.chain().reduce()

  // Every two steps double both tables.
  for _ in 0..32 { (a, b) = (a.plus(b), a.minus(b)) }
  gain = filter([1 << 16])
  expect a == first.chain().then(gain).reduce()
  expect b == second.chain().then(gain).reduce()
}
