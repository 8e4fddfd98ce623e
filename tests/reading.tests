import multirate { Chain, Fraction, Tap, delay, downsample, filter, identity, in_series, upsample }
import random
import ./helpers { impulse_response, random_samples }
import ./recipes { random_recipe }

fn resampler() -> Chain {
  in_series([upsample(2), filter([1, 2, 1], over: 2), downsample(3)])
}

expect "{resampler().reduce()}" == "y[2k] = 1/2 x[3k] + 1/2 x[3k-1]\ny[2k+1] = x[3k+1]"
expect "{filter([-1, 0, -3, 1]).reduce()}" == "y[k] = -x[k] - 3 x[k-2] + x[k-3]"
expect "{upsample(2).reduce()}" == "y[2k] = x[k]\ny[2k+1] = 0"

test "each phase lists its taps, newest first" {
  half = Fraction(1, 2)
  expect resampler().reduce().phases() == [
    [Tap { offset: 0, weight: half }, Tap { offset: -1, weight: half }],
    [Tap { offset: 1, weight: Fraction(1) }],
  ]
}

test "applying the phases by hand gives the chain's samples" (seed: u64) {
  var rng = random.new(seed)
  recipe = random_recipe(edit rng, 2)
  input = random_samples(edit rng)
  table = recipe.chain().reduce()
  phases = table.phases()
  expect phases.size == table.outputs_per_cycle()
  for n, expected in recipe.expected(input) {
    var total = Fraction(0)
    for tap in phases[n % phases.size] {
      sample = input.get(n / phases.size * table.inputs_per_cycle + tap.offset) else continue
      total = total.add(tap.weight.mul(sample))
    }

    expect total == expected
  }
}

// Returns the multiplications per output, as written and as reduced.
fn costs(chain: Chain) -> Text {
  "{chain.multiplications_per_output()}, {chain.reduce().multiplications_per_output()}"
}

expect costs(resampler()) == "9, 3/2"
expect costs(filter([1; 12]).then(downsample(4))) == "48, 12"
expect costs(upsample(4).then(filter([1; 12]))) == "12, 3"
expect costs(filter([2, 0, 0, 2])) == "2, 2"
expect costs(filter([1, 2]).minus(filter([1, 2]))) == "4, 0"
expect costs(delay(3)) == "0, 1"
expect costs(filter([1, 2]).then(downsample(2).plus(filter([3]).then(downsample(2))))) == "6, 2"

// A cascade shares work between its outputs, which one table can't do.
expect costs(in_series([filter([1, 1, 1]), filter([1, 0, 0, 1, 0, 0, 1])])) == "6, 9"

test "subtracting isn't a multiplication" {
  change = identity().minus(delay(1))
  expect costs(change) == "0, 2"
  expect costs(in_series(List.filled(4, change))) == "0, 5"
  expect costs(filter([1, 2]).minus(filter([3])).then(downsample(2))) == "6, 2"
}

// A weight of -1 that the user writes is a multiplication like any other.
expect costs(identity().plus(delay(1).then(filter([-1])))) == "1, 2"
expect costs(identity().minus(delay(1).then(filter([-1])))) == "1, 2"

test "as written, a chain costs just what the user's filters multiply" (seed: u64) {
  var rng = random.new(seed)
  recipe = random_recipe(edit rng, 4)
  chain = recipe.chain()
  expect chain.multiplications_per_output().mul(chain.rate) == recipe.multiplications_per_input()
}

test "the count is of the pairs of an output and an input that affects it" (seed: u64) {
  var rng = random.new(seed)
  chain = random_recipe(edit rng, 2).chain()
  table = chain.reduce()

  // The impulses of one cycle reach, between them, every weight once.
  var pairs = 0
  for at in 0..table.inputs_per_cycle {
    pairs += impulse_response(chain, at, at + 128).count(sample => not sample.is_zero())
  }

  expect table.multiplications_per_output() == Fraction(pairs, table.outputs_per_cycle())
}
