import big { Integer }
import multirate {
  Chain, Fraction, delay, downsample, filter, fraction_filter, identity, in_parallel, in_series,
  upsample,
}
import random
import ./helpers { comb, impulse_response }
import ./recipes { Recipe, at_rate_of, random_recipe }

test "the noble identities hold" {
  (short, spread) = (filter([1, 2, 3]), filter([1, 0, 2, 0, 3]))
  expect downsample(2).then(short).equals(spread.then(downsample(2)))
  expect short.then(upsample(2)).equals(upsample(2).then(spread))
  expect not downsample(2).then(short).equals(short.then(downsample(2)))
}

test "rate changes commute exactly when their factors are coprime" {
  (up, down) = (each(1..=6), each(1..=6))
  is_same = upsample(up).then(downsample(down)).equals(downsample(down).then(upsample(up)))
  expect is_same == (up.gcd(down) == 1)
}

test "a cycle is as short as it can be" {
  table = in_series([upsample(12), filter([1; 12]), downsample(8)]).reduce()
  expect (table.outputs_per_cycle(), table.inputs_per_cycle) == (3, 2)

  // This keeps the rate, but treats even and odd samples differently.
  evens = downsample(2).then(upsample(2)).reduce()
  expect (evens.outputs_per_cycle(), evens.inputs_per_cycle) == (2, 2)
}

test "a cycle shrinks all the way in one step" {
  length = each(4, 6, 12)
  expect in_series([downsample(length), filter([]), upsample(length)]).equals(filter([]))

  var bands = List<Chain>()
  for n in 0..length {
    bands.push(in_series([delay(n), downsample(length), upsample(length), delay(length - n)]))
  }

  expect in_parallel(bands).equals(delay(length))
}

test "a cycle shrinks however many times it repeats" {
  repeats = each(13, 49, 64, 210, 1009, 65_537)
  expect in_series([downsample(repeats), filter([]), upsample(repeats)]).equals(filter([]))

  // The two parts have a long cycle, which cancels when they're added.
  whole = comb(repeats).plus(identity().minus(comb(repeats)))
  expect whole.round_trip() == :lossless(0)
  expect whole.then(filter([2])).round_trip() == filter([2]).round_trip()
}

test "a long cycle shrinks no further than it should" {
  (short, repeats) = (each(2, 3, 14), each(13, 16, 35))
  long = comb(short * repeats)
  expect comb(short).plus(long).reduce().outputs_per_cycle() == short * repeats
  expect comb(short).plus(long).minus(long).equals(comb(short))
}

test "a detour through a long cycle leaves any chain as it was" (seed: u64) {
  var rng = random.new(seed)
  chain = random_recipe(edit rng, 2).chain()
  detour = comb(2 + rng.below(200)).then(chain)
  expect chain.plus(detour).minus(detour).equals(chain)
}

fn gain(factor: Fraction) -> Chain { fraction_filter([factor]) }

test "a common factor cancels however large it is" {
  power = Integer.from_int(each(2, 3, -10)).pow(each(31, 63, 64, 65, 128, 1001))
  large = Fraction.of_big(power, Integer.from_int(1))
  (louder, softer) = (gain(large), gain(Fraction(1).div(large)))
  expect softer.then(louder).equals(identity())
  expect louder.then(softer).round_trip() == :lossless(0)
  expect softer.minus(softer).equals(filter([]))
  expect not softer.then(gain(large.add(Fraction(1)))).equals(identity())
}

test "a detour through large weights leaves any chain as it was" (seed: u64) {
  var rng = random.new(seed)
  chain = random_recipe(edit rng, 2).chain()
  var large = Fraction(1)
  for _ in 0..=rng.below(6) { large = large.mul(Fraction(1 + rng.below(1 << 62))) }
  softer = gain(Fraction(1).div(large))
  expect in_series([softer, chain, gain(large)]).equals(chain)
  expect chain.plus(softer.then(chain)).minus(chain.then(softer)).equals(chain)
}

test "the way that weights are written doesn't matter" {
  expect filter([2, 4, 0], over: 6).equals(filter([-1, -2], over: -3))
  expect filter([1], over: 3).then(filter([3])).equals(identity())
  expect filter([0, 0, 1]).equals(delay(2))
  expect not filter([1], over: 2).equals(filter([1], over: 3))
}

test "silence is equal only at the same rate" {
  silence = in_series([upsample(2), delay(1), downsample(2)])
  expect silence.equals(filter([]))
  expect not silence.equals(filter([]).then(downsample(2)))
}

test "the laws of algebra hold" (seed: u64) {
  var rng = random.new(seed)
  first = random_recipe(edit rng, 2)
  (a, b) = (first.chain(), at_rate_of(first, random_recipe(edit rng, 2)).chain())
  c = random_recipe(edit rng, 2).chain()
  expect a.plus(b).equals(b.plus(a))
  expect a.plus(b).minus(b).equals(a)
  expect c.then(a.plus(b)).equals(c.then(a).plus(c.then(b)))
  expect a.plus(b).then(c).equals(a.then(c).plus(b.then(c)))
  expect a.then(b).then(c).reduce() == a.reduce().then(b.then(c).reduce())
}

// An input is a sum of impulses, so chains that agree on each impulse agree on everything.
fn impulse_responses(chain: Chain) -> List<List<Fraction>> {
  List.filled_by(12, at => impulse_response(chain, at, 24))
}

test "short chains are equal exactly when their impulse responses are" {
  stages: List<Recipe> = [:delay(0), :delay(1), :filter([1, 1], 1), :down(2), :up(2), :up(3)]
  var chains = List<Chain>()
  for a in stages {
    for b in stages {
      for c in stages { chains.push(in_series([a.chain(), b.chain(), c.chain()])) }
    }
  }

  (tables, responses) = (chains.map(chain => chain.reduce()), chains.map(impulse_responses))
  for i in 0..chains.size {
    for j in 0..i {
      expect (tables[i] == tables[j]) == (responses[i] == responses[j])
    }
  }
}
