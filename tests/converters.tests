// Rate converters at the sizes of real audio work. These rely on the limit on a test's steps, as
// speed.tests does.

import multirate {
  Chain, Fraction, Polyphase, TooLarge, delay, downsample, filter, identity, in_series, upsample,
}
import random
import sim
import ./helpers { Seed, comb, converter, ramp }

fn weight_count(table: Polyphase) -> Fraction {
  table.multiplications_per_output().mul(Fraction(table.outputs_per_cycle()))
}

test "from 44,100 to 44,101 Hz and back, as one chain" {
  (there, back) = (converter(44_101, ramp(88_202), 44_100), converter(44_100, ramp(88_202), 44_101))
  table = there.then(back).reduce()
  expect table.outputs_per_cycle() == 44_100 and weight_count(table) == Fraction(132_301)
  expect "{table.damage_report()}"
    == "delay 3, gain 4.21e9, worst error 7.78e9, distortion 2.92e9, aliasing 1.30e9"
}

test "six stages in one list give the table that two converters' tables do" {
  chain = in_series([
    upsample(44_101),
    ramp(88_202),
    downsample(44_100),
    upsample(44_100),
    ramp(88_202),
    downsample(44_101),
  ])

  (there, back) = (converter(44_101, ramp(88_202), 44_100), converter(44_100, ramp(88_202), 44_101))
  expect chain.reduce() == there.reduce().then(back.reduce())
}

test "there and back with no filters keeps one sample of each cycle" {
  chain = in_series([upsample(44_101), downsample(44_100), upsample(44_100), downsample(44_101)])
  table = chain.reduce()
  expect table == comb(44_100).reduce()
  expect table.multiplications_per_output() == Fraction(1, 44_100)
}

test "from 44.1 to 192 kHz and back, as one chain" {
  table = converter(640, ramp(40_960), 147).then(converter(147, ramp(40_960), 640)).reduce()
  expect table.outputs_per_cycle() == 147 and weight_count(table) == Fraction(18_670)
  expect "{table.damage_report()}"
    == "delay 91, gain 1.29e11, worst error 7.51e12, distortion 7.36e12, aliasing 2.76e10"
}

// Returns stages that leave the rate alone, with a filter or without one.
fn random_middle(edit rng: random.Rng, size: Size) -> Chain {
  match rng.below(5) {
    0 => identity()
    1 => in_series([delay(rng.below(size)), ramp(size), filter([2], over: 3)])
    2 => identity().minus(ramp(size))
    else => ramp(size)
  }
}

fn in_two_steps(factor: Int, step: fn(Int) -> Chain) -> Chain {
  first = factor.gcd(6)
  if first == 1 { step(factor) } else { step(first).then(step(factor / first)) }
}

test "converters in series take about the memory that joining their tables does" (seed: Seed) {
  var rng = random.new(seed)
  rates = List.filled_by(3 + rng.below(3), _ => 100 + rng.below(200))
  converters = List.filled_by(rates.size - 1, at => {
    (from, to) = (rates[at], rates[at + 1])
    middle = random_middle(edit rng, to * (1 + rng.below(3)))
    in_series([in_two_steps(to, n => upsample(n)), middle, in_two_steps(from, n => downsample(n))])
  })

  var joined = identity().reduce()
  needed = sim.bytes_allocated(() => {
    for part in converters { joined = joined.then(part.reduce()) }
  })

  chain = in_series(converters)
  expect sim.bytes_allocated(() => { _ = chain.reduce() }) < 2 * needed
  expect chain.reduce() == joined
}

test "so do a converter that only goes up and one that only comes down" (seed: Seed) {
  var rng = random.new(seed)
  factor = 50 + rng.below(100)
  (up, down) = (upsample(factor).then(ramp(4 * factor)), ramp(4 * factor).then(downsample(factor)))
  needed = sim.bytes_allocated(() => { _ = up.reduce().then(down.reduce()) })
  chain = up.then(down)
  expect sim.bytes_allocated(() => { _ = chain.reduce() }) < 2 * needed
}

// The rest are quick if each stage is joined in turn, and mustn't be lost to another order.

test "long filters that an earlier stage cancels are never multiplied out" {
  (box, early) = (filter(List.filled(30_000, 1)), converter(3, ramp(3), 2).then(filter([1, -1])))
  short = converter(2, filter([1, 1]).then(identity().minus(delay(30_000))).then(box), 3)
  chain = early.then(converter(2, box.then(box), 3))
  expect chain.reduce() == converter(3, ramp(3), 2).reduce().then(short.reduce())
}

test "silence keeps its short cycle, whatever converter follows" {
  silence = converter(2, filter([]), 44_100)
  expect silence.then(converter(44_100, comb(44_101), 2)).equals(filter([]))
}

test "a converter that's too large alone still reduces after stages that make room for it" {
  far = 1 << 56
  (early, late) = (converter(4, ramp(4), 1), converter(1, delay(far).then(delay(far)), 4))
  expect late.reduce() fails TooLarge {}
  expect early.then(late).equals(delay(far / 2))
}

type Step = up(Small) | down(multirate.Factor) | delay(Size) | smooth | gain | silence | comb
type Small = Int where 1 <= it <= 4

test "any stages give the table that joining them in turn does, if that fits" (steps: [Step; 7]) {
  stages = steps.map(step => match step {
    :up(factor) => upsample(factor)
    :down(factor) => downsample(factor)
    :delay(count) => delay(count)
    :smooth => filter([1, 2, 1], over: 4)
    :gain => filter([-3], over: 2)
    :silence => filter([])
    :comb => identity().plus(comb(2))
  })

  var joined = identity().reduce()
  for stage in stages {
    joined = joined.then(stage.reduce()) catch TooLarge(_) { return }
  }

  expect in_series(stages).reduce() == joined
}
