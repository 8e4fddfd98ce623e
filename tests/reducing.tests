import multirate {
  Fraction, TooLarge, delay, downsample, filter, fraction_filter, identity, in_series, samples,
  upsample,
}
import random
import ./helpers { random_samples }
import ./recipes { random_recipe }

test "the reduced form, the chain and the model give the same samples" (seed: u64) {
  var rng = random.new(seed)
  recipe = random_recipe(edit rng)
  input = random_samples(edit rng)
  (chain, expected) = (recipe.chain(), recipe.expected(input))
  table = chain.reduce()
  expect chain.run_stage_by_stage(input) == expected
  expect table.run(input) == expected
  expect table.rate() == chain.rate
}

test "weights that outgrow 64 bits stay exact" {
  large = filter([Int.max_value(), Int.min_value()], over: 3)
  chain = in_series([large, upsample(2), large, downsample(3), large])
  input = samples([Int.min_value(), Int.max_value(), 1, -1, 5])
  expect chain.reduce().run(input) == chain.run_stage_by_stage(input)
}

test "a phase with a wide weight runs beside a narrow one" {
  wide = Fraction(1 << 32).mul(Fraction(1 << 32))
  table = upsample(2).then(fraction_filter([Fraction(1), wide, Fraction(3)])).reduce()
  output = [Fraction(1), wide, Fraction(5), wide.add(wide)]
  expect table.run(samples([1, 2])) == output
  expect table.run_with_tail(samples([1, 2])) == output + samples([6])
}

test "a filter meets zeros that are unevenly spaced" {
  weights = [Fraction(1, 2), Fraction(1, 3), Fraction(1, 5)]
  table = in_series([upsample(6), delay(1).plus(delay(5)), fraction_filter(weights)]).reduce()
  printed = "{table}"
  expect table.outputs_per_cycle() == 6
  expect printed.lines()[1] == "y[6k+1] = 1/2 x[k] + 1/5 x[k-1]"
  expect printed.lines()[4] == "y[6k+4] = 0"
  expect table.run_with_tail(samples([30])) == samples([0, 15, 10, 6, 0, 15, 10, 6])
}

test "no stages at all pass the input through" {
  empty = in_series([])
  expect empty.equals(identity())
  expect empty.round_trip() == :lossless(0)
  expect empty.multiplications_per_output() == Fraction(0)
}

test "a long delay or a sparse stream needs no large table" {
  expect delay(1 << 56).reduce().run(samples([1, 2])) == samples([0, 0])
  expect downsample(1 << 56).reduce().run(samples([7, 8])) == [Fraction(7)]
}

test "a table is refused only once a position passes 2^56" {
  half = 1 << 28
  expect delay(1 << 55).then(delay(1 << 55)).equals(delay(1 << 56))
  expect downsample(half).then(downsample(half)).equals(downsample(1 << 56))
  expect downsample(half).then(delay(half)).equals(delay(1 << 56).then(downsample(half)))
  expect downsample(half).then(downsample(half + 1)).reduce() fails TooLarge {}
  expect downsample(half).then(delay(half + 1)).reduce() fails TooLarge {}
}

test "a table that can't be counted is refused" {
  expect delay(1 << 56).then(delay(1)).reduce() fails TooLarge {}
  expect downsample(1 << 40).then(downsample(1 << 40)).reduce() fails TooLarge {}
  expect downsample(1 << 40).then(delay(1 << 40)).reduce() fails TooLarge {}
  expect upsample(1 << 56).reduce() fails TooLarge {}
}

test "the refusal says why" {
  _ = delay(1 << 56).then(delay(1)).reduce() catch TooLarge(e) {
    expect "{e}" == "a cycle or a delay would span too many samples to count"
    return
  }

  panic("it should have been refused")
}

type Denominator = Int where it != 0

test "numbers of any size give the chain's samples" (
  weights: List<Int>,
  input: List<(Int, Denominator)>,
) {
  chain = in_series([upsample(2), filter(weights), downsample(3)])
  table = chain.reduce()
  fractions = input.map(((above, below)) => Fraction(above, below))
  wholes = input.map(((above, _)) => Fraction(above))
  expect table.run(fractions) == chain.run_stage_by_stage(fractions)
  expect table.run(wholes) == chain.run_stage_by_stage(wholes)
}

test "each way of outgrowing machine integers stays exact" {
  (least, most) = (Int.min_value(), Int.max_value())
  chain = each(filter([least; 4]), filter([most]).then(filter([2, 1])), filter([1, 1]))
  input = each(
    samples([least; 4]),
    [Fraction(most), Fraction(1, 2)],
    [Fraction(1, most), Fraction(1, most - 1)],
    [Fraction(least, -1), Fraction(1, least)],
  )

  expect chain.reduce().run(input) == chain.run_stage_by_stage(input)
}

test "a sum stays exact if it outgrows 128 bits and then comes back" {
  (least, most) = (Int.min_value(), Int.max_value())
  chain = filter([least; 5]).minus(delay(5).then(filter([most; 5])))
  input = samples([each(least, most); 12])
  expect chain.reduce().run(input) == chain.run_stage_by_stage(input)
  cancelling = filter([most, most, most, -most, -most, -most])
  expect cancelling.reduce().run(input)[5..] == samples([0; 7])
}

type Leap = delay(Size) | down(multirate.Factor) | double | smooth

test "delays and factors of any size give the chain's samples, or are refused" (leaps: [Leap; 5]) {
  chain = in_series(leaps.map(leap => match leap {
    :delay(count) => delay(count)
    :down(factor) => downsample(factor)
    :double => upsample(2)
    :smooth => filter([1, 1])
  }))

  table = chain.reduce() catch TooLarge(_) {
    // Five stages can only reach 2^56 if one of them is far from small.
    expect leaps.any(
      leap => leap is :delay(count) and count > 1000 or leap is :down(factor) and factor > 1000
    )
    return
  }

  input = samples([3, 1, 4, 1, 5])
  expect table.run(input) == chain.run_stage_by_stage(input)
  _ = table.round_trip() catch TooLarge(_) {}
}

fn doubler() -> multirate.Polyphase {
  upsample(2).then(filter([1, 2, 1], over: 2)).then(upsample(2)).reduce() catch _ {
    panic("it fits")
  }
}

const built_early = doubler()

test "a table can be a constant, which is reduced when the program is built" {
  expect built_early == doubler()
  expect built_early.run(samples([2])) == samples([1, 0, 2, 0])
}
