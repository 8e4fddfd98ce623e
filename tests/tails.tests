import multirate {
  Chain, Fraction, TooLarge, delay, downsample, filter, identity, in_series, samples, upsample,
}
import random
import ./helpers { impulse_response, random_samples }
import ./recipes { random_recipe }

expect delay(2).reduce().run_with_tail(samples([1, 2])) == samples([0, 0, 1, 2])
expect filter([1, 1]).reduce().run_with_tail(samples([1, 2])) == samples([1, 3, 2])
expect delay(2).reduce().run_with_tail([]) == []
expect delay(1 << 56).reduce().run_with_tail(samples([1])) fails TooLarge {}

test "the tail is what silence would bring out, and nothing comes after it" (seed: u64) {
  var rng = random.new(seed)
  chain = random_recipe(edit rng, 2).chain()
  input = random_samples(edit rng)
  output = chain.reduce().run_with_tail(input)
  padded = chain.run_stage_by_stage(input + List.filled(128, Fraction(0)))
  expect output.size >= chain.run_stage_by_stage(input).size
  expect output == padded[..output.size]
  expect padded[output.size..].all(sample => sample.is_zero())
}

fn gives_with_tail(chain: Chain, input: [Int], output: [Int]) -> Bool {
  chain.reduce().run_with_tail(samples(input)) == samples(output)
}

test "the tail may stop partway through a cycle" {
  expect gives_with_tail(upsample(3).then(delay(3)), [5], [0, 0, 0, 5])
  expect gives_with_tail(upsample(3).then(filter([1, 2, 3, 4, 5])), [1], [1, 2, 3, 4, 5])
  expect gives_with_tail(downsample(4).then(upsample(4)), [1, 2, 3, 4, 5], [1, 0, 0, 0, 5])
}

test "the tail doesn't wait for a tap that skips over the whole input" {
  expect gives_with_tail(delay(3).then(downsample(2)), [3], [0])
  expect gives_with_tail(delay(3).then(downsample(2)), [3, 4], [0, 0, 4])
  expect gives_with_tail(filter([0, 0, 1, 0, 0, 1]).then(downsample(2)), [3], [0, 3])
  expect gives_with_tail(delay((1 << 55) + 1).then(downsample(2)), [3], [0])
}

test "the tail's length doesn't depend on the samples' values" {
  expect gives_with_tail(delay(2), [1, 0], [0, 0, 1, 0])
  expect gives_with_tail(filter([1, 1]), [0], [0, 0])
}

expect gives_with_tail(filter([1, 0, 0]), [7], [7])
expect gives_with_tail(identity().plus(delay(5)).minus(delay(5)), [7], [7])
expect delay(1 << 48).reduce().run_with_tail(samples([1])) fails TooLarge {}

// Tries an impulse at each position, on the chain as it was written.
fn expect_shortest_tails(chain: Chain, longest_input: Size) {
  table = chain.reduce()
  var reach = 0
  for at in 0..longest_input {
    response = impulse_response(chain, at, at + 128)
    if response.find_last_where(sample => not sample.is_zero()) is some(last) {
      reach = max(reach, last + 1)
    }

    input = List.filled(at + 1, Fraction(1))
    expect table.run_with_tail(input).size == max(reach, chain.run_stage_by_stage(input).size)
  }
}

test "the tail ends with the last output that an input sample can affect" (seed: u64) {
  var rng = random.new(seed)
  expect_shortest_tails(random_recipe(edit rng, 2).chain(), 4)
}

test "each small rate converter has the shortest tail" {
  (up, late, down) = (each(1..=3), each(0..=5), each(1..=5))
  smoothing = filter([1, 0, 0, each(0, 1)])
  expect_shortest_tails(in_series([upsample(up), delay(late), smoothing, downsample(down)]), 4)
}
