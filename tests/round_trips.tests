import multirate {
  Chain, Fraction, Sample, delay, downsample, filter, identity, in_parallel, in_series, samples,
  upsample,
}
import random
import ./helpers { band, haar }
import ./recipes { at_rate_of, random_recipe }

test "the Haar and 5/3 filter banks are lossless" {
  expect haar().round_trip() == :lossless(1)
  low = band(filter([-1, 2, 6, 2, -1], over: 8), 2, filter([1, 2, 1], over: 2))
  high = band(filter([-1, 2, -1], over: 2), 2, filter([-1, -2, 6, -2, -1], over: 8))
  expect low.plus(high).round_trip() == :lossless(3)
}

fn verdict(chain: Chain) -> Text { "{chain.round_trip()}" }

expect verdict(identity()) == "lossless, with a delay of 0"
expect verdict(upsample(3).then(downsample(3))) == "lossless, with a delay of 0"
expect verdict(filter([])) == "damaged: the input [1] gives silence"
expect verdict(filter([-1])) == "damaged: the input [1] gives y[0] = -1"
expect verdict(filter([1], over: 2)) == "damaged: the input [1] gives y[0] = 1/2"
expect verdict(downsample(2).then(upsample(2))) == "damaged: the input [0, 1] gives silence"
expect verdict(upsample(2)) == "damaged: the input [2, 1] gives y[0] = 2, y[2] = 1"
expect verdict(haar(sign: -1)) == "damaged: the input [2, 1] gives y[0] = 2, y[3] = 1"

test "a tiny error is still damage" {
  expect identity().plus(filter([0, 1], over: Int.max_value())).round_trip() is :damaged(_)
}

test "huge delays and cycles are judged at once" {
  expect delay(1 << 56).round_trip() == :lossless(1 << 56)
  expect verdict(downsample(1 << 56)) == "damaged: the input [0, 1] gives silence"
  expect verdict(delay(1 << 40).then(filter([2])))
    == "damaged: the input [1] gives y[1099511627776] = 2"
}

fn nonzero(signal: [Fraction]) -> List<Sample> {
  List
    .filled_by(signal.size, at => Sample { at, value: signal[at] })
    .filter(sample => not sample.value.is_zero())
}

// Tries the verdict on the chain as it was written, and returns whether it was "lossless".
fn check_verdict(chain: Chain) -> Bool {
  silence = List.filled(128, Fraction(0))
  match chain.round_trip() {
    :lossless(late) => {
      input = List.filled_by(40, n => Fraction(n * n + 1, 3))
      expected = silence[..late] + input + silence[late..]
      expect chain.run_stage_by_stage(input + silence) == expected
      true
    }
    :damaged(damage) => {
      (sent, received) = (nonzero(damage.input), damage.output)
      expect nonzero(chain.run_stage_by_stage(damage.input + silence)) == received
      moved = if received.is_empty() { 0 } else { received[0].at - sent[0].at }
      expect sent.map(sample => (sample.at + moved, sample.value))
        != received.map(sample => (Int(sample.at), sample.value))

      false
    }
  }
}

test "the verdict on a random chain is borne out" (seed: u64) {
  var rng = random.new(seed)
  recipe = random_recipe(edit rng, 2)
  _ = check_verdict(recipe.chain())
  _ = check_verdict(at_rate_of(:delay(0), recipe).chain())
}

// Every impulse may come out whole here, though in the wrong place, or on top of another.
test "three bands with any delays are lossless only if they cover each phase in step" {
  before = [0, each(1, 2, 3), each(2, 4)]
  after = [each(0..5), each(0..4), each(0..3)]
  chain = in_parallel(List.filled_by(3, n => band(delay(before[n]), 3, delay(after[n]))))
  is_in_step = before[1] + after[1] == after[0] and before[2] + after[2] == after[0]
  expect check_verdict(chain) == (is_in_step and Set.of(before.map(lag => lag % 3)).size == 3)
}

test "a bank that's built from lifting steps is lossless, whatever its filter" (seed: u64) {
  var rng = random.new(seed)
  predict = at_rate_of(:delay(0), random_recipe(edit rng, 2)).chain()
  evens = downsample(2)
  detail = delay(1).then(downsample(2)).minus(evens.then(predict))
  odds = detail.plus(evens.then(predict))
  rebuilt = in_series([evens, upsample(2), delay(1)]).plus(odds.then(upsample(2)))
  expect rebuilt.round_trip() == :lossless(1)
  expect rebuilt.reduce().run_with_tail(samples([4, 5, 6])) == samples([0, 4, 5, 6])
}
