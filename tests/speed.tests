// Stepping over silence changes no answer and allocates nothing, so these tests rely on the limit
// on a test's steps. At these sizes, work that grows with the square of the size is far over it.

import multirate {
  Fraction, Tap, delay, downsample, filter, in_parallel, in_series, samples, upsample,
}
import random
import ./helpers { Seed, converter, ramp, random_samples }

test "a converter from 44,100 to 44,101 Hz reduces in about as many steps as it has weights" {
  table = converter(44_101, ramp(2 * 44_101), 44_100).reduce()
  expect table.multiplications_per_output() == Fraction(2)
  expect table.phases()[2]
    == [Tap { offset: 1, weight: Fraction(44_100) }, Tap { offset: 0, weight: Fraction(88_201) }]
}

test "a long filter does no work for inserted zeros, wherever they fall" (seed: Seed) {
  var rng = random.new(seed)
  (up, down) = (50_000 + rng.below(5000), 50_000 + rng.below(5000))
  echoes = List.filled_by(1 + rng.below(2), _ => rng.below(2 * up))
  weights = List.filled_by(2 * up, _ => rng.below(19) - 9)
  sparse = upsample(up).then(in_parallel(echoes.map(late => delay(late))))
  table = in_series([sparse, filter(weights), downsample(down)]).reduce()

  input = random_samples(edit rng)
  for n, output in table.run(input) {
    var expected = Fraction(0)
    for m, sample in input {
      weight = echoes.sum(late => weights.get(n * down - m * up - late) else 0)
      expected = expected.add(sample.mul(Fraction(weight)))
    }

    expect output == expected
  }
}

test "the impulse response of a long filter takes about as many steps as it has weights" {
  weights = List.filled_by(100_000, lag => lag + 1)
  expect filter(weights).reduce().run_with_tail(samples([1])) == samples(weights)
}

test "a long filter does no work for the silence on either side of its input" (seed: Seed) {
  var rng = random.new(seed)
  (up, late) = (1 + rng.below(2), rng.below(1000))
  weights = List.filled_by(150_000, _ => 1 + rng.below(9))
  table = in_series([upsample(up), delay(late), filter(weights)]).reduce()

  // The second of these doesn't fit in a machine integer.
  height = each(Fraction(3), Fraction(Int.min_value(), -1))
  at = rng.below(3)
  output = table.run_with_tail(List.filled(at, Fraction(0)) + [height])
  first = at * up + late
  expect output.size == first + weights.size
  for _ in 0..100 {
    n = rng.below(output.size)
    expect output[n] == height.mul(Fraction(weights.get(n - first) else 0))
  }
}

test "a report takes about as many steps as the table has weights, however large its aliasing" {
  hold = in_series([downsample(44_100), upsample(44_100), filter(List.filled(44_100, 1))])
  expect "{hold.damage_report()}"
    == "delay 0, gain 2.27e-5, worst error 2.00e0, distortion 1.00e0, aliasing 2.00e0"
}
