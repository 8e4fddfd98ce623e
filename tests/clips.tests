// A run costs what its own input and outputs need, however large the rest of the table is.

import multirate { Chain, delay, downsample, filter, identity, in_series, samples, upsample }
import random
import sim
import ./helpers { Seed, converter, ramp }

// Returns a chain with at least `size` weights, of which a clip of 4 samples meets only a few.
fn large_chain(shape: Int, size: Size) -> Chain {
  match shape {
    // Many short phases.
    0 => converter(size + 1, ramp(2 * size), size)
    // One long phase.
    1 => ramp(2 * size).then(downsample(size))
    // Weights that don't fit in machine integers.
    2 => converter(size + 1, ramp(2 * size).then(filter([Int.max_value()])), size)
    // Each phase has a late echo, of a sample in its cycle that's past the end of the clip.
    else => {
      echo = in_series([delay(size * size - 10), downsample(size), upsample(size), ramp(size)])
      identity().plus(echo)
    }
  }
}

test "a short clip takes little memory and few steps on any large table" (seed: Seed) {
  var rng = random.new(seed)
  table = large_chain(Int(seed % 4), 20_000 + rng.below(1000)).reduce()
  clip = samples(List.filled_by(rng.below(5), _ => rng.below(100)))
  expect sim.bytes_allocated(() => { _ = table.run(clip) }) < 10_000
  expect sim.bytes_allocated(() => { _ = table.run_with_tail(clip) }) < 10_000

  // If either call looked at every phase, this would be far over the limits on a test.
  for _ in 0..30_000 {
    expect table.run_with_tail(clip).size >= table.run(clip).size
  }
}
