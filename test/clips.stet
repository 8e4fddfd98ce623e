// Runs 5,000 short clips through a converter of 2.8 million weights, which is too large for a test.

import multirate { Fraction, downsample, filter, in_series, samples, upsample }

fn main() -> u8 {
  ramp = filter(List.filled_by(64 * 44_101, lag => lag + 1))
  table = in_series([upsample(44_101), ramp, downsample(44_100)]).reduce()
  clip = samples(List.filled_by(256, n => n))
  first_outputs = samples([0, 0, 44_100, 176_398])

  start = Clock.monotonic()
  _ = table.run(samples(List.filled_by(5000 * 256, n => n % 256)))
  as_one_list = Clock.monotonic() - start

  for (has_tail, size, last) in [(false, 257, 19_534_859_520), (true, 320, 719_647_230)] {
    deadline = Clock.monotonic() + as_one_list * 10
    for _ in 0..5000 {
      output = if has_tail { table.run_with_tail(clip) } else { table.run(clip) }
      if output.size != size or output[..4] != first_outputs or output[size - 1] != Fraction(last) {
        Log.line("a clip gave the wrong outputs")
        return 1
      }

      if Clock.monotonic() > deadline {
        Log.line("the clips took ten times as long as one list of as many samples")
        return 1
      }
    }
  }

  0
}
