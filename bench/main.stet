// Times the package at the sizes of real audio work.

import multirate {
  Chain, Fraction, delay, downsample, filter, fraction_filter, identity, in_parallel, in_series,
  upsample,
}
import random

fn random_filter(edit rng: random.Rng, size: Size) -> Chain {
  filter(List.filled_by(size, _ => rng.below(65536) - 32768), over: 32768)
}

// Returns the upper band of a two-band lattice.
fn lattice(steps: Size) -> multirate.Polyphase {
  var upper = identity().reduce(), lower = delay(1).reduce()
  for i in 1..=steps {
    k = filter([1], over: i + 1).reduce()
    late = if i == 1 { lower } else { lower.then(delay(2).reduce()) }
    (upper, lower) = (upper.minus(late.then(k)), late.plus(upper.then(k)))
  }

  upper
}

// Returns a converter whose phases are each divided by their own sum.
fn levelled(up: Size, down: Size, taps: Size, first: Int) -> Chain {
  sums = List.filled_by(up, phase => List.filled_by(taps, k => first + phase + k * up).sum())
  weights = List.filled_by(up * taps, lag => Fraction(first + lag, sums[lag % up]))
  in_series([upsample(up), fraction_filter(weights), downsample(down)])
}

fn timed(name: Str, work: fn() -> Text fails multirate.RateMismatch | multirate.TooLarge) {
  start = Clock.monotonic()
  answer = work()
  Console.print("{name}: {answer}, in {Clock.monotonic() - start}")
}

fn main() {
  var rng = random.new(1)
  sound = List.filled_by(1_000_000, _ => Fraction(rng.below(65536) - 32768, 32768))

  resampler = in_series([upsample(160), random_filter(edit rng, 10_240), downsample(147)])
  timed("reduce 44.1 to 48 kHz", () => "{resampler.reduce().outputs_per_cycle()} phases")
  table = resampler.reduce()
  timed("resample a million samples", () => "{table.run(sound).size} outputs")

  wide = resampler.then(filter([Int.max_value()])).reduce()
  timed(
    "the same with 80-bit weights, on a tenth",
    () => "{wide.run(sound[..100_000]).size} outputs",
  )

  drift = in_series([upsample(44_101), random_filter(edit rng, 64 * 44_101), downsample(44_100)])
  timed("reduce 44,100 to 44,101 Hz", () => "{drift.reduce().outputs_per_cycle()} phases")
  long_table = drift.then(filter([1], over: 3)).reduce()
  for places in [15, 1000] {
    timed("shorten it to {places} places", () => "rate {long_table.shortened(places).rate()}")
  }

  timed("run 5,000 clips through it, with their tails", () => {
    "{List.filled_by(5000, n => long_table.run_with_tail(sound[n..n + 256]).size).sum()} outputs"
  })

  there = in_series([upsample(44_101), random_filter(edit rng, 88_202), downsample(44_100)])
  back = in_series([upsample(44_100), random_filter(edit rng, 88_202), downsample(44_101)])
  timed("reduce there and back", () => "{there.then(back).reduce().outputs_per_cycle()} phases")

  level = levelled(44_101, 44_100, 6, 1)
  timed(
    "reduce with a gain of 1 in each phase",
    () => "{level.reduce().outputs_per_cycle()} phases",
  )
  fine = levelled(1280, 147, 64, 10_000_000_000_000)
  timed(
    "reduce and run a second at 384 kHz",
    () => "{fine.reduce().run(sound[..44_100]).size} outputs",
  )

  bank = in_parallel(List.filled_by(32, _ => {
    in_series([
      random_filter(edit rng, 512),
      downsample(32),
      upsample(32),
      random_filter(edit rng, 512),
    ])
  }))

  timed(
    "reduce 32 bands of 512 taps",
    () => "{bank.reduce().multiplications_per_output()} per output",
  )

  blocks = in_parallel(List.filled_by(1024, n => {
    in_series([delay(n), downsample(1024), upsample(1024), delay(1023 - n)])
  }))

  timed("judge 1,024 bands", () => "{blocks.round_trip()}")

  long = in_series(List.filled_by(100_000, _ => delay(1)))
  timed("judge 100,000 stages", () => "{long.round_trip()}")

  for steps in [32, 256] {
    timed(
      "build a lattice of {steps} steps",
      () => "{lattice(steps).multiplications_per_output()} weights",
    )
  }
}
