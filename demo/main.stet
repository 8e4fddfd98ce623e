// Splits a stream into two bands and rebuilds it, catches a mistake in the wiring, and then shows
// what reducing a rate converter saves.

import multirate { Chain, downsample, filter, in_series, samples, upsample }

// One band of a filter bank, which keeps only every other sample in the middle.
fn band(analysis: Chain, synthesis: Chain) -> Chain {
  in_series([analysis, downsample(2), upsample(2), synthesis])
}

fn main() {
  low = band(filter([1, 1], over: 2), filter([1, 1]))
  high = band(filter([1, -1], over: 2), filter([-1, 1]))
  bank = low.plus(high).reduce()
  Console.print("Both bands: {bank.round_trip()}")
  Console.print("  [3, 1, 4, 1, 5] becomes {bank.run_with_tail(samples([3, 1, 4, 1, 5]))}")
  Console.print("The low band alone: {low.round_trip()}")
  Console.print("With a sign wrong: {low.minus(high).round_trip()}")
  _ = low.plus(downsample(2)) catch e { Console.print("With a stage missing: {e}") }

  converter = in_series([upsample(3), filter([1, 2, 3, 2, 1], over: 3), downsample(2)])
  table = converter.reduce()
  Console.print("\nThree samples for every two:\n{table}")
  (before, after) = (converter.multiplications_per_output(), table.multiplications_per_output())
  Console.print("Multiplications per output: {before} as written, {after} reduced")
  Console.print("  [3, 6, 9, 12] becomes {table.run(samples([3, 6, 9, 12]))}")
}
