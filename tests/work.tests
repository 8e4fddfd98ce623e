// Wasted work changes no answer, so these tests look at memory. Each output that's computed
// allocates, and so does each product of big integers, but no product of machine integers does.

import multirate { Chain, Fraction, delay, downsample, filter, samples }
import sim
import ./helpers { converter, ramp }

fn bytes_to_run(chain: Chain, input: [Fraction]) -> Int {
  table = chain.reduce()
  sim.bytes_allocated(() => { _ = table.run(input) })
}

fn steady(sample: Fraction) -> List<Fraction> { List.filled(1000, sample) }

test "running takes about the memory that making its outputs does" {
  (late, input) = (delay(1).reduce(), steady(Fraction(5, 7)))
  needed = sim.bytes_allocated(() => { _ = List.filled_by(1000, _ => Fraction(5, 7)) })
  expect sim.bytes_allocated(() => { _ = late.run(input) }) < needed * 3 / 2
  expect sim.bytes_allocated(() => { _ = late.run_with_tail(input) }) < needed * 3 / 2
}

test "dropped samples are never computed, in either kind of integer" {
  (smoothing, input) = (filter([3; 8]), steady(each(Fraction(5, 7), Fraction(Int.min_value(), -1))))
  expect bytes_to_run(smoothing.then(downsample(10)), input) < bytes_to_run(smoothing, input) / 5
}

test "numbers that fit in 64 bits are multiplied as machine integers" {
  (weight, input) = each(
    (3, steady(Fraction(5, 7))),
    (Int.min_value(), steady(Fraction(5))),
    (3, steady(Fraction(Int.min_value()))),
    (3, steady(Fraction(1, Int.max_value()))),
    // The product of these denominators doesn't fit, but their least common multiple does.
    (3, [Fraction(1, 1 << 59), Fraction(1, 3 << 58)] + steady(Fraction(1, 1 << 60))),
  )

  expect bytes_to_run(filter([weight; 64]), input) < bytes_to_run(filter([weight]), input) * 2
}

test "a sum that outgrows 128 bits doesn't send the other outputs back to be done again" {
  (loud, quiet) = (filter([Int.max_value(); 64]), steady(Fraction(5)))
  burst = samples([Int.max_value(); 3])
  expect bytes_to_run(loud, quiet + burst) < bytes_to_run(loud, quiet) * 3 / 2
}

test "one sample through a large converter takes the memory that it does through a small one" {
  (large, small) = (converter(44_101, ramp(2 * 44_101), 44_100), converter(3, ramp(6), 2))
  expect bytes_to_run(large, samples([1])) < bytes_to_run(small, samples([1])) * 2
}
