// README.md gives a depth of nested branches that works for every call.

import multirate { Fraction, filter, identity, samples }

const depth = 50_000

test "every call works on branches that are nested as deeply as README.md allows" {
  var chain = identity()
  for _ in 0..depth { chain = filter([]).minus(chain) }

  input = samples([3, 1, 4])
  expect chain.run_stage_by_stage(input) == input
  expect chain.multiplications_per_output() == Fraction(0)
  expect chain.reduce().run(input) == input
  expect chain.then(chain).equals(chain.minus(filter([])))
  expect chain.round_trip() == :lossless(0)
  expect chain.peak().size == Fraction(1)
  expect chain.split().steady == identity().reduce()
  expect chain.damage_report().worst_error.size.is_zero()
}
