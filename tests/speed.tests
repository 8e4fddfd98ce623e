// Stepping over silence changes no answer and allocates nothing, so these tests rely on the limit
// on a test's steps. At these sizes, work that grows with the square of the size is far over it.

import multirate { Fraction, Tap, downsample, filter, in_series, upsample }

test "a converter from 44,100 to 44,101 Hz reduces in about as many steps as it has weights" {
  ramp = filter(List.filled_by(2 * 44_101, lag => lag + 1))
  table = in_series([upsample(44_101), ramp, downsample(44_100)]).reduce()
  expect table.multiplications_per_output() == Fraction(2)
  expect table.phases()[2]
    == [Tap { offset: 1, weight: Fraction(44_100) }, Tap { offset: 0, weight: Fraction(88_201) }]
}
