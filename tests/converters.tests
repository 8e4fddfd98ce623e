// Rate converters at the sizes of real audio work. These rely on the limit on a test's steps, as
// speed.tests does.

import multirate { Chain, Fraction, Polyphase, downsample, filter, in_series, upsample }

// Returns the filter 1, 2, 3 and so on.
pub fn ramp(size: Size) -> Chain { filter(List.filled_by(size, lag => lag + 1)) }

pub fn converter(up: Int, middle: Chain, down: Int) -> Chain {
  in_series([upsample(up), middle, downsample(down)])
}

fn weight_count(table: Polyphase) -> Fraction {
  table.multiplications_per_output().mul(Fraction(table.outputs_per_cycle()))
}

test "from 44,100 to 44,101 Hz and back, as one chain" {
  (there, back) = (converter(44_101, ramp(88_202), 44_100), converter(44_100, ramp(88_202), 44_101))
  table = there.then(back).reduce()
  expect table.outputs_per_cycle() == 44_100 and weight_count(table) == Fraction(132_301)
  expect "{table.damage_report()}"
    == "delay 3, gain 4.21e9, worst error 7.78e9, distortion 2.92e9, aliasing 1.30e9"
}

test "six stages in one list give the table that two converters' tables do" {
  chain = in_series([
    upsample(44_101),
    ramp(88_202),
    downsample(44_100),
    upsample(44_100),
    ramp(88_202),
    downsample(44_101),
  ])

  (there, back) = (converter(44_101, ramp(88_202), 44_100), converter(44_100, ramp(88_202), 44_101))
  expect chain.reduce() == there.reduce().then(back.reduce())
}

test "there and back with no filters keeps one sample of each cycle" {
  chain = in_series([upsample(44_101), downsample(44_100), upsample(44_100), downsample(44_101)])
  table = chain.reduce()
  expect table == downsample(44_100).then(upsample(44_100)).reduce()
  expect table.multiplications_per_output() == Fraction(1, 44_100)
}

test "from 44.1 to 192 kHz and back, as one chain" {
  table = converter(640, ramp(40_960), 147).then(converter(147, ramp(40_960), 640)).reduce()
  expect table.outputs_per_cycle() == 147 and weight_count(table) == Fraction(18_670)
  expect "{table.damage_report()}"
    == "delay 91, gain 1.29e11, worst error 7.51e12, distortion 7.36e12, aliasing 2.76e10"
}
