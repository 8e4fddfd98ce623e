import multirate {
  Chain, Fraction, delay, downsample, filter, identity, in_series, samples, upsample,
}

fn gives(chain: Chain, input: [Int], output: [Int]) -> Bool {
  chain.run_stage_by_stage(samples(input)) == samples(output)
}

expect gives(identity(), [1, 2, 3], [1, 2, 3])
expect gives(filter([1, 10]), [1, 2, 3], [1, 12, 23])
expect gives(filter([1, 1], over: -2), [2, 4, 8], [-1, -3, -6])
expect gives(filter([]), [1, 2], [0, 0])
expect gives(delay(2), [1, 2, 3], [0, 0, 1])
expect gives(downsample(2), [1, 2, 3, 4, 5], [1, 3, 5])
expect gives(upsample(3), [1, 2], [1, 0, 0, 2, 0, 0])
expect gives(upsample(2).then(filter([1, 1])), [1, 2], [1, 1, 2, 2])
expect gives(in_series([upsample(3), filter([1, 1, 1]), downsample(2)]), [1, 2, 3], [1, 1, 2, 3, 3])
expect gives(downsample(3).then(upsample(2)), [], [])

test "the output's length depends on the overall rate alone" {
  expect gives(downsample(4).then(upsample(4)), [1, 2, 3, 4, 5], [1, 0, 0, 0, 5])
}

test "rates multiply exactly, however large they get" {
  expect upsample(4).then(downsample(6)).rate == Fraction(2, 3)
  expect "{upsample(1 << 50).then(upsample(1 << 50)).rate}" == "1267650600228229401496703205376"
}
