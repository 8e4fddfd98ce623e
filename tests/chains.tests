import multirate {
  Chain, Fraction, RateMismatch, delay, downsample, filter, identity, in_parallel, in_series,
  samples, upsample,
}

fn gives_as_written(chain: Chain, input: [Int], output: [Int]) -> Bool {
  chain.run_stage_by_stage(samples(input)) == samples(output)
}

expect gives_as_written(identity(), [1, 2, 3], [1, 2, 3])
expect gives_as_written(filter([1, 10]), [1, 2, 3], [1, 12, 23])
expect gives_as_written(filter([1, 1], over: -2), [2, 4, 8], [-1, -3, -6])
expect gives_as_written(filter([]), [1, 2], [0, 0])
expect gives_as_written(delay(2), [1, 2, 3], [0, 0, 1])
expect gives_as_written(downsample(2), [1, 2, 3, 4, 5], [1, 3, 5])
expect gives_as_written(upsample(3), [1, 2], [1, 0, 0, 2, 0, 0])
expect gives_as_written(upsample(2).then(filter([1, 1])), [1, 2], [1, 1, 2, 2])

expect gives_as_written(
  in_series([upsample(3), filter([1, 1, 1]), downsample(2)]),
  [1, 2, 3],
  [1, 1, 2, 3, 3],
)

expect gives_as_written(downsample(3).then(upsample(2)), [], [])

test "the output's length depends on the overall rate alone" {
  expect gives_as_written(downsample(4).then(upsample(4)), [1, 2, 3, 4, 5], [1, 0, 0, 0, 5])
}

test "rates multiply exactly, however large they get" {
  expect upsample(4).then(downsample(6)).rate == Fraction(2, 3)
  expect "{upsample(1 << 50).then(upsample(1 << 50)).rate}" == "1267650600228229401496703205376"
}

expect gives_as_written(identity().plus(delay(1)), [1, 2, 3], [1, 3, 5])
expect gives_as_written(identity().minus(delay(1)), [1, 4, 9], [1, 3, 5])
expect gives_as_written(in_parallel([delay(1)]), [1, 2], [0, 1])

expect gives_as_written(
  in_parallel([identity(), delay(1).plus(delay(2))]),
  [1, 10, 100],
  [1, 11, 111],
)

test "branches with the same rate add up, however they reach it" {
  evens = downsample(2).then(upsample(2))
  expect gives_as_written(evens.plus(identity()), [1, 2, 3], [2, 2, 6])
  expect gives_as_written(
    downsample(4).then(upsample(2)).plus(downsample(2)),
    [1, 2, 3, 4, 5],
    [2, 3, 10],
  )
}

test "branches with different rates can't be added" {
  mismatch = RateMismatch { left: Fraction(1, 2), right: Fraction(1, 3) }
  expect downsample(2).plus(downsample(3)) fails RateMismatch { .. }
  expect downsample(2).minus(upsample(2)) fails RateMismatch { .. }
  expect in_parallel([identity(), delay(1), upsample(2)]) fails RateMismatch { .. }
  expect filter([]).plus(filter([]).then(upsample(2))) fails RateMismatch { .. }
  _ = downsample(2).plus(downsample(3)) catch e {
    expect e == mismatch
    expect "{e}" == "can't add a branch of rate 1/2 to a branch of rate 1/3"
  }
}

expect multirate.Factor.of(0) is none
