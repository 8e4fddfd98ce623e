// What a chain means, for claims. signal.stet defines each operation.

part of multirate

// Returns the stream that comes out of the chain.
pub spec fn Chain.output(self, input: Signal) -> Signal { through(@stages, input) }

spec fn through(stages: [Stage], input: Signal) -> Signal {
  if stages.size == 0 { return input }
  stages[stages.size - 1].output(through(stages[..stages.size - 1], input))
}

spec fn Stage.output(self, input: Signal) -> Signal {
  match self {
    :filter(weights) => signal.filtered(input, weights)
    :delay(count) => signal.delayed(input, count)
    :downsample(factor) => signal.downsampled(input, factor)
    :upsample(factor) => signal.upsampled(input, factor)
    :negation => signal.negated(input)
    :branches(branches) => sum_of(branches, input)
  }
}

pub spec fn sum_of(branches: [Chain], input: Signal) -> Signal {
  if branches.size == 0 { return signal.silence() }
  last = branches[branches.size - 1].output(input)
  if branches.size == 1 {
    last
  } else {
    signal.added(sum_of(branches[..branches.size - 1], input), last)
  }
}

// A rate, as so many outputs for so many inputs.
spec data Rate { outputs: Int, inputs: Int } where outputs > 0 and inputs > 0

spec fn rate_of(stages: [Stage]) -> Rate {
  last = stages.last() else return Rate { outputs: 1, inputs: 1 }
  before = rate_of(stages[..stages.size - 1])
  Rate { outputs: before.outputs * last.rate().outputs, inputs: before.inputs * last.rate().inputs }
}

spec fn Stage.rate(self) -> Rate {
  match self {
    :downsample(factor) => Rate { outputs: 1, inputs: factor }
    :upsample(factor) => Rate { outputs: factor, inputs: 1 }
    :branches(branches) if branches.size > 0 => {
      Rate {
        outputs: branches[0].rate.numerator.value(),
        inputs: branches[0].rate.denominator.value(),
      }
    }
    else => Rate { outputs: 1, inputs: 1 }
  }
}

pub spec fn Chain.has_rate_of(self, other: Chain) -> Bool {
  @rate.stands_for(other.rate.numerator.value(), other.rate.denominator.value())
}

spec fn Stage.has_one_rate(self) -> Bool {
  if self is :branches(branches) {
    branches.size > 0 and every branch in branches { branch.has_rate_of(branches[0]) }
  } else {
    true
  }
}

// Returns the stream that comes out of the last chain, when each feeds the next.
pub spec fn series_of(chains: [Chain], input: Signal) -> Signal {
  if chains.size == 0 { return input }
  chains[chains.size - 1].output(series_of(chains[..chains.size - 1], input))
}

// Whether the two chains have the same rate, and the same output for every input.
pub spec fn Chain.behaves_like(self, other: Chain) -> Bool {
  @has_rate_of(other) and every x: Signal { signal.same_samples(@output(x), other.output(x)) }
}

// Whether the chain gives back every input unchanged, this many samples late.
pub spec fn Chain.only_delays(self, late: Int) -> Bool {
  @rate.stands_for(1, 1)
    and every x: Signal { signal.same_samples(@output(x), signal.delayed(x, late)) }
}

// Whether delaying any input by one sample only delays its output by one.
pub spec fn Chain.is_time_invariant(self) -> Bool {
  every x: Signal {
    signal.same_samples(@output(signal.delayed(x, 1)), signal.delayed(@output(x), 1))
  }
}
