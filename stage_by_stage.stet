// Runs a chain just as it was written.

part of multirate

// Returns `input.size * rate` samples, rounded up. This computes every sample of every stage, even
// those that the next one drops, so it's the slow way to run a chain.
pub fn Chain.run_stage_by_stage(self, input: [Fraction]) -> List<Fraction> {
  var signal = copy input
  for stage in @stages { signal = stage.run(signal) }

  // Each stage rounds its own length up, which can leave a few more samples than the rate calls
  // for.
  signal.truncate(output_size(input.size, @rate))
  signal
}

fn output_size(input_size: Size, rate: Fraction) -> Size {
  size = rate.numerator.mul_int(input_size).div_rounded(rate.denominator, :ceiling)
  size?.to_int() else panic("the stages have already made a list this long")
}

fn Stage.run(self, input: [Fraction]) -> List<Fraction> {
  match self {
    :filter(weights) => List.filled_by(input.size, n => {
      var total = Fraction(0)
      for lag, weight in weights.first_items(n + 1) {
        if not weight.is_zero() { total = total.add(weight.mul(input[n - lag])) }
      }

      total
    })
    :delay(count) => {
      List.filled_by(input.size, n => if n < count { Fraction(0) } else { input[n - count] })
    }
    :downsample(factor) => List.filled_by(input.size.ceil_div(factor), n => input[n * factor])
    :upsample(factor) => List.filled_by(input.size * factor, n => {
      if n % factor == 0 { input[n / factor] } else { Fraction(0) }
    })
    :negation => input.map(sample => sample.neg())
    :branches(branches) => {
      var totals = branches[0].run_stage_by_stage(input)
      for branch in branches[1..] {
        for n, sample in branch.run_stage_by_stage(input) { totals[n] = totals[n].add(sample) }
      }

      totals
    }
  }
}

// Returns what the chain costs as it's written, where a filter computes even the samples that are
// then dropped, and multiplies even the zeros that were inserted. Weights of 0 don't count.
pub fn Chain.multiplications_per_output(self) -> Fraction {
  var cost = Fraction(0)
  for stage in @stages { cost = stage.cost_after(cost) }
  cost
}

// Returns the multiplications behind each of a stage's outputs, given those behind each input.
fn Stage.cost_after(self, cost: Fraction) -> Fraction {
  match self {
    :filter(weights) => cost.add(Fraction(weights.count(weight => not weight.is_zero())))
    :delay(_) | :negation => cost
    :downsample(factor) => cost.mul(Fraction(factor))
    :upsample(factor) => cost.div(Fraction(factor))
    :branches(branches) => {
      var total = cost.div(branches[0].rate)
      for branch in branches { total = total.add(branch.multiplications_per_output()) }
      total
    }
  }
}
