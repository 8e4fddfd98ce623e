// Runs a chain just as it was written.

part of multirate

// Returns `input.size * rate` samples, rounded up. This computes every sample of every stage, even
// those that the next one drops, so it's the slow way to run a chain.
pub fn Chain.run_stage_by_stage(self, input: [Fraction]) -> List<Fraction> {
  var signal = copy input
  for stage in @stages { signal = stage.run(signal) }

  // Each stage rounds its own length up, which can leave a few more samples than the rate calls
  // for.
  signal.truncate(output_size(input.size, @rate))
  signal
}

fn output_size(input_size: Size, rate: Fraction) -> Size {
  size = rate.numerator.mul_int(input_size).div_rounded(rate.denominator, :ceiling)
  size?.to_int() else panic("the stages have already made a list this long")
}

fn Stage.run(self, input: [Fraction]) -> List<Fraction> {
  match self {
    :filter(weights) => List.filled_by(input.size, n => {
      var total = Fraction(0)
      for lag, weight in weights.first_items(n + 1) {
        total = total.add(weight.mul(input[n - lag]))
      }

      total
    })
    :delay(count) => {
      List.filled_by(input.size, n => if n < count { Fraction(0) } else { input[n - count] })
    }
    :downsample(factor) => List.filled_by(input.size.ceil_div(factor), n => input[n * factor])
    :upsample(factor) => List.filled_by(input.size * factor, n => {
      if n % factor == 0 { input[n / factor] } else { Fraction(0) }
    })
    :branches(branches) => {
      var totals = branches[0].run_stage_by_stage(input)
      for branch in branches[1..] {
        for n, sample in branch.run_stage_by_stage(input) { totals[n] = totals[n].add(sample) }
      }

      totals
    }
  }
}
