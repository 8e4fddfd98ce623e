// Measures how far a round trip is from lossless, and in what way.

part of polyphase

// The delay and the gain are the lag and the value of the steady part's largest weight, and the
// distortion adds up the sizes of its others. The worst error is the peak of the system minus that
// delay, and the aliasing is the size of the aliasing part's peak.
pub data DamageReport {
  delay: Size,
  gain: Fraction,
  worst_error: Peak,
  distortion: Fraction,
  aliasing: Fraction,
}

// Damage is rounded up, so that it never reads smaller than it is.
pub DamageReport is Shown {
  fn text(self) -> Text {
    "delay {@delay}, gain {@gain.scientific(:half_up)}, "
      + "worst error {@worst_error.size.scientific(:up)}, "
      + "distortion {@distortion.scientific(:up)}, aliasing {@aliasing.scientific(:up)}"
  }
}

pub fn Polyphase.damage_report(self) -> DamageReport fails NotRateOne | TooLarge {
  claim (fails NotRateOne(_)) == not @has_rate(1, 1)
  claim if fails NotRateOne(refusal) { refusal.names(self) }
  claim if succeeds { @has_gain(result.gain, result.delay) }
  claim if succeeds {
    every x: Signal {
      every y: Signal {
        if @turns(x, y) { result.holds_for(x, y) }
      }
    }
  }

  claim every split: Split {
    if succeeds and @splits_into(split) { split.aliasing.has_largest_row(result.aliasing) }
  }

  claim every late: Size {
    if succeeds and self == of_delay(late) {
      result.delay == late and result.worst_error.size.is_zero()
    }
  }

  steady = @averaged()
  largest = largest_term(steady.terms())
  delay = Size.of(-largest.offset) else panic("nothing looks ahead")
  plain = of_delay(delay)
  error = difference(self, plain)
  report = DamageReport {
    delay,
    gain: steady.weight_of(largest),
    worst_error: error.peak(),
    distortion: Fraction.of_big(
      size_of(steady.terms()).sub(largest.weight.abs()),
      steady.denominator(),
    ),
    aliasing: @aliasing_size(steady),
  }

  proof largest_is_gain(self, steady, largest, report.gain)
  prove every x: Signal {
    every y: Signal {
      if @turns(x, y) { report.holds_for(x, y) }
    }
  } by {
    error_holds(error, report, x, y)
  }

  prove every split: Split {
    if @splits_into(split) { split.aliasing.has_largest_row(report.aliasing) }
  } by {
    aliasing_is_measured(self, split, steady, report.aliasing)
  }

  prove every late: Size {
    if self == of_delay(late) { delay == late and report.worst_error.size.is_zero() }
  } by {
    delay_has_no_error(self, late, plain, error, report)
  }

  report
}

// Returns the newest of the terms whose weights are largest, or a weight of 0 with no lag.
fn largest_term(terms: [Term]) -> Term {
  proved require is_newest_first(terms) and has_no_zeros(terms)

  claim is_largest(result, terms)

  var largest = Term { offset: 0, weight: Integer.from_int(0) }
  for term in terms {
    if term.weight.abs().compare(largest.weight.abs()) > 0 { largest = term }
  }

  largest
}

// Returns the aliasing part's peak. That table isn't built, since each of its phases has every lag
// of the steady part. Holding each sample for n outputs takes n weights, and its aliasing part
// would take n^2.
fn Polyphase.aliasing_size(self, steady: Row) -> Fraction {
  claim @has_aliasing(steady, result)

  steady_size = size_of(steady.terms())
  var worst: Size = 0, largest = Integer.from_int(0)
  for phase, row in @rows {
    invariant @is_most_aliased(worst, largest.value(), steady, phase)

    size = steady_size.mul(row.denominator()).add(row.size_beyond_steady(phase, steady))
    if integers.compare_ratios(size, row.denominator(), largest, @rows[worst].denominator()) > 0 {
      proof is_more_aliased(self, worst, largest.value(), steady, phase)
      (worst, largest) = (phase, size)
    }
  }

  spec most = largest.value()
  size = Fraction.of_big(largest, @rows[worst].denominator().mul(steady.denominator()))
  proof most_aliased_has_aliasing(self, worst, most, steady, size)
  size
}

// Returns how much larger a phase of the aliasing part is than the steady part, over the product of
// the two rows' denominators. Their weights are the same size, except at the lags where this row
// has a term.
fn Row.size_beyond_steady(self, phase: Size, steady: Row) -> Integer {
  claim result.value() == beyond_steady(@terms(), @denominator().value(), phase, steady)

  // What the denominators share is left out until the end, since it may be very long.
  common = integers.gcd(@denominator(), steady.denominator())
  own_scale = integers.divide_exactly(steady.denominator(), common)
  steady_scale = integers.divide_exactly(@denominator(), common)

  var extra = Integer.from_int(0)
  for at, term in @terms() {
    invariant extra.value() * common.value()
      == beyond_steady(@terms()[..at], @denominator().value(), phase, steady)

    average = weight_in(steady.terms(), term.offset - phase).mul(steady_scale)
    change = term.weight.mul(own_scale).sub(average)
    proof growth_scales(
      term.weight.value(),
      @denominator().value(),
      steady,
      term.offset - phase,
      change.value(),
      average.value(),
      common.value(),
    )
    extra = extra.add(change.abs()).sub(average.abs())
  }

  extra.mul(common)
}

fn weight_in(terms: [Term], offset: Int) -> Integer {
  proved require is_newest_first(terms)

  claim result.value() == weight_at(terms, offset)

  if terms.get(count_from(terms, offset + 1)) is some(term) and term.offset == offset {
    term.weight
  } else {
    Integer.from_int(0)
  }
}
