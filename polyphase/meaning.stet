// What a table means, for claims.

part of polyphase

// Whether the table gives `output` for `input`, at every position.
pub spec fn Polyphase.turns(self, input: Signal, output: Signal) -> Bool {
  every at: Position { @gives(input, output, at.n) }
}

// Whether the samples are the first that the table gives for this list.
pub spec fn Polyphase.starts_to_give(self, input: [Fraction], samples: [Fraction]) -> Bool {
  every x: Signal {
    every y: Signal {
      if x.is_list(input) and @turns(x, y) { y.starts_with(samples) }
    }
  }
}

// Whether the table gives only silence for this list, after its first `count` outputs.
pub spec fn Polyphase.is_done_after(self, input: [Fraction], count: Int) -> Bool {
  every x: Signal {
    every y: Signal {
      if x.is_list(input) and @turns(x, y) { y.is_silent_from(count) }
    }
  }
}

// Whether an impulse at one of the first `input_size` positions shows in output n.
pub spec fn Polyphase.can_sound_at(self, input_size: Int, n: Int) -> Bool {
  any m in 0..input_size {
    every y: Signal {
      if @turns(impulse_at(m), y) { y.at(n) != 0 }
    }
  }
}

// Whether such an impulse shows in an output that's at least this far from the start.
pub spec fn Polyphase.can_sound_beyond(self, input_size: Int, distance: Int) -> Bool {
  any at: Position {
    max(at.n, -at.n) >= distance and @can_sound_at(input_size, at.n)
  }
}

pub spec fn Polyphase.has_rate(self, outputs: Int, inputs: Int) -> Bool {
  @rows.size * inputs == outputs * @inputs_per_cycle
}

pub spec fn Polyphase.has_rate_of(self, other: Polyphase) -> Bool {
  @has_rate(other.rows.size, other.inputs_per_cycle)
}

// Whether the failure gives the rates of these two tables, in this order.
pub spec fn RateMismatch.names(self, left: Polyphase, right: Polyphase) -> Bool {
  left.has_rate(@left.numerator.value(), @left.denominator.value())
    and right.has_rate(@right.numerator.value(), @right.denominator.value())
}

pub spec fn NotRateOne.names(self, table: Polyphase) -> Bool {
  table.has_rate(@rate.numerator.value(), @rate.denominator.value())
}

pub spec fn Polyphase.delays_by(self, delay: Int) -> Bool {
  @has_rate(1, 1) and every x: Signal { @turns(x, delayed(x, delay)) }
}

pub spec fn Polyphase.causes(self, damage: Damage) -> Bool {
  every x: Signal {
    every y: Signal {
      if x.is_list(damage.input) and @turns(x, y) { damage.shows(x, y) }
    }
  }
}

// Whether the damage reports the output y, which isn't a copy of the input x at any delay.
pub spec fn Damage.shows(self, x: Signal, y: Signal) -> Bool {
  lists_all(@output, y) and every late: Position {
    if late.n >= 0 { not same_samples(y, delayed(x, late.n)) }
  }
}

// Whether these are just the stream's samples that aren't 0.
spec fn lists_all(samples: [Sample], y: Signal) -> Bool {
  samples.all(sample => sample.value.stands_for(y.at(sample.at), y.denominator))
    and every at: Position {
      samples.count(sample => sample.at == at.n) == Int(y.at(at.n) != 0)
    }
}

pub spec fn Polyphase.has_peak(self, peak: Peak) -> Bool {
  peak.has_test_input() and every x: Signal {
    every y: Signal {
      if @turns(x, y) { peak.holds_for(x, y) }
    }
  }
}

// Whether this is the most that the sizes of one phase's weights add up to.
pub spec fn Polyphase.has_largest_row(self, size: Fraction) -> Bool {
  (any row in @rows {
    size.stands_for(total_size(row.terms()), row.denominator().value())
  })
    and every row in @rows {
      total_size(row.terms()) * size.denominator.value()
        <= size.numerator.value() * row.denominator().value()
    }
}

spec fn total_size(terms: [Term]) -> Int {
  claim result >= 0

  terms.sum(term => magnitude(term.weight.value()))
}

// Whether the test input is a list of 1s and -1s, by rising position.
pub spec fn Peak.has_test_input(self) -> Bool {
  (every sample in @input {
    sample.value.stands_for(1, 1) or sample.value.stands_for(-1, 1)
  }) and every n in 1..@input.size { @input[n - 1].at < @input[n].at }
}

// Whether the peak is right about an input x that gives the output y.
pub spec fn Peak.holds_for(self, x: Signal, y: Signal) -> Bool {
  (if x.is_in_range() { @bounds(y) })
    and (if has_samples(x, @input) { @size.stands_for(y.at(@at), y.denominator) })
}

// Whether no sample is beyond the peak, and none reaches it before its position.
spec fn Peak.bounds(self, y: Signal) -> Bool {
  every at: Position {
    if 0 <= at.n < @at { y.excess(at.n, @size) < 0 } else { y.excess(at.n, @size) <= 0 }
  }
}

spec fn has_samples(x: Signal, samples: [Sample]) -> Bool {
  every sample in samples { sample.value.stands_for(x.at(sample.at), x.denominator) }
}

// Whether the report's worst error is right about an input x that gives the output y. If it's 0,
// that holds however large x is.
pub spec fn DamageReport.holds_for(self, x: Signal, y: Signal) -> Bool {
  @worst_error.has_test_input()
    and @worst_error.holds_for(x, added(y, negated(delayed(x, @delay))))
    and (if @worst_error.size.is_zero() { same_samples(y, delayed(x, @delay)) })
}

pub spec fn acts_in_series(whole: Polyphase, first: Polyphase, next: Polyphase) -> Bool {
  whole.has_rate(first.rows.size * next.rows.size, first.inputs_per_cycle * next.inputs_per_cycle)
    and every x: Signal {
      every y: Signal {
        every z: Signal {
          if first.turns(x, y) and next.turns(y, z) { whole.turns(x, z) }
        }
      }
    }
}

pub spec fn acts_in_parallel(whole: Polyphase, left: Polyphase, right: Polyphase) -> Bool {
  whole.has_rate(left.rows.size, left.inputs_per_cycle) and every x: Signal {
    every y: Signal {
      every z: Signal {
        if left.turns(x, y) and right.turns(x, z) { whole.turns(x, added(y, z)) }
      }
    }
  }
}

pub spec fn acts_as_difference(whole: Polyphase, left: Polyphase, right: Polyphase) -> Bool {
  whole.has_rate_of(left) and every x: Signal {
    every y: Signal {
      every z: Signal {
        if left.turns(x, y) and right.turns(x, z) { whole.turns(x, added(y, negated(z))) }
      }
    }
  }
}

spec fn Polyphase.gives(self, input: Signal, output: Signal, n: Int) -> Bool {
  @total(input.numerators, 0, n) * output.denominator
    == output.at(n) * @below(n) * input.denominator
}

// Returns the denominator of output n.
spec fn Polyphase.below(self, n: Int) -> Int {
  opaque

  claim result > 0

  @rows[n.floor_mod(@rows.size)].denominator().value()
}

// Returns output n before it's divided by its denominator, if cycle 0 begins at `start`.
spec fn Polyphase.total(self, input: [Int], start: Int, n: Int) -> Int {
  opaque

  row = @rows[n.floor_mod(@rows.size)]
  dot(row.terms(), input, start + n.floor_div(@rows.size) * @inputs_per_cycle)
}

spec fn dot(terms: [Term], input: [Int], start: Int) -> Int {
  terms.sum(term => term.weight.value() * item(input, start + term.offset))
}

// Whether the taps are the same filter as the row, in the same order.
spec fn are_taps_of(taps: [Tap], row: Row) -> Bool {
  taps.size == row.terms().size and every at, term in row.terms() {
    taps[at].offset == term.offset
      and taps[at].weight.stands_for(term.weight.value(), row.denominator().value())
  }
}

// Whether the row is the same filter as these terms over this denominator.
spec fn Row.stands_for(self, terms: [Term], denominator: Int) -> Bool {
  every w: Window {
    dot(@terms(), w.input, w.start) * denominator
      == dot(terms, w.input, w.start) * @denominator().value()
  }
}

// Any input, with a cycle that begins at any position in it.
spec data Window { input: [Int], start: Int }

// Whether the cycle is at most 2^24 samples long on either side, and no term reaches further.
pub spec fn Polyphase.is_modest(self) -> Bool {
  @rows.size <= 1 << 24 and @inputs_per_cycle <= 1 << 24 and every row in @rows {
    every term in row.terms() { -(1 << 24) <= term.offset <= 1 << 24 }
  }
}

spec fn is_newest_first(terms: [Term]) -> Bool {
  every later in 0..terms.size {
    every at in 0..later { terms[at].offset > terms[later].offset }
  }
}

spec fn has_no_zeros(terms: [Term]) -> Bool {
  every term in terms { term.weight.value() != 0 }
}

// Returns the weight that output n gives to input m, before it's divided by its denominator.
spec fn Polyphase.weight(self, n: Int, m: Int) -> Int {
  opaque

  weight_at(@rows[n.floor_mod(@rows.size)].terms(), m - n.floor_div(@rows.size) * @inputs_per_cycle)
}

spec fn weight_at(terms: [Term], offset: Int) -> Int {
  terms.sum(term => if term.offset == offset { term.weight.value() } else { 0 })
}

// Whether each weight of the whole is the left table's, plus `sign` times the right one's.
spec fn weighs_as_sum(whole: Polyphase, left: Polyphase, right: Polyphase, sign: Int) -> Bool {
  every at: Move {
    (below, other_below) = (left.below(at.outputs), right.below(at.outputs))
    whole.weight(at.outputs, at.inputs) * below * other_below
      == (
        left.weight(at.outputs, at.inputs) * other_below
          + sign * right.weight(at.outputs, at.inputs) * below
      ) * whole.below(at.outputs)
  }
}

// Adds up the weights that the first so many phases give to the input `lag` samples before them,
// over the product of their denominators.
spec fn Polyphase.lag_total(self, phases: Int, lag: Int) -> Int {
  if phases <= 0 { return 0 }
  last = phases - 1
  @lag_total(last, lag) * @below(last) + @weight(last, last - lag) * @lag_below(last)
}

// Returns that product.
spec fn Polyphase.lag_below(self, phases: Int) -> Int {
  claim result > 0

  if phases <= 0 { 1 } else { @lag_below(phases - 1) * @below(phases - 1) }
}

// Whether the row's weight at each lag is the average over this table's phases.
spec fn Polyphase.has_average(self, row: Row) -> Bool {
  every lag: Position {
    weight_at(row.terms(), -lag.n) * (@lag_below(@rows.size) * @rows.size)
      == @lag_total(@rows.size, lag.n) * row.denominator().value()
  }
}

// Whether this is a plain filter of the table's average weights.
spec fn Polyphase.is_average_of(self, table: Polyphase) -> Bool {
  @rows.size == 1 and @inputs_per_cycle == 1 and table.has_average(@rows[0])
}

// Whether the gain is the average weight at this delay, none is larger, and none as large is
// sooner.
spec fn Polyphase.has_gain(self, gain: Fraction, delay: Int) -> Bool {
  largest = @lag_total(@rows.size, delay)
  gain.stands_for(largest, @lag_below(@rows.size) * @rows.size) and every lag: Position {
    magnitude(@lag_total(@rows.size, lag.n)) + Int(0 <= lag.n < delay) <= magnitude(largest)
  }
}

pub spec fn Polyphase.splits_into(self, split: Split) -> Bool {
  @has_rate(1, 1)
    and split.steady.is_average_of(self)
    and split.aliasing.has_rate(1, 1)
    and weighs_as_sum(split.aliasing, self, split.steady, -1)
}

// Whether each weight is the multiple of 1/steps that's nearest to the table's, or on a tie the one
// that's further from 0.
pub spec fn Polyphase.is_rounding_of(self, table: Polyphase, steps: Int) -> Bool {
  every at: Move {
    is_nearest_step(
      @weight(at.outputs, at.inputs),
      @below(at.outputs),
      table.weight(at.outputs, at.inputs),
      table.below(at.outputs),
      steps,
    )
  }
}

// The same, for the one weight `above / below`, which came from `exact / exact_below`.
spec fn is_nearest_step(above: Int, below: Int, exact: Int, exact_below: Int, steps: Int) -> Bool {
  (new, was) = (above * exact_below, exact * below)
  half_steps = 2 * steps * magnitude(new - was)
  divides(below, above * steps)
    and half_steps <= below * exact_below
    and (if half_steps == below * exact_below { magnitude(new) > magnitude(was) })
}

// Whether no output reads a sample that the table's doesn't, or reads one with the opposite sign.
pub spec fn Polyphase.keeps_signs_of(self, table: Polyphase) -> Bool {
  every at: Move {
    (new, was) = (@weight(at.outputs, at.inputs), table.weight(at.outputs, at.inputs))
    (if new > 0 { was > 0 }) and (if new < 0 { was < 0 })
  }
}

// A move of so many outputs and so many inputs. It also names one weight, as a move from the start.
spec data Move { outputs: Int, inputs: Int }

pub spec fn Polyphase.is_simplest(self) -> Bool { @has_shortest_cycle() and @is_in_lowest_terms() }

spec fn Polyphase.is_in_lowest_terms(self) -> Bool {
  every row in @rows { row.is_in_lowest_terms() }
}

spec fn Row.is_in_lowest_terms(self) -> Bool { are_lowest_terms(@terms(), @denominator().value()) }

spec fn are_lowest_terms(terms: [Term], denominator: Int) -> Bool {
  opaque

  every factor: Whole {
    if is_common_factor(factor.value, terms, denominator) { factor.value <= 1 }
  }
}

spec fn is_common_factor(factor: Int, terms: [Term], denominator: Int) -> Bool {
  divides(factor, denominator) and every term in terms { divides(factor, term.weight.value()) }
}

// Whether no move that's shorter than a cycle, at the table's rate, leaves every weight as it was.
spec fn Polyphase.has_shortest_cycle(self) -> Bool {
  every move: Move {
    if 0 < move.outputs < @rows.size and @has_rate(move.outputs, move.inputs) {
      not @repeats_after(move)
    }
  }
}

spec fn Polyphase.repeats_after(self, move: Move) -> Bool {
  opaque

  every at: Move {
    @weight(at.outputs + move.outputs, at.inputs + move.inputs) == @weight(at.outputs, at.inputs)
      and @below(at.outputs + move.outputs) == @below(at.outputs)
  }
}
