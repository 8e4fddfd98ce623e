// Why a report has the right delay and gain, and why only a pure delay has no error.

part of polyphase

spec fn is_largest(largest: Term, terms: [Term]) -> Bool {
  if terms.size == 0 { return largest.offset == 0 and largest.weight.value() == 0 }
  terms.has(largest) and every term in terms {
    magnitude(term.weight.value()) + Int(term.offset > largest.offset)
      <= magnitude(largest.weight.value())
  }
}

proof fn largest_is_gain(table: Polyphase, steady: Row, largest: Term, gain: Fraction) {
  require table.has_average(steady), is_largest(largest, steady.terms())
  require gain.stands_for(largest.weight.value(), steady.denominator().value())

  claim table.has_gain(gain, -largest.offset)

  (delay, weight) = (Position { n: -largest.offset }, largest.weight.value())
  (below, all_below) =
    (steady.denominator().value(), table.lag_below(table.rows.size) * table.rows.size)
  total = table.lag_total(table.rows.size, delay.n)
  magnitudes_scale(weight, all_below, total, below)
  prove every lag: Position {
    magnitude(table.lag_total(table.rows.size, lag.n)) + Int(0 <= lag.n < delay.n)
      <= magnitude(total)
  } by {
    (own, own_total) = (weight_at(steady.terms(), -lag.n), table.lag_total(table.rows.size, lag.n))
    weight_has_term(steady.terms(), -lag.n)
    prove magnitude(own) + Int(0 <= lag.n < delay.n) <= magnitude(weight)
    magnitudes_scale(own, all_below, own_total, below)
  }
}

spec fn Polyphase.is_silent(self) -> Bool {
  every at: Move { @weight(at.outputs, at.inputs) == 0 }
}

proof fn only_silence_has_no_peak(table: Polyphase, size: Fraction) {
  require table.has_largest_row(size)

  claim size.is_zero() == table.is_silent()
  claim if size.is_zero() {
    every row in table.rows { row.terms().size == 0 }
  }

  if size.is_zero() {
    prove every row in table.rows { row.terms().size == 0 } by { any_term_gives_size(row.terms()) }
  } else if table.rows.find_where(row => row.terms().size > 0) is some(phase) {
    first = Move { outputs: phase, inputs: table.rows[phase].terms()[0].offset }
    weight_in_cycle(table, 0, phase, first.inputs)
  }
}

proof fn no_peak_no_output(table: Polyphase, size: Fraction, x: Signal, y: Signal, at: Position) {
  require table.has_largest_row(size), size.is_zero(), table.turns(x, y)

  claim y.at(at.n) == 0

  only_silence_has_no_peak(table, size)
  total_in_cycle(
    table,
    x.numerators,
    0,
    at.n.floor_div(table.rows.size),
    at.n.floor_mod(table.rows.size),
  )
  gives_at(table, x, y, at)
}

proof fn error_holds(error: Polyphase, report: DamageReport, x: Signal, y: Signal) {
  require error.has_peak(report.worst_error), error.has_largest_row(report.worst_error.size)
  require error.turns(x, added(y, negated(delayed(x, report.delay))))

  claim report.holds_for(x, y)

  late = delayed(x, report.delay)
  wrong = added(y, negated(late))
  if report.worst_error.size.is_zero() {
    prove every at: Position {
      y.at(at.n) * late.denominator == late.at(at.n) * y.denominator
    } by {
      no_peak_no_output(error, report.worst_error.size, x, wrong, at)
    }
  }
}

spec fn Polyphase.is_delay(self, count: Int) -> Bool {
  @only_copies(-count) and @rows.size == 1 and @inputs_per_cycle == 1
}

proof fn weight_of_delay(table: Polyphase, count: Int, n: Int, m: Int) {
  require table.is_delay(count)

  claim table.weight(n, m) == Int(n - m == count) and table.below(n) == 1
}

proof fn delay_has_no_error(
  table: Polyphase,
  late: Int,
  plain: Polyphase,
  error: Polyphase,
  report: DamageReport,
) {
  require table.is_delay(late),
    table.has_gain(report.gain, report.delay),
    plain.is_delay(report.delay)
  require weighs_as_sum(error, table, plain, -1), error.has_largest_row(report.worst_error.size)

  claim report.delay == late and report.worst_error.size.is_zero()

  lag = Position { n: late }
  weight_of_delay(table, late, 0, -report.delay)
  prove table.lag_total(table.rows.size, lag.n) == 1
  prove report.delay == late
  prove every at: Move { error.weight(at.outputs, at.inputs) == 0 } by {
    // The two tables have the same weight here, and the error is their difference.
    weight_of_delay(table, late, at.outputs, at.inputs)
    weight_of_delay(plain, late, at.outputs, at.inputs)
    weighs_as_sum_at(error, table, plain, -1, at)
  }

  only_silence_has_no_peak(error, report.worst_error.size)
}
