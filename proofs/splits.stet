// Why the steady part is the average of the phases, and why the two parts add up to the system.

part of polyphase

// An impulse singles out a weight from a row's total.
spec fn impulse_window(offset: Int) -> Window {
  Window { input: impulse_at(0).numerators, start: -offset }
}

proof fn total_of_impulse(table: Polyphase, n: Int, m: Int) {
  claim table.total(impulse_at(0).numerators, -m, n) == table.weight(n, m)

  (cycle, phase) = (n.floor_div(table.rows.size), n.floor_mod(table.rows.size))
  weight_in_cycle(table, cycle, phase, m - cycle * table.inputs_per_cycle)
}

proof fn sum_weighs(
  whole: Polyphase,
  left: Polyphase,
  right: Polyphase,
  left_cycles: Int,
  right_cycles: Int,
) {
  require is_sum(whole, left, right, left_cycles, right_cycles)

  claim weighs_as_sum(whole, left, right, 1)

  prove every at: Move {
    whole.weight(at.outputs, at.inputs)
      == right.denominator.value() * left.weight(at.outputs, at.inputs)
        + left.denominator.value() * right.weight(at.outputs, at.inputs)
  } by {
    (cycle, phase) = (at.outputs.floor_div(whole.rows.size), at.outputs.floor_mod(whole.rows.size))
    offset = at.inputs - cycle * whole.inputs_per_cycle
    weight_in_cycle(whole, cycle, phase, offset)
    row_of_sum_at(whole.rows[phase], left, right, phase, impulse_window(offset))
    dot_of_impulse(whole.rows[phase], 0, -offset)
    total_of_impulse(left, phase, offset)
    total_of_impulse(right, phase, offset)
    weight_repeats(left, cycle * left_cycles, phase, offset)
    weight_repeats(right, cycle * right_cycles, phase, offset)
  }
}

spec fn Polyphase.weighs_opposite_to(self, other: Polyphase) -> Bool {
  @denominator == other.denominator and every at: Move {
    @weight(at.outputs, at.inputs) == -other.weight(at.outputs, at.inputs)
  }
}

// Adds up the first so many phases, each moved back so that its output is at the start.
spec fn Polyphase.overlaid(self, phases: Int, w: Window) -> Int {
  if phases <= 0 or phases > @rows.size { return 0 }
  @overlaid(phases - 1, w) + dot(@rows[phases - 1], w.input, w.start - (phases - 1))
}

proof fn overlaid_impulse(table: Polyphase, phases: Int, lag: Int) {
  require 0 <= phases <= table.rows.size

  claim table.overlaid(phases, impulse_window(-lag)) == table.lag_total(phases, lag)

  if phases > 0 {
    phase = phases - 1
    overlaid_impulse(table, phase, lag)
    dot_of_impulse(table.rows[phase], 0, lag - phase)
  }
}

// Whether the row's weight at each lag is the total of this table's.
spec fn Polyphase.has_totals(self, row: [Term]) -> Bool {
  every lag: Position { weight_at(row, -lag.n) == @lag_total(@rows.size, lag.n) }
}

proof fn overlaid_is_average(steady: Polyphase, table: Polyphase) {
  require steady.rows.size == 1, steady.inputs_per_cycle == 1
  require steady.denominator.value() == table.denominator.value() * table.rows.size
  require every w: Window {
    dot(steady.rows[0], w.input, w.start) == table.overlaid(table.rows.size, w)
  }

  claim table.has_totals(steady.rows[0])
  claim steady.is_average_of(table)

  prove every lag: Position {
    weight_at(steady.rows[0], -lag.n) == table.lag_total(table.rows.size, lag.n)
      and steady.weight(0, -lag.n) == table.lag_total(table.rows.size, lag.n)
  } by {
    overlaid_impulse(table, table.rows.size, lag.n)
    dot_of_impulse(steady.rows[0], 0, lag.n)
  }
}

proof fn weighs_as_sum_at(
  whole: Polyphase,
  left: Polyphase,
  right: Polyphase,
  sign: Int,
  at: Move,
) {
  require weighs_as_sum(whole, left, right, sign)

  spec (below, other_below) = (left.denominator.value(), right.denominator.value())

  claim whole.weight(at.outputs, at.inputs) * below * other_below
    == (
      left.weight(at.outputs, at.inputs) * other_below
        + sign * right.weight(at.outputs, at.inputs) * below
    ) * whole.denominator.value()
}

pub proof fn parts_make_whole(table: Polyphase, split: Split, whole: Polyphase) {
  require table.splits_into(split), table.is_simplest()
  require weighs_as_sum(whole, split.steady, split.aliasing, 1),
    whole.has_rate(1, 1),
    whole.is_simplest()

  claim whole == table

  prove every at: Move {
    whole.weight(at.outputs, at.inputs) * table.denominator.value()
      == table.weight(at.outputs, at.inputs) * whole.denominator.value()
  } by {
    weighs_as_sum_at(whole, split.steady, split.aliasing, 1, at)
    cancels(
      whole.weight(at.outputs, at.inputs) * table.denominator.value(),
      table.weight(at.outputs, at.inputs) * whole.denominator.value(),
      split.steady.denominator.value() * split.aliasing.denominator.value(),
    )
  }

  simplest_is_unique(whole, table)
}
