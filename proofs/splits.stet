// Why the steady part is the average of the phases, and why the two parts add up to the system.

part of polyphase

// An impulse singles out a weight from a row's total.
spec fn impulse_window(offset: Int) -> Window {
  Window { input: impulse_at(0).numerators, start: -offset }
}

proof fn total_of_impulse(table: Polyphase, n: Int, m: Int) {
  claim table.total(impulse_at(0).numerators, -m, n) == table.weight(n, m)
}

proof fn sum_weighs(
  whole: Polyphase,
  left: Polyphase,
  right: Polyphase,
  left_cycles: Int,
  right_cycles: Int,
) {
  require is_sum(whole, left, right, left_cycles, right_cycles)

  claim weighs_as_sum(whole, left, right, 1)

  prove every at: Move {
    (below, other_below) = (left.below(at.outputs), right.below(at.outputs))
    whole.weight(at.outputs, at.inputs) * (below * other_below)
      == (
        other_below * left.weight(at.outputs, at.inputs)
          + below * right.weight(at.outputs, at.inputs)
      ) * whole.below(at.outputs)
  } by {
    (cycle, phase) = (at.outputs.floor_div(whole.rows.size), at.outputs.floor_mod(whole.rows.size))
    offset = at.inputs - cycle * whole.inputs_per_cycle
    weight_in_cycle(whole, cycle, phase, offset)
    row_of_sum_at(whole.rows[phase], left, right, phase, impulse_window(offset))
    dot_of_impulse(whole.rows[phase].terms(), 0, -offset)
    total_of_impulse(left, phase, offset)
    total_of_impulse(right, phase, offset)
    weight_repeats(left, cycle * left_cycles, phase, offset)
    weight_repeats(right, cycle * right_cycles, phase, offset)
  }
}

spec fn Polyphase.weighs_opposite_to(self, other: Polyphase) -> Bool {
  every at: Move {
    @weight(at.outputs, at.inputs) == -other.weight(at.outputs, at.inputs)
      and @below(at.outputs) == other.below(at.outputs)
  }
}

// Whether the totals, over `common`, add up the first so many phases at each lag.
spec fn Polyphase.are_overlaid(self, totals: Weights, common: Int, phases: Int) -> Bool {
  every lag: Position {
    w = impulse_window(-lag.n)
    weighed(totals, w.input, w.start) * @lag_below(phases) == @lag_total(phases, lag.n) * common
  }
}

proof fn overlays_one_more(
  table: Polyphase,
  totals: Weights,
  before: Weights,
  common: Int,
  phase: Int,
  scale: Int,
) {
  require 0 <= phase < table.rows.size, table.are_overlaid(before, common, phase)
  require scale * table.rows[phase].denominator().value() == common
  require every w: Window {
    weighed(totals, w.input, w.start)
      == weighed(before, w.input, w.start)
        + scale * dot(table.rows[phase].terms(), w.input, w.start - phase)
  }

  claim table.are_overlaid(totals, common, phase + 1)

  prove every lag: Position {
    w = impulse_window(-lag.n)
    weighed(totals, w.input, w.start) * table.lag_below(phase + 1)
      == table.lag_total(phase + 1, lag.n) * common
  } by {
    dot_of_impulse(table.rows[phase].terms(), 0, lag.n - phase)
    weight_in_cycle(table, 0, phase, phase - lag.n)
  }
}

proof fn overlaid_is_average(steady: Row, table: Polyphase, totals: Weights, common: Int) {
  require common > 0, table.are_overlaid(totals, common, table.rows.size)
  require every w: Window {
    dot(steady.terms(), w.input, w.start) * (common * table.rows.size)
      == weighed(totals, w.input, w.start) * steady.denominator().value()
  }

  claim table.has_average(steady)

  below = table.lag_below(table.rows.size)
  prove every lag: Position {
    weight_at(steady.terms(), -lag.n) * (below * table.rows.size)
      == table.lag_total(table.rows.size, lag.n) * steady.denominator().value()
  } by {
    dot_of_impulse(steady.terms(), 0, lag.n)
  }
}

proof fn weighs_as_sum_at(
  whole: Polyphase,
  left: Polyphase,
  right: Polyphase,
  sign: Int,
  at: Move,
) {
  require weighs_as_sum(whole, left, right, sign)

  spec (below, other_below) = (left.below(at.outputs), right.below(at.outputs))

  claim whole.weight(at.outputs, at.inputs) * below * other_below
    == (
      left.weight(at.outputs, at.inputs) * other_below
        + sign * right.weight(at.outputs, at.inputs) * below
    ) * whole.below(at.outputs)
}

pub proof fn parts_make_whole(table: Polyphase, split: Split, whole: Polyphase) {
  require table.splits_into(split), table.is_simplest()
  require weighs_as_sum(whole, split.steady, split.aliasing, 1),
    whole.has_rate(1, 1),
    whole.is_simplest()

  claim whole == table

  prove every at: Move {
    whole.weight(at.outputs, at.inputs) * table.below(at.outputs)
      == table.weight(at.outputs, at.inputs) * whole.below(at.outputs)
  } by {
    weighs_as_sum_at(whole, split.steady, split.aliasing, 1, at)
    cancels(
      whole.weight(at.outputs, at.inputs) * table.below(at.outputs),
      table.weight(at.outputs, at.inputs) * whole.below(at.outputs),
      split.steady.below(at.outputs) * split.aliasing.below(at.outputs),
    )
  }

  simplest_is_unique(whole, table)
}
