// Why having no aliasing, having one phase, and letting a delay pass through are all the same.

part of polyphase

proof fn steady_table_has_one_phase(table: Polyphase) {
  spec step = Move { outputs: 1, inputs: 1 }

  require table.is_simplest(), table.has_rate(1, 1), table.weighs_like(table, step)

  claim table.rows.size == 1

  prove every at: Move {
    table.weight(at.outputs + 1, at.inputs + 1) == table.weight(at.outputs, at.inputs)
      and table.below(at.outputs + 1) == table.below(at.outputs)
  } by {
    written_alike(table, table, step, at)
  }

  // The table repeats after one sample, and its cycle is the shortest.
  prove table.repeats_after(step)
}

pub proof fn only_one_phase_has_no_aliasing(table: Polyphase, split: Split, size: Fraction) {
  require table.is_simplest(), table.splits_into(split), split.aliasing.has_largest_row(size)

  claim size.is_zero() == (table.outputs_per_cycle() == 1)

  only_silence_has_no_peak(split.aliasing, size)
  steady = split.steady.rows[0]
  if table.rows.size == 1 {
    prove every at: Move { split.aliasing.weight(at.outputs, at.inputs) == 0 } by {
      offset = at.inputs - at.outputs
      lag = Position { n: -offset }
      aliasing_weight(table, split, steady, at.outputs, offset)
      weight_repeats(table, at.outputs, 0, offset)
      prove table.lag_total(1, lag.n) == table.weight(0, offset)
      prove table.lag_below(1) == table.below(0)
      prove weight_at(steady.terms(), -lag.n) * table.below(0)
        == table.weight(0, offset) * steady.denominator().value()
    }
  } else if size.is_zero() {
    prove every at: Move {
      table.weighs_like_at(table, Move { outputs: 1, inputs: 1 }, at)
    } by {
      (next, offset) =
        (Move { outputs: at.outputs + 1, inputs: at.inputs + 1 }, at.inputs - at.outputs)
      (average, below) = (weight_at(steady.terms(), offset), steady.denominator().value())
      aliasing_weight(table, split, steady, at.outputs, offset)
      aliasing_weight(table, split, steady, next.outputs, offset)
      prove table.weight(at.outputs, at.inputs) * below == average * table.below(at.outputs)
    }

    steady_table_has_one_phase(table)
  }
}

proof fn total_of_delayed(table: Polyphase, x: Signal, n: Int) {
  claim table.total(delayed(x, 1).numerators, 0, n) == table.total(x.numerators, -1, n)
}

pub proof fn one_phase_passes_delay(table: Polyphase, x: Signal, y: Signal, z: Signal) {
  require table.outputs_per_cycle() == 1, table.has_rate(1, 1)
  require table.turns(x, y), table.turns(delayed(x, 1), z)

  claim same_samples(z, delayed(y, 1))

  prove every at: Position {
    z.at(at.n) * y.denominator == delayed(y, 1).at(at.n) * z.denominator
  } by {
    total_of_delayed(table, x, at.n)
    total_shifts(table, x.numerators, 0, -1, at.n)
    cancels(
      z.at(at.n) * y.denominator,
      y.at(at.n - 1) * z.denominator,
      table.below(at.n) * x.denominator,
    )
  }
}

// Whether the response to an impulse just after position m is the same, one sample later.
pub spec fn Polyphase.moves_response(self, m: Int) -> Bool {
  every at: Position {
    @weight(at.n + 1, m + 1) * @below(at.n) == @weight(at.n, m) * @below(at.n + 1)
  }
}

pub proof fn response_moves(table: Polyphase, m: Int, y: Signal, z: Signal) {
  require m >= 0, table.turns(impulse_at(m), y), table.turns(delayed(impulse_at(m), 1), z)
  require same_samples(z, delayed(y, 1))

  claim table.moves_response(m)

  prove every at: Position {
    table.weight(at.n + 1, m + 1) * table.below(at.n)
      == table.weight(at.n, m) * table.below(at.n + 1)
  } by {
    next = Position { n: at.n + 1 }
    (cycle, phase) = (next.n.floor_div(table.rows.size), next.n.floor_mod(table.rows.size))
    start = cycle * table.inputs_per_cycle
    total_of_delayed(table, impulse_at(m), next.n)
    dot_of_impulse(table.rows[phase].terms(), m, start - 1)
    prove table.weight(next.n, m + 1) * z.denominator == z.at(next.n) * table.below(next.n)
    prove z.at(next.n) * y.denominator == y.at(at.n) * z.denominator
    impulse_gives_weight(table, y, at.n, m)
    cancels(
      table.weight(next.n, m + 1) * table.below(at.n),
      table.weight(at.n, m) * table.below(next.n),
      y.denominator * z.denominator,
    )
  }
}

// A weight for an input before the start is the same as one that's some cycles later.
pub proof fn moving_responses_need_one_phase(table: Polyphase) {
  require table.is_simplest(), table.has_rate(1, 1)
  require every m: Position {
    if m.n >= 0 { table.moves_response(m.n) }
  }

  claim table.outputs_per_cycle() == 1

  prove every at: Move {
    table.weighs_like_at(table, Move { outputs: 1, inputs: 1 }, at)
  } by {
    cycles = max(0, -at.inputs)
    weight_repeats(table, cycles, at.outputs + 1, at.inputs + 1)
    weight_repeats(table, cycles, at.outputs, at.inputs)
  }

  // Now every weight is known to repeat after one sample.
  steady_table_has_one_phase(table)
}
