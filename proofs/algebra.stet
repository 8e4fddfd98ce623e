// Why the tables that are built in series and in parallel give the right outputs.

part of polyphase

spec fn weighed(weights: Weights, input: [Int], start: Int) -> Int {
  weights.entry_list().sum(entry => entry.value.value() * item(input, start + entry.key))
}

// Applies a row to the first table's outputs, counting its offsets from output `middle`.
spec fn fed(first: Polyphase, row: [Term], input: [Int], start: Int, middle: Int) -> Int {
  row.sum(term => term.weight.value() * first.total(input, start, middle + term.offset))
}

spec fn is_row_through(row: [Term], first: Polyphase, next: Polyphase, n: Int) -> Bool {
  n >= 0 and every w: Window {
    dot(row, w.input, w.start) == fed(
      first,
      next.rows[n % next.rows.size],
      w.input,
      w.start,
      n / next.rows.size * next.inputs_per_cycle,
    )
  }
}

// Whether each phase ends a run of at least so many silent ones, within the cycle.
spec fn Polyphase.has_silences(self, silences: [Size]) -> Bool {
  silences.size == @rows.size and every phase, length in silences { @ends_silence(phase, length) }
}

spec fn Polyphase.ends_silence(self, phase: Int, length: Int) -> Bool {
  length <= phase + 1 <= @rows.size
    and every earlier in phase + 1 - length..phase + 1 { @rows[earlier].size == 0 }
}

// The terms from `from` up to `to` all fall in one run of silent phases.
proof fn silence_feeds_nothing(
  first: Polyphase,
  row: [Term],
  middle: Int,
  from: Int,
  to: Int,
  length: Int,
) {
  require is_newest_first(row), 0 <= from <= to <= row.size, from < row.size
  require first.ends_silence((middle + row[from].offset).floor_mod(first.rows.size), length)
  require every at in from..to { row[at].offset > row[from].offset - length }

  claim every w: Window {
    fed(first, row[..to], w.input, w.start, middle)
      == fed(first, row[..from], w.input, w.start, middle)
  }

  if to > from {
    silence_feeds_nothing(first, row, middle, from, to - 1, length)
    n = middle + row[to - 1].offset
    prove every w: Window { first.total(w.input, w.start, n) == 0 }
  }
}

proof fn fed_shifts(first: Polyphase, row: [Term], input: [Int], cycles: Int, middle: Int) {
  claim fed(first, row, input, cycles * first.inputs_per_cycle, middle)
    == fed(first, row, input, 0, middle + cycles * first.rows.size)

  if row.last() is some(term) {
    fed_shifts(first, row[..row.size - 1], input, cycles, middle)
    total_shifts(first, input, 0, cycles, middle + term.offset)
  }
}

proof fn fed_is_dot(first: Polyphase, row: [Term], x: Signal, y: Signal, middle: Int) {
  require first.turns(x, y)

  claim fed(first, row, x.numerators, 0, middle) * y.denominator
    == dot(row, y.numerators, middle) * first.denominator.value() * x.denominator

  if row.last() is some(term) {
    fed_is_dot(first, row[..row.size - 1], x, y, middle)
    gives_at(first, x, y, Position { n: middle + term.offset })
  }
}

proof fn cancels(a: Int, b: Int, factor: Int) {
  require factor > 0, a * factor == b * factor

  claim a == b
}

proof fn gives_at(table: Polyphase, x: Signal, y: Signal, at: Position) {
  require table.turns(x, y)

  claim table.gives(x, y, at.n)
}

spec fn is_series(
  whole: Polyphase,
  first: Polyphase,
  next: Polyphase,
  first_cycles: Int,
  next_cycles: Int,
) -> Bool {
  first_cycles * first.rows.size == next_cycles * next.inputs_per_cycle
    and whole.inputs_per_cycle == first_cycles * first.inputs_per_cycle
    and whole.rows.size == next_cycles * next.rows.size
    and whole.denominator.value() == first.denominator.value() * next.denominator.value()
    and every n in 0..whole.rows.size { is_row_through(whole.rows[n], first, next, n) }
}

proof fn row_through_at(row: [Term], first: Polyphase, next: Polyphase, n: Int, w: Window) {
  require is_row_through(row, first, next, n)

  claim dot(row, w.input, w.start) == fed(
    first,
    next.rows[n % next.rows.size],
    w.input,
    w.start,
    n / next.rows.size * next.inputs_per_cycle,
  )
}

proof fn series_gives(
  whole: Polyphase,
  first: Polyphase,
  next: Polyphase,
  first_cycles: Int,
  next_cycles: Int,
  x: Signal,
  y: Signal,
  z: Signal,
  n: Int,
) {
  require is_series(whole, first, next, first_cycles, next_cycles),
    first.turns(x, y),
    next.turns(y, z)

  claim whole.gives(x, z, n)

  cycle = n.floor_div(whole.rows.size)
  phase = n.floor_mod(whole.rows.size)
  inner_cycle = phase / next.rows.size
  inner_phase = phase % next.rows.size
  next_cycle = cycle * next_cycles + inner_cycle
  row = next.rows[inner_phase]
  middle = next_cycle * next.inputs_per_cycle
  prove n == next_cycle * next.rows.size + inner_phase
  prove whole.total(x.numerators, 0, n) == fed(first, row, x.numerators, 0, middle) by {
    total_in_cycle(whole, x.numerators, 0, cycle, phase)
    w = Window { input: x.numerators, start: cycle * whole.inputs_per_cycle }
    row_through_at(whole.rows[phase], first, next, phase, w)
    fed_shifts(first, row, x.numerators, cycle * first_cycles, inner_cycle * next.inputs_per_cycle)
  }

  total_in_cycle(next, y.numerators, 0, next_cycle, inner_phase)
  fed_is_dot(first, row, x, y, middle)

  // This spares the prover a long search for the factor to cancel.
  cancels(
    whole.total(x.numerators, 0, n) * z.denominator,
    z.at(n) * whole.denominator.value() * x.denominator,
    y.denominator,
  )
}

proof fn series_turns(
  whole: Polyphase,
  first: Polyphase,
  next: Polyphase,
  first_cycles: Int,
  next_cycles: Int,
) {
  require is_series(whole, first, next, first_cycles, next_cycles)

  claim acts_in_series(whole, first, next)

  prove every x: Signal {
    every y: Signal {
      every z: Signal {
        every at: Position {
          if first.turns(x, y) and next.turns(y, z) { whole.gives(x, z, at.n) }
        }
      }
    }
  } by {
    series_gives(whole, first, next, first_cycles, next_cycles, x, y, z, at.n)
  }
}

spec fn is_row_of_sum(row: [Term], left: Polyphase, right: Polyphase, n: Int) -> Bool {
  every w: Window {
    dot(row, w.input, w.start)
      == right.denominator.value() * left.total(w.input, w.start, n)
        + left.denominator.value() * right.total(w.input, w.start, n)
  }
}

proof fn row_of_sum_at(row: [Term], left: Polyphase, right: Polyphase, n: Int, w: Window) {
  require is_row_of_sum(row, left, right, n)

  claim dot(row, w.input, w.start)
    == right.denominator.value() * left.total(w.input, w.start, n)
      + left.denominator.value() * right.total(w.input, w.start, n)
}

// Whether one cycle of the whole is just so many cycles of the branch.
spec fn spans(whole: Polyphase, branch: Polyphase, cycles: Int) -> Bool {
  whole.rows.size == cycles * branch.rows.size
    and whole.inputs_per_cycle == cycles * branch.inputs_per_cycle
}

spec fn is_sum(
  whole: Polyphase,
  left: Polyphase,
  right: Polyphase,
  left_cycles: Int,
  right_cycles: Int,
) -> Bool {
  spans(whole, left, left_cycles)
    and spans(whole, right, right_cycles)
    and whole.denominator.value() == left.denominator.value() * right.denominator.value()
    and every n in 0..whole.rows.size { is_row_of_sum(whole.rows[n], left, right, n) }
}

proof fn sum_gives(
  whole: Polyphase,
  left: Polyphase,
  right: Polyphase,
  left_cycles: Int,
  right_cycles: Int,
  x: Signal,
  y: Signal,
  z: Signal,
  at: Position,
) {
  require is_sum(whole, left, right, left_cycles, right_cycles), left.turns(x, y), right.turns(x, z)

  claim whole.gives(x, added(y, z), at.n)

  cycle = at.n.floor_div(whole.rows.size)
  phase = at.n.floor_mod(whole.rows.size)
  prove whole.total(x.numerators, 0, at.n)
      == right.denominator.value() * left.total(x.numerators, 0, at.n)
        + left.denominator.value() * right.total(x.numerators, 0, at.n) by {
    total_in_cycle(whole, x.numerators, 0, cycle, phase)
    w = Window { input: x.numerators, start: cycle * whole.inputs_per_cycle }
    row_of_sum_at(whole.rows[phase], left, right, phase, w)
    total_shifts(left, x.numerators, 0, cycle * left_cycles, phase)
    total_shifts(right, x.numerators, 0, cycle * right_cycles, phase)
  }

  gives_at(left, x, y, at)
  gives_at(right, x, z, at)
}

proof fn sum_turns(
  whole: Polyphase,
  left: Polyphase,
  right: Polyphase,
  left_cycles: Int,
  right_cycles: Int,
) {
  require is_sum(whole, left, right, left_cycles, right_cycles)

  claim acts_in_parallel(whole, left, right)

  prove every x: Signal {
    every y: Signal {
      every z: Signal {
        every at: Position {
          if left.turns(x, y) and right.turns(x, z) { whole.gives(x, added(y, z), at.n) }
        }
      }
    }
  } by {
    sum_gives(whole, left, right, left_cycles, right_cycles, x, y, z, at)
  }
}

proof fn opposite_turns(opposite: Polyphase, table: Polyphase) {
  require spans(opposite, table, 1), opposite.denominator == table.denominator
  require every phase, row in table.rows { scales(opposite.rows[phase], row, -1) }

  claim every x: Signal {
    every y: Signal {
      if table.turns(x, y) { opposite.turns(x, negated(y)) }
    }
  }

  prove every x: Signal {
    every at: Position {
      opposite.total(x.numerators, 0, at.n) == -table.total(x.numerators, 0, at.n)
    }
  } by {
    (cycle, phase) = (at.n.floor_div(table.rows.size), at.n.floor_mod(table.rows.size))
    total_in_cycle(opposite, x.numerators, 0, cycle, phase)

    // Negating each weight of a row negates its total.
    start = cycle * table.inputs_per_cycle
    dot_scales(opposite.rows[phase], table.rows[phase], -1, x.numerators, start)
  }
}
