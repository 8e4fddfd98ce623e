// Why the tables that are built in series and in parallel give the right outputs.

part of polyphase

spec fn weighed(weights: Weights, input: [Int], start: Int) -> Int {
  weights.entry_list().sum(entry => entry.value.value() * item(input, start + entry.key))
}

// An input and an output for a table, both read from the start of some cycle.
spec data Feed { x: Signal, y: Signal, cycles: Int }

spec fn Polyphase.input_dot(self, terms: [Term], feed: Feed) -> Int {
  dot(terms, feed.x.numerators, feed.cycles * @inputs_per_cycle)
}

spec fn Polyphase.output_dot(self, terms: [Term], feed: Feed, middle: Int) -> Int {
  dot(terms, feed.y.numerators, feed.cycles * @rows.size + middle)
}

// Whether the heard terms make as much of this table's output as all of them do from `middle`.
spec fn Polyphase.hears(self, heard: [Term], terms: [Term], middle: Int) -> Bool {
  every feed: Feed {
    if @turns(feed.x, feed.y) {
      @output_dot(heard, feed, 0) == @output_dot(terms, feed, middle)
    }
  }
}

// Whether the weights, over `common`, make of this table's input what the terms make of its output.
spec fn Polyphase.feeds(self, weights: Weights, common: Int, terms: [Term]) -> Bool {
  every feed: Feed {
    if @turns(feed.x, feed.y) { @feeds_one(weights, common, terms, feed) }
  }
}

spec fn Polyphase.feeds_one(
  self,
  weights: Weights,
  common: Int,
  terms: [Term],
  feed: Feed,
) -> Bool {
  weighed(weights, feed.x.numerators, feed.cycles * @inputs_per_cycle) * feed.y.denominator
    == @output_dot(terms, feed, 0) * common * feed.x.denominator
}

spec fn is_row_through(row: Row, first: Polyphase, next: Polyphase, n: Int) -> Bool {
  opaque

  every feed: Feed {
    if first.turns(feed.x, feed.y) { passes_through(row, first, next, n, feed) }
  }
}

spec fn passes_through(row: Row, first: Polyphase, next: Polyphase, n: Int, feed: Feed) -> Bool {
  first.input_dot(row.terms(), feed) * next.below(n) * feed.y.denominator
    == next.total(feed.y.numerators, feed.cycles * first.rows.size, n) * row.denominator().value()
      * feed.x.denominator
}

// Whether each phase ends a run of at least so many silent ones, within the cycle.
spec fn Polyphase.has_silences(self, silences: [Size]) -> Bool {
  silences.size == @rows.size and every phase, length in silences { @ends_silence(phase, length) }
}

spec fn Polyphase.ends_silence(self, phase: Int, length: Int) -> Bool {
  length <= phase + 1 <= @rows.size
    and every earlier in phase + 1 - length..phase + 1 { @rows[earlier].terms().size == 0 }
}

proof fn silent_phase_gives_nothing(table: Polyphase, x: Signal, y: Signal, n: Int) {
  require table.turns(x, y), table.rows[n.floor_mod(table.rows.size)].terms().size == 0

  claim y.at(n) == 0

  prove table.total(x.numerators, 0, n) == 0
}

// The terms from `from` up to `to` all fall in one run of silent phases.
proof fn silence_is_not_heard(
  first: Polyphase,
  heard: [Term],
  terms: [Term],
  middle: Int,
  from: Int,
  to: Int,
  length: Int,
) {
  require is_newest_first(terms), 0 <= from <= to <= terms.size, from < terms.size
  require first.ends_silence((middle + terms[from].offset).floor_mod(first.rows.size), length)
  require every at in from..to { terms[at].offset > terms[from].offset - length }
  require first.hears(heard, terms[..from], middle)

  claim first.hears(heard, terms[..to], middle)

  if to > from {
    silence_is_not_heard(first, heard, terms, middle, from, to - 1, length)
    n = middle + terms[to - 1].offset
    prove every feed: Feed {
      if first.turns(feed.x, feed.y) { feed.y.at(feed.cycles * first.rows.size + n) == 0 }
    } by {
      silent_phase_gives_nothing(first, feed.x, feed.y, feed.cycles * first.rows.size + n)
    }
  }
}

proof fn feeds_one_more(
  first: Polyphase,
  weights: Weights,
  before: Weights,
  common: Int,
  terms: [Term],
  scale: Int,
) {
  require terms.size > 0, first.feeds(before, common, terms[..terms.size - 1])

  spec term = terms[terms.size - 1]

  require scale * first.below(term.offset) == term.weight.value() * common
  require every w: Window {
    weighed(weights, w.input, w.start)
      == weighed(before, w.input, w.start) + scale * first.total(w.input, w.start, term.offset)
  }

  claim first.feeds(weights, common, terms)

  prove every feed: Feed {
    if first.turns(feed.x, feed.y) { first.feeds_one(weights, common, terms, feed) }
  } by {
    w = Window { input: feed.x.numerators, start: feed.cycles * first.inputs_per_cycle }
    total_shifts(first, w.input, 0, feed.cycles, term.offset)
    prove first.feeds_one(before, common, terms[..terms.size - 1], feed)
  }
}

proof fn fed_row_goes_through(
  row: Row,
  first: Polyphase,
  next: Polyphase,
  n: Int,
  weights: Weights,
  common: Int,
  heard: [Term],
) {
  require n >= 0, common > 0, first.feeds(weights, common, heard)
  require first.hears(
    heard,
    next.rows[n % next.rows.size].terms(),
    n / next.rows.size * next.inputs_per_cycle,
  )
  require every w: Window {
    dot(row.terms(), w.input, w.start) * (common * next.below(n))
      == weighed(weights, w.input, w.start) * row.denominator().value()
  }

  claim is_row_through(row, first, next, n)

  prove every feed: Feed {
    if first.turns(feed.x, feed.y) { passes_through(row, first, next, n, feed) }
  } by {
    total = next.total(feed.y.numerators, feed.cycles * first.rows.size, n)
    prove total == first.output_dot(heard, feed, 0)
    cancels(
      first.input_dot(row.terms(), feed) * next.below(n) * feed.y.denominator,
      total * row.denominator().value() * feed.x.denominator,
      common,
    )
  }
}

proof fn gives_at(table: Polyphase, x: Signal, y: Signal, at: Position) {
  require table.turns(x, y)

  claim table.gives(x, y, at.n)
}

spec fn is_series(
  whole: Polyphase,
  first: Polyphase,
  next: Polyphase,
  first_cycles: Int,
  next_cycles: Int,
) -> Bool {
  first_cycles * first.rows.size == next_cycles * next.inputs_per_cycle
    and whole.inputs_per_cycle == first_cycles * first.inputs_per_cycle
    and whole.rows.size == next_cycles * next.rows.size
    and every n in 0..whole.rows.size { is_row_through(whole.rows[n], first, next, n) }
}

proof fn row_through_at(row: Row, first: Polyphase, next: Polyphase, n: Int, feed: Feed) {
  require is_row_through(row, first, next, n), first.turns(feed.x, feed.y)

  claim passes_through(row, first, next, n, feed)
}

proof fn series_gives(
  whole: Polyphase,
  first: Polyphase,
  next: Polyphase,
  first_cycles: Int,
  next_cycles: Int,
  x: Signal,
  y: Signal,
  z: Signal,
  n: Int,
) {
  require is_series(whole, first, next, first_cycles, next_cycles),
    first.turns(x, y),
    next.turns(y, z)

  claim whole.gives(x, z, n)

  cycle = n.floor_div(whole.rows.size)
  phase = n.floor_mod(whole.rows.size)
  total_in_cycle(whole, x.numerators, 0, cycle, phase)
  total_shifts(next, y.numerators, 0, cycle * next_cycles, phase)
  row_through_at(whole.rows[phase], first, next, phase, Feed { x, y, cycles: cycle * first_cycles })
  prove n == phase + cycle * next_cycles * next.rows.size
  prove cycle * first_cycles * first.rows.size == cycle * next_cycles * next.inputs_per_cycle
  prove cycle * first_cycles * first.inputs_per_cycle == cycle * whole.inputs_per_cycle
  prove whole.total(x.numerators, 0, n) * next.below(n) * y.denominator
    == next.total(y.numerators, 0, n) * whole.below(n) * x.denominator

  // This spares the prover a long search for the factor to cancel.
  cancels(
    whole.total(x.numerators, 0, n) * z.denominator,
    z.at(n) * whole.below(n) * x.denominator,
    next.below(n) * y.denominator,
  )
}

proof fn series_turns(
  whole: Polyphase,
  first: Polyphase,
  next: Polyphase,
  first_cycles: Int,
  next_cycles: Int,
) {
  require is_series(whole, first, next, first_cycles, next_cycles)

  claim acts_in_series(whole, first, next)

  prove every x: Signal {
    every y: Signal {
      every z: Signal {
        every at: Position {
          if first.turns(x, y) and next.turns(y, z) { whole.gives(x, z, at.n) }
        }
      }
    }
  } by {
    series_gives(whole, first, next, first_cycles, next_cycles, x, y, z, at.n)
  }
}

spec fn is_row_of_sum(row: Row, left: Polyphase, right: Polyphase, n: Int) -> Bool {
  opaque

  every w: Window { adds_up(row, left, right, n, w) }
}

spec fn adds_up(row: Row, left: Polyphase, right: Polyphase, n: Int, w: Window) -> Bool {
  dot(row.terms(), w.input, w.start) * (left.below(n) * right.below(n))
    == (
      right.below(n) * left.total(w.input, w.start, n)
        + left.below(n) * right.total(w.input, w.start, n)
    ) * row.denominator().value()
}

proof fn weights_make_row_of_sum(
  row: Row,
  left: Polyphase,
  right: Polyphase,
  n: Int,
  weights: Weights,
) {
  require every w: Window {
    weighed(weights, w.input, w.start)
      == right.below(n) * left.total(w.input, w.start, n)
        + left.below(n) * right.total(w.input, w.start, n)
  }

  require every w: Window {
    dot(row.terms(), w.input, w.start) * (left.below(n) * right.below(n))
      == weighed(weights, w.input, w.start) * row.denominator().value()
  }

  claim is_row_of_sum(row, left, right, n)
}

proof fn row_of_sum_at(row: Row, left: Polyphase, right: Polyphase, n: Int, w: Window) {
  require is_row_of_sum(row, left, right, n)

  claim adds_up(row, left, right, n, w)
}

// Whether one cycle of the whole is just so many cycles of the branch.
spec fn spans(whole: Polyphase, branch: Polyphase, cycles: Int) -> Bool {
  whole.rows.size == cycles * branch.rows.size
    and whole.inputs_per_cycle == cycles * branch.inputs_per_cycle
}

spec fn is_sum(
  whole: Polyphase,
  left: Polyphase,
  right: Polyphase,
  left_cycles: Int,
  right_cycles: Int,
) -> Bool {
  spans(whole, left, left_cycles)
    and spans(whole, right, right_cycles)
    and every n in 0..whole.rows.size { is_row_of_sum(whole.rows[n], left, right, n) }
}

proof fn sum_gives(
  whole: Polyphase,
  left: Polyphase,
  right: Polyphase,
  left_cycles: Int,
  right_cycles: Int,
  x: Signal,
  y: Signal,
  z: Signal,
  at: Position,
) {
  require is_sum(whole, left, right, left_cycles, right_cycles), left.turns(x, y), right.turns(x, z)

  claim whole.gives(x, added(y, z), at.n)

  cycle = at.n.floor_div(whole.rows.size)
  phase = at.n.floor_mod(whole.rows.size)
  prove whole.total(x.numerators, 0, at.n) * (left.below(at.n) * right.below(at.n))
      == (
        right.below(at.n) * left.total(x.numerators, 0, at.n)
          + left.below(at.n) * right.total(x.numerators, 0, at.n)
      ) * whole.below(at.n) by {
    total_in_cycle(whole, x.numerators, 0, cycle, phase)
    w = Window { input: x.numerators, start: cycle * whole.inputs_per_cycle }
    row_of_sum_at(whole.rows[phase], left, right, phase, w)
    total_shifts(left, x.numerators, 0, cycle * left_cycles, phase)
    total_shifts(right, x.numerators, 0, cycle * right_cycles, phase)
  }

  cancels(
    whole.total(x.numerators, 0, at.n) * (y.denominator * z.denominator),
    (y.at(at.n) * z.denominator + z.at(at.n) * y.denominator) * whole.below(at.n) * x.denominator,
    left.below(at.n) * right.below(at.n),
  )
}

proof fn sum_turns(
  whole: Polyphase,
  left: Polyphase,
  right: Polyphase,
  left_cycles: Int,
  right_cycles: Int,
) {
  require is_sum(whole, left, right, left_cycles, right_cycles)

  claim acts_in_parallel(whole, left, right)

  prove every x: Signal {
    every y: Signal {
      every z: Signal {
        every at: Position {
          if left.turns(x, y) and right.turns(x, z) { whole.gives(x, added(y, z), at.n) }
        }
      }
    }
  } by {
    sum_gives(whole, left, right, left_cycles, right_cycles, x, y, z, at)
  }
}

proof fn opposite_turns(opposite: Polyphase, table: Polyphase) {
  require spans(opposite, table, 1)
  require every phase, row in table.rows {
    scales(opposite.rows[phase].terms(), row.terms(), -1)
      and opposite.rows[phase].denominator() == row.denominator()
  }

  claim opposite.weighs_opposite_to(table)
  claim every x: Signal {
    every y: Signal {
      if table.turns(x, y) { opposite.turns(x, negated(y)) }
    }
  }

  prove every x: Signal {
    every at: Position {
      opposite.total(x.numerators, 0, at.n) == -table.total(x.numerators, 0, at.n)
        and opposite.below(at.n) == table.below(at.n)
    }
  } by {
    (cycle, phase) = (at.n.floor_div(table.rows.size), at.n.floor_mod(table.rows.size))

    // Negating each weight of a row negates its total.
    start = cycle * table.inputs_per_cycle
    dot_scales(opposite.rows[phase].terms(), table.rows[phase].terms(), -1, x.numerators, start)
  }
}
