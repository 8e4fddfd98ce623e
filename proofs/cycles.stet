// Why shortening a table's cycle changes none of its outputs.

part of polyphase

proof fn total_in_cycle(table: Polyphase, input: [Int], start: Int, cycle: Int, phase: Int) {
  require 0 <= phase < table.rows.size

  claim table.total(input, start, cycle * table.rows.size + phase)
    == dot(table.rows[phase].terms(), input, start + cycle * table.inputs_per_cycle)
  claim table.below(cycle * table.rows.size + phase) == table.rows[phase].denominator().value()
}

// Starting some cycles further into the input gives the outputs of that many cycles later.
proof fn total_shifts(table: Polyphase, input: [Int], start: Int, cycles: Int, n: Int) {
  claim table.total(input, start + cycles * table.inputs_per_cycle, n)
    == table.total(input, start, n + cycles * table.rows.size)
  claim table.below(n + cycles * table.rows.size) == table.below(n)
}

spec fn Row.shifts(self, row: Row, distance: Int) -> Bool {
  shifts(@terms(), row.terms(), distance) and @denominator() == row.denominator()
}

// Whether the long table is just the short one, written out several times.
spec fn unrolls(long: Polyphase, short: Polyphase, repeats: Int) -> Bool {
  long.rows.size == repeats * short.rows.size
    and long.inputs_per_cycle == repeats * short.inputs_per_cycle
    and short.rows.size <= long.rows.size
    and short.rows == long.rows[..short.rows.size]
    and every n in short.rows.size..long.rows.size {
      long.rows[n].shifts(long.rows[n - short.rows.size], short.inputs_per_cycle)
    }
}

proof fn unrolled_row(
  long: Polyphase,
  short: Polyphase,
  repeats: Int,
  input: [Int],
  start: Int,
  n: Int,
) {
  require unrolls(long, short, repeats), 0 <= n < long.rows.size
  decreases n

  claim dot(long.rows[n].terms(), input, start) == short.total(input, start, n)
  claim long.rows[n].denominator().value() == short.below(n)

  // A later row is the one from a short cycle earlier, moved along by that cycle's inputs.
  if n >= short.rows.size {
    earlier = n - short.rows.size
    unrolled_row(long, short, repeats, input, start + short.inputs_per_cycle, earlier)
    total_shifts(short, input, start, 1, earlier)
  }
}

proof fn unrolled_total(long: Polyphase, short: Polyphase, repeats: Int, input: [Int], n: Int) {
  require unrolls(long, short, repeats)

  claim long.total(input, 0, n) == short.total(input, 0, n) and long.below(n) == short.below(n)

  cycle = n.floor_div(long.rows.size)
  phase = n.floor_mod(long.rows.size)
  total_in_cycle(long, input, 0, cycle, phase)
  unrolled_row(long, short, repeats, input, cycle * long.inputs_per_cycle, phase)
  total_shifts(short, input, 0, cycle * repeats, phase)
}

// Whether the new table has the old one's rate, and gives whatever the old one gave.
spec fn stands_in(new: Polyphase, table: Polyphase) -> Bool {
  new.has_rate(table.rows.size, table.inputs_per_cycle) and every x: Signal {
    every y: Signal {
      if table.turns(x, y) { new.turns(x, y) }
    }
  }
}

proof fn unrolled_stands_in(long: Polyphase, short: Polyphase, repeats: Int) {
  require unrolls(long, short, repeats)

  claim stands_in(short, long)

  prove every x: Signal {
    every at: Position {
      long.total(x.numerators, 0, at.n) == short.total(x.numerators, 0, at.n)
        and long.below(at.n) == short.below(at.n)
    }
  } by {
    unrolled_total(long, short, repeats, x.numerators, at.n)
  }
}
