// Why shortening a table's cycle or dividing its weights changes none of its outputs.

part of polyphase

proof fn total_in_cycle(table: Polyphase, input: [Int], start: Int, cycle: Int, phase: Int) {
  require 0 <= phase < table.rows.size

  claim table.total(input, start, cycle * table.rows.size + phase)
    == dot(table.rows[phase], input, start + cycle * table.inputs_per_cycle)
}

// Starting some cycles further into the input gives the outputs of that many cycles later.
proof fn total_shifts(table: Polyphase, input: [Int], start: Int, cycles: Int, n: Int) {
  claim table.total(input, start + cycles * table.inputs_per_cycle, n)
    == table.total(input, start, n + cycles * table.rows.size)
}

spec fn shifts(later: [Term], row: [Term], distance: Int) -> Bool {
  later.size == row.size and every at in 0..row.size {
    later[at].offset == row[at].offset + distance and later[at].weight == row[at].weight
  }
}

// Whether the long table is just the short one, written out several times.
spec fn unrolls(long: Polyphase, short: Polyphase, repeats: Int) -> Bool {
  long.rows.size == repeats * short.rows.size
    and long.inputs_per_cycle == repeats * short.inputs_per_cycle
    and long.denominator == short.denominator
    and short.rows.size <= long.rows.size
    and short.rows == long.rows[..short.rows.size]
    and every n in short.rows.size..long.rows.size {
      shifts(long.rows[n], long.rows[n - short.rows.size], short.inputs_per_cycle)
    }
}

proof fn unrolled_row(
  long: Polyphase,
  short: Polyphase,
  repeats: Int,
  input: [Int],
  start: Int,
  n: Int,
) {
  require unrolls(long, short, repeats), 0 <= n < long.rows.size
  decreases n

  claim dot(long.rows[n], input, start) == short.total(input, start, n)

  // A later row is the one from a short cycle earlier, moved along by that cycle's inputs.
  if n >= short.rows.size {
    earlier = n - short.rows.size
    unrolled_row(long, short, repeats, input, start + short.inputs_per_cycle, earlier)
  }
}

proof fn unrolled_total(long: Polyphase, short: Polyphase, repeats: Int, input: [Int], n: Int) {
  require unrolls(long, short, repeats)

  claim long.total(input, 0, n) == short.total(input, 0, n)

  cycle = n.floor_div(long.rows.size)
  phase = n.floor_mod(long.rows.size)
  total_in_cycle(long, input, 0, cycle, phase)
  unrolled_row(long, short, repeats, input, cycle * long.inputs_per_cycle, phase)
  total_shifts(short, input, 0, cycle * repeats, phase)
}

// Whether the new table has the old one's rate, and gives whatever the old one gave.
spec fn stands_in(new: Polyphase, table: Polyphase) -> Bool {
  new.has_rate(table.rows.size, table.inputs_per_cycle) and every x: Signal {
    every y: Signal {
      if table.turns(x, y) { new.turns(x, y) }
    }
  }
}

proof fn unrolled_stands_in(long: Polyphase, short: Polyphase, repeats: Int) {
  require unrolls(long, short, repeats)

  claim stands_in(short, long)

  prove every x: Signal {
    every at: Position {
      long.total(x.numerators, 0, at.n) == short.total(x.numerators, 0, at.n)
    }
  } by {
    unrolled_total(long, short, repeats, x.numerators, at.n)
  }
}

spec fn scales(row: [Term], smaller: [Term], factor: Int) -> Bool {
  row.size == smaller.size and every at in 0..row.size {
    row[at].offset == smaller[at].offset
      and row[at].weight.value() == factor * smaller[at].weight.value()
  }
}

proof fn dot_scales(row: [Term], smaller: [Term], factor: Int, input: [Int], start: Int) {
  require scales(row, smaller, factor)

  claim dot(row, input, start) == factor * dot(smaller, input, start)

  if row.size > 0 {
    dot_scales(row[..row.size - 1], smaller[..row.size - 1], factor, input, start)
  }
}

// Whether the table is the smaller one, with its weights and its denominator multiplied alike.
spec fn multiplies(table: Polyphase, smaller: Polyphase, factor: Int) -> Bool {
  table.rows.size == smaller.rows.size
    and table.inputs_per_cycle == smaller.inputs_per_cycle
    and table.denominator.value() == factor * smaller.denominator.value()
    and every n in 0..table.rows.size { scales(table.rows[n], smaller.rows[n], factor) }
}

proof fn divided_gives(
  table: Polyphase,
  smaller: Polyphase,
  factor: Int,
  x: Signal,
  y: Signal,
  n: Int,
) {
  require multiplies(table, smaller, factor), table.gives(x, y, n)

  claim smaller.gives(x, y, n)

  cycle = n.floor_div(table.rows.size)
  phase = n.floor_mod(table.rows.size)
  total_in_cycle(table, x.numerators, 0, cycle, phase)
  total_in_cycle(smaller, x.numerators, 0, cycle, phase)
  dot_scales(
    table.rows[phase],
    smaller.rows[phase],
    factor,
    x.numerators,
    cycle * table.inputs_per_cycle,
  )
}

proof fn divided_stands_in(table: Polyphase, smaller: Polyphase, factor: Int) {
  require multiplies(table, smaller, factor)

  claim stands_in(smaller, table)

  prove every x: Signal {
    every y: Signal {
      every at: Position {
        if table.gives(x, y, at.n) { smaller.gives(x, y, at.n) }
      }
    }
  } by {
    divided_gives(table, smaller, factor, x, y, at.n)
  }
}
