// Why the tail is neither too short nor too long.

part of polyphase

// Whether each entry names an input of cycle 0, and an output that reads it.
spec fn are_readers(lasts: LastOutputs, inputs: Int, rows: [Row]) -> Bool {
  every m, n in lasts { reads(inputs, rows, n, m) }
}

// Whether output n reads input m.
spec fn reads(inputs: Int, rows: [Row], n: Int, m: Int) -> Bool {
  opaque

  rows.size > 0
    and weight_at(rows[n.floor_mod(rows.size)].terms(), m - n.floor_div(rows.size) * inputs) != 0
}

proof fn term_is_read(inputs: Int, rows: [Row], phase: Int, at: Int, cycle: Int) {
  require 0 <= phase < rows.size, 0 <= at < rows[phase].terms().size

  claim reads(
    inputs,
    rows,
    cycle * rows.size + phase,
    cycle * inputs + rows[phase].terms()[at].offset,
  )
}

// Whether each of these terms reads an input of cycle 0 no later than that input's entry says.
spec fn are_noted(
  lasts: LastOutputs,
  inputs: Factor,
  outputs: Int,
  phase: Int,
  terms: [Term],
) -> Bool {
  every term in terms {
    lasts.get(term.offset.floor_mod(inputs)) is some(last)
      and last >= phase - term.offset.floor_div(inputs) * outputs
  }
}

spec fn are_last_outputs(lasts: LastOutputs, inputs: Factor, rows: [Row]) -> Bool {
  opaque

  are_readers(lasts, inputs, rows)
    and every phase, row in rows { are_noted(lasts, inputs, rows.size, phase, row.terms()) }
}

// Whether no output after the first `count` reads one of the inputs from `from` up to `to`.
spec fn Polyphase.reads_none_after(self, count: Int, from: Int, to: Int) -> Bool {
  every at: Move {
    if at.outputs >= count and from <= at.inputs < to { @weight(at.outputs, at.inputs) == 0 }
  }
}

// An input in a later cycle has its last output just as many cycles later.
proof fn last_output_moves(table: Polyphase, input_size: Int, m: Int) {
  require 0 <= m < input_size

  spec entry = table.last_outputs.get(m % table.inputs_per_cycle)
  spec moved = m / table.inputs_per_cycle * table.rows.size

  claim if entry is some(last) { table.can_sound_at(input_size, last + moved) }
  claim every at: Position {
    if table.weight(at.n, m) != 0 { entry is some(last) and at.n <= last + moved }
  }

  prove every at: Position {
    if table.weight(at.n, m) != 0 { entry is some(last) and at.n <= last + moved }
  }

  if entry is some(last) {
    weight_sounds(table, input_size, Position { n: last + moved }, m)
  }
}

proof fn last_cycle_is_enough(table: Polyphase, count: Int, input_size: Int) {
  require table.reads_none_after(count, max(0, input_size - table.inputs_per_cycle), input_size)

  claim table.reads_none_after(count, 0, input_size)

  prove every at: Move {
    if at.outputs >= count and 0 <= at.inputs < input_size {
      table.weight(at.outputs, at.inputs) == 0
    }
  } by {
    cycles = (input_size - 1 - at.inputs) / table.inputs_per_cycle
    later = Move {
      outputs: at.outputs + cycles * table.rows.size,
      inputs: at.inputs + cycles * table.inputs_per_cycle,
    }

    prove table.weight(later.outputs, later.inputs) == 0
  }
}

proof fn weight_sounds(table: Polyphase, input_size: Int, at: Position, m: Int) {
  require 0 <= m < input_size, table.weight(at.n, m) != 0

  claim table.can_sound_at(input_size, at.n)

  prove every y: Signal {
    if table.turns(impulse_at(m), y) { y.at(at.n) != 0 }
  } by {
    impulse_gives_weight(table, y, at.n, m)
  }
}

proof fn silent_after_reads(table: Polyphase, x: Signal, y: Signal, count: Int, at: Position) {
  require table.reads_none_after(count, 0, x.numerators.size)
  require table.turns(x, y), at.n >= count

  claim y.at(at.n) == 0

  (cycle, phase) = (at.n.floor_div(table.rows.size), at.n.floor_mod(table.rows.size))
  start = cycle * table.inputs_per_cycle
  prove every index, term in table.rows[phase].terms() {
    not (0 <= start + term.offset < x.numerators.size)
  } by {
    cell = Move { outputs: at.n, inputs: start + term.offset }
    weight_of_term(table.rows[phase].terms(), index)
    weight_in_cycle(table, cycle, phase, term.offset)
    prove table.weight(cell.outputs, cell.inputs) != 0
  }

  dot_of_silence(table.rows[phase].terms(), x.numerators, start)
}

proof fn done_after_reads(table: Polyphase, input: [Fraction], count: Int) {
  require table.reads_none_after(count, 0, input.size)

  claim table.is_done_after(input, count)

  prove every x: Signal {
    every y: Signal {
      every at: Position {
        if x.is_list(input) and table.turns(x, y) and at.n >= count { y.at(at.n) == 0 }
      }
    }
  } by {
    silent_after_reads(table, x, y, count, at)
  }
}
