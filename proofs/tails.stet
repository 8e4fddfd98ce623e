// Why the tail is neither too short nor too long.

part of polyphase

// Whether these terms of a phase read no sample of the input, after the first `count` outputs.
spec fn Polyphase.ends_by(self, phase: Int, terms: [Term], input_size: Int, count: Int) -> Bool {
  every term in terms {
    last_cycle = (input_size - 1 - term.offset).floor_div(@inputs_per_cycle)
    last_cycle * @inputs_per_cycle + term.offset < 0 or last_cycle * @rows.size + phase < count
  }
}

proof fn term_sounds(table: Polyphase, input_size: Int, cycle: Int, phase: Int, at: Int) {
  require 0 <= phase < table.rows.size, 0 <= at < table.rows[phase].size
  require 0 <= cycle * table.inputs_per_cycle + table.rows[phase][at].offset < input_size

  claim table.can_sound_at(input_size, cycle * table.rows.size + phase)

  offset = table.rows[phase][at].offset
  (n, m) = (cycle * table.rows.size + phase, cycle * table.inputs_per_cycle + offset)
  weight_sounds(table, input_size, Position { n }, m)
}

proof fn weight_sounds(table: Polyphase, input_size: Int, at: Position, m: Int) {
  require 0 <= m < input_size, table.weight(at.n, m) != 0

  claim table.can_sound_at(input_size, at.n)

  prove every y: Signal {
    if table.turns(impulse_at(m), y) { y.at(at.n) != 0 }
  } by {
    impulse_gives_weight(table, y, at.n, m)
  }
}

proof fn dot_of_silence(row: [Term], input: [Int], start: Int) {
  require every term in row { not (0 <= start + term.offset < input.size) }

  claim dot(row, input, start) == 0
}

proof fn silent_after_reads(table: Polyphase, x: Signal, y: Signal, count: Int, at: Position) {
  require every phase, row in table.rows { table.ends_by(phase, row, x.numerators.size, count) }
  require table.turns(x, y), at.n >= count

  claim y.at(at.n) == 0

  (cycle, phase) = (at.n.floor_div(table.rows.size), at.n.floor_mod(table.rows.size))
  start = cycle * table.inputs_per_cycle

  dot_of_silence(table.rows[phase], x.numerators, start)
}

proof fn done_after_reads(table: Polyphase, input: [Fraction], count: Int) {
  require every phase, row in table.rows { table.ends_by(phase, row, input.size, count) }

  claim table.is_done_after(input, count)

  prove every x: Signal {
    every y: Signal {
      every at: Position {
        if x.is_list(input) and table.turns(x, y) and at.n >= count { y.at(at.n) == 0 }
      }
    }
  } by {
    silent_after_reads(table, x, y, count, at)
  }
}
