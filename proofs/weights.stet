// Why an impulse singles out any one weight of a table.

part of polyphase

spec fn has_no_repeats(row: [Term]) -> Bool {
  every later in 0..row.size {
    every at in 0..later { row[at].offset != row[later].offset }
  }
}

proof fn weight_of_term(row: [Term], at: Int) {
  require is_newest_first(row), 0 <= at < row.size

  claim weight_at(row, row[at].offset) == row[at].weight.value()

  earlier = row[..row.size - 1]
  if at < earlier.size { weight_of_term(earlier, at) }
}

proof fn weight_in_cycle(table: Polyphase, cycle: Int, phase: Int, offset: Int) {
  require 0 <= phase < table.rows.size

  claim table.weight(cycle * table.rows.size + phase, cycle * table.inputs_per_cycle + offset)
    == weight_at(table.rows[phase].terms(), offset)
  claim table.below(cycle * table.rows.size + phase) == table.rows[phase].denominator().value()
}

proof fn dot_of_impulse(row: [Term], m: Int, start: Int) {
  require m >= 0

  claim dot(row, impulse_at(m).numerators, start) == weight_at(row, m - start)

  if row.last() is some(term) { dot_of_impulse(row[..row.size - 1], m, start) }
}

proof fn impulse_gives_weight(table: Polyphase, y: Signal, n: Int, m: Int) {
  require m >= 0, table.turns(impulse_at(m), y)

  claim table.weight(n, m) * y.denominator == y.at(n) * table.below(n)

  (cycle, phase) = (n.floor_div(table.rows.size), n.floor_mod(table.rows.size))
  start = cycle * table.inputs_per_cycle
  dot_of_impulse(table.rows[phase].terms(), m, start)
}

proof fn weight_repeats(table: Polyphase, cycles: Int, n: Int, m: Int) {
  claim table.weight(n + cycles * table.rows.size, m + cycles * table.inputs_per_cycle)
    == table.weight(n, m)
  claim table.below(n + cycles * table.rows.size) == table.below(n)
}

// Whether each term of one row has a match in the other, this far along.
spec fn covers(row: [Term], other: [Term], distance: Int) -> Bool {
  every term in row {
    any twin in other {
      twin.offset == term.offset + distance and twin.weight.value() == term.weight.value()
    }
  }
}

spec fn has_weights_of(later: [Term], row: [Term], distance: Int) -> Bool {
  every at: Position { weight_at(later, at.n + distance) == weight_at(row, at.n) }
}

proof fn term_has_twin(row: [Term], other: [Term], distance: Int, at: Int) {
  require is_newest_first(row), has_no_zeros(row), is_newest_first(other), 0 <= at < row.size
  require weight_at(other, row[at].offset + distance) == weight_at(row, row[at].offset)

  claim any twin in other {
    twin.offset == row[at].offset + distance and twin.weight.value() == row[at].weight.value()
  }
}

proof fn covering_rows_shift(later: [Term], row: [Term], distance: Int) {
  require is_newest_first(later), is_newest_first(row)
  require covers(row, later, distance), covers(later, row, -distance)

  claim shifts(later, row, distance)

  if row.last() is some(oldest) {
    oldest.weight.equals_by_value(later[later.size - 1].weight)
    covering_rows_shift(later[..later.size - 1], row[..row.size - 1], distance)
  }
}

// A filter can be written as a row in just one way.
proof fn same_weights_shift(later: [Term], row: [Term], distance: Int) {
  require is_newest_first(later), has_no_zeros(later), is_newest_first(row), has_no_zeros(row)
  require has_weights_of(later, row, distance)

  claim shifts(later, row, distance)

  prove every at, term in row {
    any twin in later {
      twin.offset == term.offset + distance and twin.weight.value() == term.weight.value()
    }
  } by {
    term_has_twin(row, later, distance, at)
  }

  prove every at, term in later {
    any twin in row {
      twin.offset == term.offset - distance and twin.weight.value() == term.weight.value()
    }
  } by {
    term_has_twin(later, row, -distance, at)
  }

  covering_rows_shift(later, row, distance)
}
