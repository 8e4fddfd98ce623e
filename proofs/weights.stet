// Why an impulse singles out any one weight of a table.

part of polyphase

spec fn has_no_repeats(row: [Term]) -> Bool {
  every later in 0..row.size {
    every at in 0..later { row[at].offset != row[later].offset }
  }
}

proof fn weight_of_absent(row: [Term], offset: Int) {
  require every term in row { term.offset != offset }

  claim weight_at(row, offset) == 0
}

proof fn weight_of_term(row: [Term], at: Int) {
  require is_newest_first(row), 0 <= at < row.size

  claim weight_at(row, row[at].offset) == row[at].weight.value()

  earlier = row[..row.size - 1]
  if at < earlier.size {
    weight_of_term(earlier, at)
  } else {
    weight_of_absent(earlier, row[at].offset)
  }
}

proof fn weight_in_cycle(table: Polyphase, cycle: Int, phase: Int, offset: Int) {
  require 0 <= phase < table.rows.size

  claim table.weight(cycle * table.rows.size + phase, cycle * table.inputs_per_cycle + offset)
    == weight_at(table.rows[phase], offset)
}

proof fn dot_of_impulse(row: [Term], m: Int, start: Int) {
  require m >= 0

  claim dot(row, impulse_at(m).numerators, start) == weight_at(row, m - start)

  if row.last() is some(term) {
    dot_of_impulse(row[..row.size - 1], m, start)
    at = Position { n: start + term.offset }
    prove impulse_at(m).at(at.n) == if at.n == m { 1 } else { 0 }
  }
}

proof fn impulse_gives_weight(table: Polyphase, y: Signal, n: Int, m: Int) {
  require m >= 0, table.turns(impulse_at(m), y)

  claim table.weight(n, m) * y.denominator == y.at(n) * table.denominator.value()

  (cycle, phase) = (n.floor_div(table.rows.size), n.floor_mod(table.rows.size))
  start = cycle * table.inputs_per_cycle
  total_in_cycle(table, impulse_at(m).numerators, 0, cycle, phase)
  weight_in_cycle(table, cycle, phase, m - start)
  dot_of_impulse(table.rows[phase], m, start)
  gives_at(table, impulse_at(m), y, Position { n })
}
