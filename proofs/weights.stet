// Why an impulse singles out any one weight of a table.

part of polyphase

proof fn weight_in_cycle(table: Polyphase, cycle: Int, phase: Int, offset: Int) {
  require 0 <= phase < table.rows.size

  claim table.weight(cycle * table.rows.size + phase, cycle * table.inputs_per_cycle + offset)
    == weight_at(table.rows[phase].terms(), offset)
  claim table.below(cycle * table.rows.size + phase) == table.rows[phase].denominator().value()
}

proof fn dot_of_impulse(terms: [Term], m: Int, start: Int) {
  require m >= 0

  claim dot(terms, impulse_at(m).numerators, start) == weight_at(terms, m - start)

  if terms.last() is some(term) { dot_of_impulse(terms[..terms.size - 1], m, start) }
}

proof fn impulse_gives_weight(table: Polyphase, y: Signal, n: Int, m: Int) {
  require m >= 0, table.turns(impulse_at(m), y)

  claim table.weight(n, m) * y.denominator == y.at(n) * table.below(n)

  (cycle, phase) = (n.floor_div(table.rows.size), n.floor_mod(table.rows.size))
  start = cycle * table.inputs_per_cycle
  dot_of_impulse(table.rows[phase].terms(), m, start)
}

proof fn weight_repeats(table: Polyphase, cycles: Int, n: Int, m: Int) {
  claim table.weight(n + cycles * table.rows.size, m + cycles * table.inputs_per_cycle)
    == table.weight(n, m)
  claim table.below(n + cycles * table.rows.size) == table.below(n)
}
