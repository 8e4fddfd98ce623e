// Why an impulse singles out any one weight of a table.

part of polyphase

spec fn has_no_repeats(terms: [Term]) -> Bool {
  every later in 0..terms.size {
    every at in 0..later { terms[at].offset != terms[later].offset }
  }
}

proof fn weight_of_term(terms: [Term], at: Int) {
  require is_newest_first(terms), 0 <= at < terms.size

  claim weight_at(terms, terms[at].offset) == terms[at].weight.value()

  earlier = terms[..terms.size - 1]
  if at < earlier.size { weight_of_term(earlier, at) }
}

proof fn weight_in_cycle(table: Polyphase, cycle: Int, phase: Int, offset: Int) {
  require 0 <= phase < table.rows.size

  claim table.weight(cycle * table.rows.size + phase, cycle * table.inputs_per_cycle + offset)
    == weight_at(table.rows[phase].terms(), offset)
  claim table.below(cycle * table.rows.size + phase) == table.rows[phase].denominator().value()
}

proof fn dot_of_impulse(terms: [Term], m: Int, start: Int) {
  require m >= 0

  claim dot(terms, impulse_at(m).numerators, start) == weight_at(terms, m - start)

  if terms.last() is some(term) { dot_of_impulse(terms[..terms.size - 1], m, start) }
}

proof fn impulse_gives_weight(table: Polyphase, y: Signal, n: Int, m: Int) {
  require m >= 0, table.turns(impulse_at(m), y)

  claim table.weight(n, m) * y.denominator == y.at(n) * table.below(n)

  (cycle, phase) = (n.floor_div(table.rows.size), n.floor_mod(table.rows.size))
  start = cycle * table.inputs_per_cycle
  dot_of_impulse(table.rows[phase].terms(), m, start)
}

proof fn weight_repeats(table: Polyphase, cycles: Int, n: Int, m: Int) {
  claim table.weight(n + cycles * table.rows.size, m + cycles * table.inputs_per_cycle)
    == table.weight(n, m)
  claim table.below(n + cycles * table.rows.size) == table.below(n)
}

// Whether each term of one list has a match in the other, this far along.
spec fn covers(terms: [Term], other: [Term], distance: Int) -> Bool {
  every term in terms {
    any twin in other {
      twin.offset == term.offset + distance and twin.weight.value() == term.weight.value()
    }
  }
}

spec fn has_weights_of(later: [Term], terms: [Term], distance: Int) -> Bool {
  every at: Position { weight_at(later, at.n + distance) == weight_at(terms, at.n) }
}

proof fn term_has_twin(terms: [Term], other: [Term], distance: Int, at: Int) {
  require is_newest_first(terms), has_no_zeros(terms), is_newest_first(other), 0 <= at < terms.size
  require weight_at(other, terms[at].offset + distance) == weight_at(terms, terms[at].offset)

  claim any twin in other {
    twin.offset == terms[at].offset + distance and twin.weight.value() == terms[at].weight.value()
  }
}

proof fn covering_terms_shift(later: [Term], terms: [Term], distance: Int) {
  require is_newest_first(later), is_newest_first(terms)
  require covers(terms, later, distance), covers(later, terms, -distance)

  claim shifts(later, terms, distance)

  if terms.last() is some(oldest) {
    oldest.weight.equals_by_value(later[later.size - 1].weight)
    covering_terms_shift(later[..later.size - 1], terms[..terms.size - 1], distance)
  }
}

// A filter can be written as a list of terms in just one way.
proof fn same_weights_shift(later: [Term], terms: [Term], distance: Int) {
  require is_newest_first(later), has_no_zeros(later), is_newest_first(terms), has_no_zeros(terms)
  require has_weights_of(later, terms, distance)

  claim shifts(later, terms, distance)

  prove every at, term in terms {
    any twin in later {
      twin.offset == term.offset + distance and twin.weight.value() == term.weight.value()
    }
  } by {
    term_has_twin(terms, later, distance, at)
  }

  prove every at, term in later {
    any twin in terms {
      twin.offset == term.offset - distance and twin.weight.value() == term.weight.value()
    }
  } by {
    term_has_twin(later, terms, -distance, at)
  }

  covering_terms_shift(later, terms, distance)
}
