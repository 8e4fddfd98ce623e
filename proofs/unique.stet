// Why tables that behave alike have the same simplest form.

part of polyphase

// Whether every factor that's common to a row's numbers divides this one, which is positive.
spec fn holds_common_factors(number: Int, terms: [Term], denominator: Int) -> Bool {
  not is_big_gcd_right()
    or number > 0 and every factor: Whole {
      if is_common_factor(factor.value, terms, denominator) { divides(factor.value, number) }
    }
}

proof fn gcd_holds_common_factors(number: Int, weight: Int, terms: [Term], denominator: Int) {
  require holds_common_factors(number, terms, denominator)
  require any term in terms { term.weight.value() == weight }

  claim holds_common_factors(gcd_of(number, weight), terms, denominator)

  prove every factor: Whole {
    if is_big_gcd_right() and is_common_factor(factor.value, terms, denominator) {
      divides(factor.value, gcd_of(number, weight))
    }
  } by {
    divisors.divides_gcd(factor.value, number, weight, 1)
  }
}

proof fn divided_is_lowest(
  terms: [Term],
  denominator: Int,
  smaller: [Term],
  below: Int,
  common: Int,
) {
  require scales(terms, smaller, common), denominator == common * below
  require holds_common_factors(common, terms, denominator)

  claim if is_big_gcd_right() { are_lowest_terms(smaller, below) }

  prove every factor: Whole {
    if is_big_gcd_right() and is_common_factor(factor.value, smaller, below) { factor.value <= 1 }
  } by {
    larger = Whole { value: factor.value * common }
    divisors.divides_scaled(factor.value, below, common)
    prove every at, term in terms { divides(larger.value, term.weight.value()) }
  }
}

proof fn opposite_is_lowest(terms: [Term], row: Row) {
  require scales(terms, row.terms(), -1)

  claim if is_big_gcd_right() { are_lowest_terms(terms, row.denominator().value()) }

  prove every factor: Whole {
    if is_big_gcd_right() and is_common_factor(factor.value, terms, row.denominator().value()) {
      factor.value <= 1
    }
  } by {
    prove every at, term in row.terms() { divides(factor.value, term.weight.value()) } by {
      opposite = terms[at].weight.value()
      divisors.divides_product(factor.value, -quotient(opposite, factor.value), term.weight.value())
    }
  }
}

proof fn cycle_is_no_longer(table: Polyphase, other: Polyphase) {
  require table.has_shortest_cycle(), table.matches(other)
  require table.has_rate(other.rows.size, other.inputs_per_cycle)

  claim table.rows.size <= other.rows.size

  cycle = Move { outputs: other.rows.size, inputs: other.inputs_per_cycle }
  prove every at: Move {
    other.weight(at.outputs + cycle.outputs, at.inputs + cycle.inputs)
        == other.weight(at.outputs, at.inputs)
      and other.below(at.outputs + cycle.outputs) == other.below(at.outputs)
  }
}

// Whether the two tables have the same weights, this move apart, once each is divided by its
// denominator.
spec fn Polyphase.weighs_like(self, other: Polyphase, move: Move) -> Bool {
  every at: Move { @weighs_like_at(other, move, at) }
}

spec fn Polyphase.weighs_like_at(self, other: Polyphase, move: Move, at: Move) -> Bool {
  (n, m) = (at.outputs + move.outputs, at.inputs + move.inputs)
  @weight(at.outputs, at.inputs) * other.below(n) == other.weight(n, m) * @below(at.outputs)
}

// Whatever part of a row's denominator the other one lacks has to divide each of its weights.
proof fn denominator_is_no_larger(table: Polyphase, other: Polyphase, move: Move, n: Int) {
  require table.is_in_lowest_terms(), table.weighs_like(other, move)

  claim table.below(n) <= other.below(n + move.outputs)

  (below, other_below) = (table.below(n), other.below(n + move.outputs))
  (cycle, phase) = (n.floor_div(table.rows.size), n.floor_mod(table.rows.size))
  row = table.rows[phase]
  common = gcd_of(below, other_below)
  divisors.gcd_divides(below, other_below)
  (extra, rest) = (Whole { value: quotient(below, common) }, quotient(other_below, common))
  divisors.cancelling_leaves_coprime(below, other_below, common, extra.value, rest)
  divisors.divides_product(extra.value, common, below)
  prove every at, term in row.terms() { divides(extra.value, term.weight.value()) } by {
    m = cycle * table.inputs_per_cycle + term.offset
    twin = other.weight(n + move.outputs, m + move.inputs)
    weight_of_term(row.terms(), at)
    weight_in_cycle(table, cycle, phase, term.offset)
    cancels(rest * term.weight.value(), twin * extra.value, common)
    divisors.least_denominator(rest, extra.value, twin, term.weight.value())
  }
}

// Rows in lowest terms write the same weights in the same way.
proof fn written_alike(table: Polyphase, other: Polyphase, move: Move, at: Move) {
  require table.is_in_lowest_terms(), other.is_in_lowest_terms(), table.weighs_like(other, move)

  spec (n, m) = (at.outputs + move.outputs, at.inputs + move.inputs)

  claim table.below(at.outputs) == other.below(n)
  claim table.weight(at.outputs, at.inputs) == other.weight(n, m)

  back = Move { outputs: -move.outputs, inputs: -move.inputs }

  // Neither denominator is larger than the other.
  denominator_is_no_larger(table, other, move, at.outputs)
  denominator_is_no_larger(other, table, back, n)
}

// Whether the two tables respond alike to an impulse at position m.
pub spec fn Polyphase.responds_like(self, other: Polyphase, m: Int) -> Bool {
  every at: Position {
    @weight(at.n, m) * other.below(at.n) == other.weight(at.n, m) * @below(at.n)
  }
}

pub proof fn responds_alike(table: Polyphase, other: Polyphase, m: Int, y: Signal, z: Signal) {
  require m >= 0, table.turns(impulse_at(m), y), other.turns(impulse_at(m), z), same_samples(y, z)

  claim table.responds_like(other, m)

  prove every at: Position {
    table.weight(at.n, m) * other.below(at.n) == other.weight(at.n, m) * table.below(at.n)
  } by {
    impulse_gives_weight(table, y, at.n, m)
    impulse_gives_weight(other, z, at.n, m)
  }
}

// A weight for an input before the start is the same as one that's some cycles later.
proof fn responses_fix_weights(table: Polyphase, other: Polyphase) {
  require table.has_rate(other.rows.size, other.inputs_per_cycle)
  require every m: Position {
    if m.n >= 0 { table.responds_like(other, m.n) }
  }

  claim table.weighs_like(other, Move { outputs: 0, inputs: 0 })

  prove every at: Move {
    table.weight(at.outputs, at.inputs) * other.below(at.outputs)
      == other.weight(at.outputs, at.inputs) * table.below(at.outputs)
  } by {
    times = max(0, -at.inputs)
    weight_repeats(table, times * other.inputs_per_cycle, at.outputs, at.inputs)
    weight_repeats(other, times * table.inputs_per_cycle, at.outputs, at.inputs)
  }
}

pub proof fn simplest_is_unique(table: Polyphase, other: Polyphase) {
  require table.is_simplest(), other.is_simplest()
  require table.has_rate(other.rows.size, other.inputs_per_cycle)
  require every m: Position {
    if m.n >= 0 { table.responds_like(other, m.n) }
  }

  claim table == other

  responses_fix_weights(table, other)
  prove every at: Move {
    table.weight(at.outputs, at.inputs) == other.weight(at.outputs, at.inputs)
      and table.below(at.outputs) == other.below(at.outputs)
  } by {
    written_alike(table, other, Move { outputs: 0, inputs: 0 }, at)
  }

  cycle_is_no_longer(table, other)
  cycle_is_no_longer(other, table)
  prove every phase, row in table.rows { row == other.rows[phase] } by {
    twin = other.rows[phase]
    prove every at: Position {
      weight_at(row.terms(), at.n) == weight_at(twin.terms(), at.n)
    } by {
      matches_at(table, other, Move { outputs: phase, inputs: at.n })
    }

    same_weights_shift(row.terms(), twin.terms(), 0)
    same_numbers_same_row(row, twin)
  }
}

proof fn same_numbers_same_row(row: Row, other: Row) {
  require shifts(row.terms(), other.terms(), 0),
    row.denominator().value() == other.denominator().value()

  claim row == other

  row.denominator().equals_by_value(other.denominator())
}
