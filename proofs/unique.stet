// Why tables that behave alike have the same simplest form.

part of polyphase

// Whether every factor that's common to the table's numbers divides this one, which is positive.
spec fn holds_common_factors(number: Int, table: Polyphase) -> Bool {
  not is_big_gcd_right()
    or number > 0 and every factor: Whole {
      if table.has_common_factor(factor.value) { divides(factor.value, number) }
    }
}

proof fn gcd_holds_common_factors(number: Int, weight: Int, table: Polyphase) {
  require holds_common_factors(number, table)
  require any row in table.rows {
    any term in row { term.weight.value() == weight }
  }

  claim holds_common_factors(gcd_of(number, weight), table)

  prove every factor: Whole {
    if is_big_gcd_right() and table.has_common_factor(factor.value) {
      divides(factor.value, gcd_of(number, weight))
    }
  } by {
    divisors.divides_gcd(factor.value, number, weight, 1)
  }
}

proof fn divides_scaled(factor: Int, number: Int, scale: Int) {
  require divides(factor, number)

  claim divides(factor * scale, scale * number)
}

proof fn divided_is_lowest(table: Polyphase, smaller: Polyphase, common: Int) {
  require multiplies(table, smaller, common), holds_common_factors(common, table)

  claim if is_big_gcd_right() { smaller.is_in_lowest_terms() }

  prove every factor: Whole {
    if is_big_gcd_right() and smaller.has_common_factor(factor.value) { factor.value <= 1 }
  } by {
    larger = Whole { value: factor.value * common }
    divides_scaled(factor.value, smaller.denominator.value(), common)
    prove every phase, row in table.rows {
      every at, term in row { divides(larger.value, term.weight.value()) }
    } by {
      divides_scaled(factor.value, smaller.rows[phase][at].weight.value(), common)
    }
  }
}

proof fn cycle_is_no_longer(table: Polyphase, other: Polyphase) {
  require table.has_shortest_cycle(), table.weighs_like(other)
  require table.has_rate(other.rows.size, other.inputs_per_cycle)

  claim table.rows.size <= other.rows.size

  cycle = Move { outputs: other.rows.size, inputs: other.inputs_per_cycle }

  repeats_alike(table, other, cycle)
}

// Whatever part of the table's denominator the other one lacks has to divide each of its weights.
proof fn denominator_is_no_larger(table: Polyphase, other: Polyphase) {
  require table.is_in_lowest_terms(), table.weighs_like(other)

  claim table.denominator.value() <= other.denominator.value()

  (below, other_below) = (table.denominator.value(), other.denominator.value())
  common = gcd_of(below, other_below)
  divisors.gcd_divides(below, other_below)
  (extra, rest) = (Whole { value: quotient(below, common) }, quotient(other_below, common))
  divisors.cancelling_leaves_coprime(below, other_below, common, extra.value, rest)
  divisors.gcd_commutes(extra.value, rest)
  divisors.divides_product(extra.value, common, below)
  prove every phase, row in table.rows {
    every at, term in row { divides(extra.value, term.weight.value()) }
  } by {
    twin = other.weight(phase, term.offset)
    weight_of_term(row, at)
    weight_in_cycle(table, 0, phase, term.offset)
    weighs_like_at(table, other, Move { outputs: phase, inputs: term.offset })
    divisors.least_denominator(rest, extra.value, twin, term.weight.value())
  }
}

// Whether the two tables respond alike to an impulse at position m.
pub spec fn Polyphase.responds_like(self, other: Polyphase, m: Int) -> Bool {
  every at: Position {
    @weight(at.n, m) * other.denominator.value() == other.weight(at.n, m) * @denominator.value()
  }
}

pub proof fn responds_alike(table: Polyphase, other: Polyphase, m: Int, y: Signal, z: Signal) {
  require m >= 0, table.turns(impulse_at(m), y), other.turns(impulse_at(m), z), same_samples(y, z)

  claim table.responds_like(other, m)

  (below, other_below) = (table.denominator.value(), other.denominator.value())
  prove every at: Position {
    table.weight(at.n, m) * other_below == other.weight(at.n, m) * below
  } by {
    impulse_gives_weight(table, y, at.n, m)
    impulse_gives_weight(other, z, at.n, m)
  }
}

// A weight for an input before the start is the same as one that's some cycles later.
proof fn responses_fix_weights(table: Polyphase, other: Polyphase) {
  require table.has_rate(other.rows.size, other.inputs_per_cycle)
  require every m: Position {
    if m.n >= 0 { table.responds_like(other, m.n) }
  }

  claim table.weighs_like(other)

  prove every at: Move {
    table.weight(at.outputs, at.inputs) * other.denominator.value()
      == other.weight(at.outputs, at.inputs) * table.denominator.value()
  } by {
    times = max(0, -at.inputs)
    weight_repeats(table, times * other.inputs_per_cycle, at.outputs, at.inputs)
    weight_repeats(other, times * table.inputs_per_cycle, at.outputs, at.inputs)
    n = Position { n: at.outputs + times * other.inputs_per_cycle * table.rows.size }
    prove n.n == at.outputs + times * table.inputs_per_cycle * other.rows.size
  }
}

pub proof fn simplest_is_unique(table: Polyphase, other: Polyphase) {
  require table.is_simplest(), other.is_simplest()
  require table.has_rate(other.rows.size, other.inputs_per_cycle)
  require every m: Position {
    if m.n >= 0 { table.responds_like(other, m.n) }
  }

  claim table == other

  responses_fix_weights(table, other)
  cycle_is_no_longer(table, other)
  cycle_is_no_longer(other, table)
  denominator_is_no_larger(table, other)
  denominator_is_no_larger(other, table)
  table.denominator.equals_by_value(other.denominator)
  prove every phase, row in table.rows { row == other.rows[phase] } by {
    prove every at: Position { weight_at(row, at.n) == weight_at(other.rows[phase], at.n) } by {
      weighs_like_at(table, other, Move { outputs: phase, inputs: at.n })
    }

    same_weights_shift(row, other.rows[phase], 0)
  }
}
