// Why rounding each term of a table rounds each of its weights, in whatever form it's then written.

part of polyphase

// Whether this is the whole number nearest to `above / below`, with halves going away from 0.
spec fn is_nearest_whole(whole: Int, above: Int, below: Int) -> Bool {
  outward = if above < 0 { above - whole * below } else { whole * below - above }
  -below < 2 * outward <= below
}

// Whether the new row has the nearest multiple of 1/steps at each offset, and no sign has flipped.
spec fn rounds_row(new: Row, steps: Int, row: Row) -> Bool {
  opaque

  every at: Position { rounds_at(new, steps, row, at.n) }
}

spec fn rounds_at(new: Row, steps: Int, row: Row, offset: Int) -> Bool {
  (weight, exact) = (weight_at(new.terms(), offset), weight_at(row.terms(), offset))
  is_nearest_step(weight, new.denominator().value(), exact, row.denominator().value(), steps)
    and (if weight > 0 { exact > 0 })
    and (if weight < 0 { exact < 0 })
}

spec fn rounds_terms(rounded: [Term], steps: Int, terms: [Term], below: Int) -> Bool {
  rounded.size == terms.size and every at, term in terms {
    rounded[at].offset == term.offset
      and is_nearest_whole(rounded[at].weight.value(), term.weight.value() * steps, below)
  }
}

proof fn rounded_weight_at(rounded: [Term], steps: Int, terms: [Term], below: Int, offset: Int) {
  require is_newest_first(terms), rounds_terms(rounded, steps, terms, below), below > 0

  claim is_nearest_whole(weight_at(rounded, offset), weight_at(terms, offset) * steps, below)

  if terms.last() is some(oldest) {
    last = terms.size - 1
    if oldest.offset == offset {
      weight_of_term(terms, last)
    } else {
      rounded_weight_at(rounded[..last], steps, terms[..last], below, offset)
    }
  }
}

proof fn rounded_terms_round_row(new: Row, terms: [Term], steps: Int, row: Row) {
  spec below = row.denominator().value()

  require steps > 0, rounds_terms(terms, steps, row.terms(), below), new.stands_for(terms, steps)

  claim rounds_row(new, steps, row)

  prove every at: Position { rounds_at(new, steps, row, at.n) } by {
    dot_of_impulse(terms, 0, -at.n)
    rounded_weight_at(terms, steps, row.terms(), below, at.n)
    nearest_over_any(
      weight_at(new.terms(), at.n),
      new.denominator().value(),
      weight_at(terms, at.n),
      steps,
      weight_at(row.terms(), at.n),
      below,
    )
  }
}

// A weight that's the nearest whole number of steps is still that over another denominator.
proof fn nearest_over_any(
  above: Int,
  below: Int,
  whole: Int,
  steps: Int,
  exact: Int,
  exact_below: Int,
) {
  require below > 0, steps > 0, exact_below > 0
  require above * steps == whole * below, is_nearest_whole(whole, exact * steps, exact_below)

  claim is_nearest_step(above, below, exact, exact_below, steps)
  claim (if above > 0 { exact > 0 }) and (if above < 0 { exact < 0 })

  prove steps * (above * exact_below - exact * below)
    == below * (whole * exact_below - exact * steps)
}

proof fn rounded_rows_round_table(
  short: Polyphase,
  rounded: Polyphase,
  table: Polyphase,
  steps: Int,
) {
  require short.matches(rounded)
  require rounded.rows.size == table.rows.size, rounded.inputs_per_cycle == table.inputs_per_cycle
  require every phase, row in table.rows { rounds_row(rounded.rows[phase], steps, row) }

  claim short.is_rounding_of(table, steps) and short.keeps_signs_of(table)

  prove every at: Move {
    (new, was) = (short.weight(at.outputs, at.inputs), table.weight(at.outputs, at.inputs))
    is_nearest_step(new, short.below(at.outputs), was, table.below(at.outputs), steps)
      and (if new > 0 { was > 0 })
      and (if new < 0 { was < 0 })
  } by {
    (cycle, phase) = (at.outputs.floor_div(table.rows.size), at.outputs.floor_mod(table.rows.size))
    offset = Position { n: at.inputs - cycle * table.inputs_per_cycle }
    matches_at(short, rounded, at)
    weight_in_cycle(table, cycle, phase, offset.n)
    weight_in_cycle(rounded, cycle, phase, offset.n)
    prove rounds_row(rounded.rows[phase], steps, table.rows[phase])
  }
}
