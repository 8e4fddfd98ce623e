// Why rounding each term of a table rounds each of its weights, in whatever form it's then written.

part of polyphase

// Whether this is the whole number nearest to `above / below`, with halves going away from 0.
spec fn is_nearest_whole(whole: Int, above: Int, below: Int) -> Bool {
  outward = if above < 0 { above - whole * below } else { whole * below - above }
  -below < 2 * outward <= below
}

// Whether the new row, over `steps`, has the nearest weight at each offset to the row over `below`.
spec fn rounds_row(new: [Term], steps: Int, row: [Term], below: Int) -> Bool {
  every at: Position {
    is_nearest_whole(weight_at(new, at.n), weight_at(row, at.n) * steps, below)
  }
}

spec fn rounds_terms(terms: [Term], steps: Int, row: [Term], below: Int) -> Bool {
  terms.size == row.size and every at, term in row {
    terms[at].offset == term.offset
      and is_nearest_whole(terms[at].weight.value(), term.weight.value() * steps, below)
  }
}

proof fn rounded_weight_at(terms: [Term], steps: Int, row: [Term], below: Int, offset: Int) {
  require is_newest_first(row), rounds_terms(terms, steps, row, below), below > 0

  claim is_nearest_whole(weight_at(terms, offset), weight_at(row, offset) * steps, below)

  if row.last() is some(oldest) {
    last = row.size - 1
    if oldest.offset == offset {
      weight_of_term(row, last)
    } else {
      rounded_weight_at(terms[..last], steps, row[..last], below, offset)
    }
  }
}

proof fn rounded_terms_round_row(kept: [Term], terms: [Term], steps: Int, row: [Term], below: Int) {
  require is_newest_first(row), rounds_terms(terms, steps, row, below), below > 0
  require every w: Window { dot(kept, w.input, w.start) == dot(terms, w.input, w.start) }

  claim rounds_row(kept, steps, row, below)

  prove every at: Position {
    is_nearest_whole(weight_at(kept, at.n), weight_at(row, at.n) * steps, below)
  } by {
    // Dropping zeros changes no output, so an impulse finds the same weight in both rows.
    dot_of_impulse(kept, 0, -at.n)
    dot_of_impulse(terms, 0, -at.n)
    rounded_weight_at(terms, steps, row, below, at.n)
  }
}

// A weight that's the nearest whole number of steps is still that over another denominator.
proof fn nearest_over_any(
  above: Int,
  below: Int,
  whole: Int,
  steps: Int,
  exact: Int,
  exact_below: Int,
) {
  require below > 0, steps > 0, exact_below > 0
  require above * steps == whole * below, is_nearest_whole(whole, exact * steps, exact_below)

  claim is_nearest_step(above, below, exact, exact_below, steps)
  claim (if above > 0 { exact > 0 }) and (if above < 0 { exact < 0 })

  prove steps * (above * exact_below - exact * below)
    == below * (whole * exact_below - exact * steps)
}

proof fn rounded_rows_round_table(short: Polyphase, rounded: Polyphase, table: Polyphase) {
  spec (steps, below) = (rounded.denominator.value(), table.denominator.value())

  require short.weighs_like(rounded)
  require rounded.rows.size == table.rows.size, rounded.inputs_per_cycle == table.inputs_per_cycle
  require every phase, row in table.rows { rounds_row(rounded.rows[phase], steps, row, below) }

  claim short.is_rounding_of(table, steps) and short.keeps_signs_of(table)

  prove every at: Move {
    (new, was) = (short.weight(at.outputs, at.inputs), table.weight(at.outputs, at.inputs))
    is_nearest_step(new, short.denominator.value(), was, below, steps)
      and (if new > 0 { was > 0 })
      and (if new < 0 { was < 0 })
  } by {
    nearest_over_any(
      short.weight(at.outputs, at.inputs),
      short.denominator.value(),
      rounded.weight(at.outputs, at.inputs),
      steps,
      table.weight(at.outputs, at.inputs),
      below,
    )
  }
}
