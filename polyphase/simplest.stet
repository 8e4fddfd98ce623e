// Brings a table to the one form that all tables with its behavior share, so `==` decides equality.
// An impulse can single out any one weight, and rows are in lowest terms, so such tables can differ
// only by repeating their cycle.

part of polyphase

fn Polyphase.simplest(take self) -> Polyphase {
  claim stands_in(result, old self)
  claim result.matches(old self) and result.rows.size <= old @rows.size
  claim if is_big_gcd_right() { result.is_simplest() }

  most = @rows.size.gcd(@inputs_per_cycle)
  for repeats in reverse 2..most + 1 {
    // No greater number of repeats has worked.
    invariant every more in repeats..most + 1 { not @repeats_times(more) }

    if most % repeats != 0 { continue }
    (outputs, inputs) = (@rows.size / repeats, @inputs_per_cycle / repeats)
    if @repeats_every(outputs, inputs) {
      short = of_rows(inputs, copy @rows[..outputs])
      proof unrolled_stands_in(self, short, repeats)

      // The search starts from the most repeats, so the first cycle that it finds is the shortest.
      proof most_repeats_are_shortest(self, short, repeats)
      return short
    }
  }

  proof most_repeats_are_shortest(self, self, 1)
  self
}

fn Polyphase.repeats_every(self, outputs: Factor, inputs: Factor) -> Bool {
  claim result == every n in outputs..@rows.size { @rows[n].shifts(@rows[n - outputs], inputs) }

  for n in outputs..@rows.size {
    if not is_shifted(@rows[n], @rows[n - outputs], inputs) { return false }
  }

  true
}

// Whether `later` is the same filter as `row`, applied `distance` samples further on.
fn is_shifted(later: Row, row: Row, distance: Factor) -> Bool {
  claim result == later.shifts(row, distance)

  if later.terms().size != row.terms().size or later.denominator() != row.denominator() {
    return false
  }

  for at, term in row.terms() {
    if later.terms()[at].offset != term.offset + distance
        or later.terms()[at].weight != term.weight {
      return false
    }
  }

  true
}
