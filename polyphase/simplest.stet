// Brings a table to the one form that all tables with its behavior share, so `==` decides equality.
// An impulse can single out any one weight, so such tables can differ only by repeating their cycle
// or by a factor common to the weights and the denominator.

part of polyphase

fn Polyphase.simplest(take self) -> Polyphase {
  claim stands_in(result, old self)
  claim result.weighs_like(old self) and result.rows.size <= old @rows.size
  claim if is_big_gcd_right() { result.is_simplest() }

  @with_shortest_cycle().in_lowest_terms()
}

fn Polyphase.with_shortest_cycle(take self) -> Polyphase {
  claim stands_in(result, old self)
  claim result.weighs_like(old self) and result.rows.size <= old @rows.size
  claim result.denominator == old @denominator
  claim result.has_shortest_cycle()

  most = @rows.size.gcd(@inputs_per_cycle)
  for repeats in reverse 2..most + 1 {
    invariant every more in repeats..most + 1 { not @repeats_times(more) }

    if most % repeats != 0 { continue }
    (outputs, inputs) = (@rows.size / repeats, @inputs_per_cycle / repeats)
    if @repeats_every(outputs, inputs) {
      short = of_rows(inputs, copy @rows[..outputs], copy @denominator)
      proof unrolled_stands_in(self, short, repeats)

      // The search starts from the most repeats, so the first cycle that it finds is the shortest.
      proof most_repeats_are_shortest(self, short, repeats)
      return short
    }
  }

  proof most_repeats_are_shortest(self, self, 1)
  self
}

fn Polyphase.repeats_every(self, outputs: Factor, inputs: Factor) -> Bool {
  claim result == every n in outputs..@rows.size { shifts(@rows[n], @rows[n - outputs], inputs) }

  for n in outputs..@rows.size {
    if not is_shifted(@rows[n], @rows[n - outputs], inputs) { return false }
  }

  true
}

// Whether `later` is the same filter as `row`, applied `distance` samples further on.
fn is_shifted(later: [Term], row: [Term], distance: Factor) -> Bool {
  claim result == shifts(later, row, distance)

  if later.size != row.size { return false }
  for at, term in row {
    if later[at].offset != term.offset + distance or later[at].weight != term.weight {
      return false
    }
  }

  true
}

fn Polyphase.in_lowest_terms(take self) -> Polyphase {
  claim stands_in(result, old self)
  claim result.weighs_like(old self) and result.rows.size == old @rows.size
  claim if (old self).has_shortest_cycle() { result.has_shortest_cycle() }
  claim if is_big_gcd_right() { result.is_in_lowest_terms() }

  var common = copy @denominator
  for row in @rows {
    invariant common.value() >= 0 and holds_common_factors(common.value(), self)

    for term in row {
      if fraction.is_one(common) { return self }
      proof gcd_holds_common_factors(common.value(), term.weight.value(), self)
      common = fraction.gcd(common, term.weight)
    }
  }

  smaller = of_rows(
    @inputs_per_cycle,
    @rows.map(row => divided(row, common)),
    fraction.divide_exactly(@denominator, common),
  )

  proof divided_stands_in(old self, smaller, common.value())
  proof divided_is_lowest(old self, smaller, common.value())
  proof divided_keeps_cycle(old self, smaller, common.value())
  smaller
}

fn divided(row: [Term], divisor: Integer) -> List<Term> {
  claim scales(row, result, divisor.value())

  row.map(term => Term {
    offset: term.offset,
    weight: fraction.divide_exactly(term.weight, divisor),
  })
}
