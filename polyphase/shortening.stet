// Rounds a table's weights to fixed point.

part of polyphase

// How many binary places a weight keeps after its point.
pub type Places = Size where it <= 1000

// Returns the table whose weights are the nearest multiples of 1/2^places, with halves going away
// from 0. Nothing is clipped.
pub fn Polyphase.shortened(self, places: Places) -> Polyphase {
  claim result.has_rate_of(self)
  claim result.is_rounding_of(self, big.power(2, places))
  claim result.keeps_signs_of(self)
  claim if is_big_gcd_right() { result.is_simplest() }

  steps = Integer.from_int(1).shl(places)
  rounded =
    of_rows(@inputs_per_cycle, List.filled_by(@rows.size, phase => @rows[phase].rounded(steps)))

  // Phases that differed may now be alike, so the cycle may be shorter.
  spec as_rounded = rounded
  short = rounded.simplest()
  proof rounded_rows_round_table(short, as_rounded, self, steps.value())
  short
}

fn Row.rounded(self, steps: Integer) -> Row {
  proved require steps.value() > 0

  claim rounds_row(result, steps.value(), self)

  terms = @terms().map(term => @rounded_term(term, steps))
  spec all_terms = terms
  row = Row(without_zeros(terms), steps)
  proof rounded_terms_round_row(row, all_terms, steps.value(), self)
  row
}

// Returns the term that's nearest to one of this row's, over another denominator.
fn Row.rounded_term(self, term: Term, denominator: Integer) -> Term {
  claim result.offset == term.offset
  claim is_nearest_whole(
    result.weight.value(),
    term.weight.value() * denominator.value(),
    @denominator().value(),
  )

  weight = term.weight.mul(denominator).div_rounded(@denominator(), :half_up)
  Term { offset: term.offset, weight: weight else panic("a row's denominator is never 0") }
}
