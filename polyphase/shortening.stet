// Rounds a table's weights to fixed point.

part of polyphase

// How many binary places a weight keeps after its point.
pub type Places = Size where it <= 1000

// Returns the table whose weights are the nearest multiples of 1/2^places, with halves going away
// from 0. Nothing is clipped.
pub fn Polyphase.shortened(self, places: Places) -> Polyphase {
  claim result.has_rate_of(self)
  claim result.is_rounding_of(self, big.power(2, places))
  claim result.keeps_signs_of(self)
  claim if is_big_gcd_right() { result.is_simplest() }

  denominator = Integer.from_int(1).shl(places)
  rows = @rows.map(row => @rounded_row(row, denominator))
  rounded = of_rows(@inputs_per_cycle, rows, denominator)

  // Phases that differed may now be alike, so the cycle may be shorter.
  spec as_rounded = rounded
  short = rounded.simplest()
  proof rounded_rows_round_table(short, as_rounded, self)
  short
}

fn Polyphase.rounded_row(self, row: [Term], denominator: Integer) -> List<Term> {
  proved require is_newest_first(row), denominator.value() > 0

  claim is_newest_first(result) and has_no_zeros(result)
  claim rounds_row(result, denominator.value(), row, @denominator.value())

  terms = row.map(term => @rounded_term(term, denominator))
  spec all_terms = terms
  kept = without_zeros(terms)
  proof rounded_terms_round_row(kept, all_terms, denominator.value(), row, @denominator.value())
  kept
}

// Returns the term that's nearest to one of this table's, over another denominator.
fn Polyphase.rounded_term(self, term: Term, denominator: Integer) -> Term {
  claim result.offset == term.offset
  claim is_nearest_whole(
    result.weight.value(),
    term.weight.value() * denominator.value(),
    @denominator.value(),
  )

  weight = term.weight.mul(denominator).div_rounded(@denominator, :half_up)
  Term { offset: term.offset, weight: weight else panic("a table's denominator is never 0") }
}
