// Rounds a table's weights to fixed point.

part of polyphase

// How many binary places a weight keeps after its point.
pub type Places = Size where it <= 1000

// Returns the table whose weights are the nearest multiples of 1/2^places, with halves going away
// from 0. Nothing is clipped.
pub fn Polyphase.shortened(self, places: Places) -> Polyphase {
  denominator = Integer.from_int(1).shl(places)
  rows = @rows.map(row => without_zeros(row.map(term => @rounded_term(term, denominator))))

  // Phases that differed may now be alike, so the cycle may be shorter.
  Polyphase { inputs_per_cycle: @inputs_per_cycle, rows, denominator }.simplest()
}

// Returns the term that's nearest to one of this table's, over another denominator.
fn Polyphase.rounded_term(self, term: Term, denominator: Integer) -> Term {
  weight = term.weight.mul(denominator).div_rounded(@denominator, :half_up)
  Term { offset: term.offset, weight: weight else panic("a table's denominator is never 0") }
}
