// Splits a round trip into the filter that it applies on average, and what varies with the phase.

part of polyphase

// The steady part is a plain filter, whose weight at each lag is the average over the phases. The
// aliasing part is the system minus that.
pub data Split { steady: Polyphase, aliasing: Polyphase }

// A system that changes the rate has no one lag between an input and an output.
pub data NotRateOne { rate: Fraction }

pub NotRateOne is Shown {
  fn text(self) -> Text { "a round trip needs rate 1, and this has rate {@rate}" }
}

pub fn Polyphase.split(self) -> Split fails NotRateOne | TooLarge {
  claim (fails NotRateOne(_)) == not @has_rate(1, 1)
  claim if fails NotRateOne(refusal) { refusal.names(self) }
  claim if succeeds { @splits_into(result) }
  claim if succeeds and is_big_gcd_right() {
    result.steady.is_simplest() and result.aliasing.is_simplest()
  }

  steady = of_rows(1, [@averaged()])
  Split { aliasing: difference(self, steady), steady }
}

// Returns the steady part's row. Its numbers may be as long as all the phases' denominators put
// together.
fn Polyphase.averaged(self) -> Row fails NotRateOne | TooLarge {
  claim (fails NotRateOne(_)) == not @has_rate(1, 1)
  claim if fails NotRateOne(refusal) { refusal.names(self) }
  claim if succeeds { @has_average(result) }

  if @rows.size != @inputs_per_cycle { fail NotRateOne { rate: @rate() } }
  common = integers.common_denominator(@rows.size, phase => @rows[phase].denominator())
  var totals = Weights()
  for phase, row in @rows {
    // The totals are the earlier phases, lined up by their lags in a cycle of one sample.
    invariant @are_overlaid(totals, common.value(), phase)

    scale = integers.divide_exactly(common, row.denominator())
    spec before = totals
    add_terms(edit totals, row.terms(), scale, cycles: -phase, cycle_length: 1)
    proof overlays_one_more(self, totals, before, common.value(), phase, scale.value())
  }

  steady = Row(terms_of(totals), common.mul_int(@rows.size))
  proof overlaid_is_average(steady, self, totals, common.value())
  steady
}
