// Splits a round trip into the filter that it applies on average, and what varies with the phase.

part of polyphase

// The steady part is a plain filter, whose weight at each lag is the average over the phases. The
// aliasing part is the system minus that.
pub data Split { steady: Polyphase, aliasing: Polyphase }

// A system that changes the rate has no one lag between an input and an output.
pub data NotRateOne { rate: Fraction }

pub NotRateOne is Shown {
  fn text(self) -> Text { "a round trip needs rate 1, and this has rate {@rate}" }
}

pub fn Polyphase.split(self) -> Split fails NotRateOne | TooLarge {
  claim (fails NotRateOne(_)) == not @has_rate(1, 1)
  claim if fails NotRateOne(refusal) { refusal.names(self) }
  claim if succeeds { @splits_into(result) }
  claim if succeeds and is_big_gcd_right() {
    result.steady.is_simplest() and result.aliasing.is_simplest()
  }

  steady = @averaged().simplest()
  Split { aliasing: difference(self, steady), steady }
}

// Returns the steady part, over a denominator that's this table's times its count of phases.
fn Polyphase.averaged(self) -> Polyphase fails NotRateOne | TooLarge {
  claim (fails NotRateOne(_)) == not @has_rate(1, 1)
  claim if fails NotRateOne(refusal) { refusal.names(self) }
  claim if succeeds { result.is_average_of(self) and @has_totals(result.rows[0]) }
  claim if succeeds {
    result.denominator.value() == @denominator.value() * @rows.size
  }

  if @rows.size != @inputs_per_cycle { fail NotRateOne { rate: @rate() } }
  var totals = Weights()
  for phase, row in @rows {
    // The totals are the earlier phases, lined up by their lags.
    invariant every w: Window { weighed(totals, w.input, w.start) == @overlaid(phase, w) }

    for at, term in row {
      invariant every w: Window {
        weighed(totals, w.input, w.start)
          == @overlaid(phase, w) + dot(row[..at], w.input, w.start - phase)
      }

      add_weight(edit totals, position(0, @inputs_per_cycle, term.offset - phase), term.weight)
    }
  }

  denominator = @denominator.mul_int(@rows.size)
  steady = of_rows(1, [row_of(totals)], denominator)
  proof overlaid_is_average(steady, self)
  steady
}
