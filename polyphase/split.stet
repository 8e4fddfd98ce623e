// Splits a round trip into the filter that it applies on average, and what varies with the phase.

part of polyphase

// The steady part is a plain filter, whose weight at each lag is the average over the phases. The
// aliasing part is the system minus that.
pub data Split { steady: Polyphase, aliasing: Polyphase }

// A system that changes the rate has no one lag between an input and an output.
pub data NotRateOne { rate: Fraction }

pub NotRateOne is Shown {
  fn text(self) -> Text { "a round trip needs rate 1, and this has rate {@rate}" }
}

pub fn Polyphase.split(self) -> Split fails NotRateOne | TooLarge {
  steady = @averaged().simplest()
  Split { aliasing: sum(self, steady.negated()), steady }
}

// Returns the steady part, over a denominator that's this table's times its count of phases.
fn Polyphase.averaged(self) -> Polyphase fails NotRateOne | TooLarge {
  if @rows.size != @inputs_per_cycle { fail NotRateOne { rate: @rate() } }
  var totals = Weights()
  for phase, row in @rows {
    for term in row {
      add_weight(edit totals, position(0, @inputs_per_cycle, term.offset - phase), term.weight)
    }
  }

  denominator = @denominator.mul_int(@rows.size)
  Polyphase { inputs_per_cycle: 1, rows: [row_of(totals)], denominator }
}
