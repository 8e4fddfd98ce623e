// Finds the largest output that a table can give, when every input sample is between -1 and 1.

part of polyphase

// No output is larger than `size`, and the one at position `at` is the earliest that can reach it.
// The test input makes it exactly `size`. It lists, in order, the samples that this output reads,
// each 1 or -1, and all others are 0.
pub data Peak { size: Fraction, at: Size, input: List<Sample> }

pub fn Polyphase.peak(self) -> Peak fails TooLarge {
  claim if succeeds { @has_peak(result) }
  claim if succeeds { @has_largest_row(result.size) }

  phase = @peak_phase()
  (terms, cycle) = (@rows[phase].terms()[..], @first_full_cycle(phase))
  input = List.filled_by(terms.size, n => @test_sample(cycle, terms[terms.size - 1 - n]))
  size = Fraction.of_big(size_of(terms), @rows[phase].denominator())
  peak = Peak { size, at: position(cycle, @rows.size, phase), input }
  proof peak_holds(self, peak, phase)
  peak
}

// An output is largest when each sample that it reads has the sign of its weight.
fn Polyphase.test_sample(self, cycle: Int, term: Term) -> Sample fails TooLarge {
  claim if succeeds { follows_sign(result, term, cycle * @inputs_per_cycle) }

  Sample {
    at: position(cycle, @inputs_per_cycle, term.offset),
    value: Fraction(if term.weight.negative { -1 } else { 1 }),
  }
}

// Returns the phase whose weights are largest in all, and on a tie the one that's full soonest.
fn Polyphase.peak_phase(self) -> Size {
  claim @leads(result, @rows.size)

  var best: Size = 0, largest = size_of(@rows[0].terms())
  for phase in 1..@rows.size {
    invariant @leads(best, phase) and largest.value() == total_size(@rows[best].terms())

    size = size_of(@rows[phase].terms())
    order =
      integers.compare_ratios(size, @rows[phase].denominator(), largest, @rows[best].denominator())
    if order > 0 or order == 0 and @first_full_cycle(phase) < @first_full_cycle(best) {
      proof takes_the_lead(self, best, phase)
      (best, largest) = (phase, size)
    }
  }

  best
}

// Returns the first cycle in which a phase reads none of the silence before the input.
fn Polyphase.first_full_cycle(self, phase: Size) -> Int {
  claim result == @full_from(phase)

  oldest = @rows[phase].terms().last() else return 0
  (-oldest.offset).ceil_div(@inputs_per_cycle)
}

// Adds up the sizes of the terms' weights.
fn size_of(terms: [Term]) -> Integer {
  claim result.value() == total_size(terms)

  var size = Integer.from_int(0)
  for term in terms { size = size.add(term.weight.abs()) }
  size
}
