// Why no output passes the peak or reaches it sooner, and why the test input reaches it.

part of polyphase

spec fn Polyphase.full_from(self, phase: Int) -> Int {
  row = @rows.get(phase) else return 0
  oldest = row.terms().last() else return 0
  (-oldest.offset).ceil_div(@inputs_per_cycle)
}

// Whether none of the first so many phases is larger than the best, or as large and full sooner.
spec fn Polyphase.leads(self, best: Int, phases: Int) -> Bool {
  0 <= best < phases <= @rows.size and every phase in 0..phases {
    @rows[phase].excess(@rows[best]) < 0
      or @rows[phase].excess(@rows[best]) == 0
        and @full_from(phase) >= @full_from(best) + Int(phase < best)
  }
}

// Returns a number with the sign of this row's size minus the other's.
spec fn Row.excess(self, other: Row) -> Int {
  total_size(@terms()) * other.denominator().value()
    - total_size(other.terms()) * @denominator().value()
}

proof fn takes_the_lead(table: Polyphase, best: Int, phase: Int) {
  require table.leads(best, phase), phase < table.rows.size

  spec (leader, row) = (table.rows[best], table.rows[phase])

  require row.excess(leader) > 0
    or row.excess(leader) == 0 and table.full_from(phase) < table.full_from(best)

  claim table.leads(phase, phase + 1)

  prove every done in 0..phase {
    table.rows[done].excess(row) < 0
      or table.rows[done].excess(row) == 0 and table.full_from(done) > table.full_from(phase)
  } by {
    ratios_rise(
      total_size(table.rows[done].terms()),
      table.rows[done].denominator().value(),
      total_size(leader.terms()),
      leader.denominator().value(),
      total_size(row.terms()),
      row.denominator().value(),
    )
  }
}

spec fn Term.sign(self) -> Int {
  if @weight.negative { -1 } else { 1 }
}

spec fn follows_sign(sample: Sample, term: Term, start: Int) -> Bool {
  sample.at == start + term.offset and sample.value.stands_for(term.sign(), 1)
}

// Whether the input lists the samples that the terms read, oldest first, with their weights' signs.
spec fn follows_signs(input: [Sample], terms: [Term], start: Int) -> Bool {
  input.size == terms.size
    and every n, sample in input { follows_sign(sample, terms[terms.size - 1 - n], start) }
}

spec fn Polyphase.peaks_in(self, peak: Peak, phase: Int) -> Bool {
  @leads(phase, @rows.size)
    and peak.at == @full_from(phase) * @rows.size + phase
    and peak.size.stands_for(total_size(@rows[phase].terms()), @rows[phase].denominator().value())
    and follows_signs(peak.input, @rows[phase].terms(), @full_from(phase) * @inputs_per_cycle)
}

proof fn dot_is_bounded(terms: [Term], x: Signal, start: Int) {
  require x.is_in_range()

  claim magnitude(dot(terms, x.numerators, start)) <= total_size(terms) * x.denominator

  if terms.last() is some(term) {
    dot_is_bounded(terms[..terms.size - 1], x, start)
    at = Position { n: start + term.offset }
    product_is_bounded(term.weight.value(), x.at(at.n), x.denominator)
  }
}

// Terms fall short of their size while the oldest reads the silence before the input.
proof fn dot_falls_short(terms: [Term], x: Signal, start: Int) {
  require x.is_in_range(),
    has_no_zeros(terms),
    terms.size > 0,
    start + terms[terms.size - 1].offset < 0

  claim magnitude(dot(terms, x.numerators, start)) < total_size(terms) * x.denominator

  dot_is_bounded(terms[..terms.size - 1], x, start)
}

proof fn dot_of_signs(terms: [Term], x: Signal, start: Int) {
  require every term in terms { x.at(start + term.offset) == term.sign() * x.denominator }

  claim dot(terms, x.numerators, start) == total_size(terms) * x.denominator

  if terms.last() is some(term) { dot_of_signs(terms[..terms.size - 1], x, start) }
}

// No output passes the size of its own row, or reaches it before the row is full.
proof fn output_is_bounded(table: Polyphase, x: Signal, y: Signal, n: Int) {
  require x.is_in_range(), table.gives(x, y, n)

  spec (cycle, phase) = (n.floor_div(table.rows.size), n.floor_mod(table.rows.size))
  spec row = table.rows[phase]
  spec (size, limit) =
    (magnitude(y.at(n)) * row.denominator().value(), total_size(row.terms()) * y.denominator)

  claim size <= limit
  claim if 0 <= cycle < table.full_from(phase) { size < limit }

  (total, start) = (table.total(x.numerators, 0, n), cycle * table.inputs_per_cycle)

  // This spares the prover a long search for the factors to cancel.
  scaled_alike_compare_alike(
    size,
    limit,
    x.denominator,
    magnitude(total),
    total_size(row.terms()) * x.denominator,
    y.denominator,
  )
  dot_is_bounded(row.terms(), x, start)
  if 0 <= cycle < table.full_from(phase) { dot_falls_short(row.terms(), x, start) }
}

// A row compares with the peak as it does with the leading row.
proof fn row_is_within_peak(table: Polyphase, peak: Peak, best: Int, phase: Int) {
  require table.peaks_in(peak, best), 0 <= phase < table.rows.size

  spec (row, leader) = (table.rows[phase], table.rows[best])
  spec size = total_size(row.terms()) * peak.size.denominator.value()
  spec limit = peak.size.numerator.value() * row.denominator().value()

  claim size <= limit
  claim if size == limit {
    table.full_from(phase) >= table.full_from(best) + Int(phase < best)
  }

  ratios_rise(
    total_size(row.terms()),
    row.denominator().value(),
    total_size(leader.terms()),
    leader.denominator().value(),
    peak.size.numerator.value(),
    peak.size.denominator.value(),
  )
}

proof fn output_is_within_peak(
  table: Polyphase,
  peak: Peak,
  best: Int,
  x: Signal,
  y: Signal,
  n: Int,
) {
  require table.peaks_in(peak, best), x.is_in_range(), table.gives(x, y, n)

  claim y.excess(n, peak.size) <= 0
  claim if 0 <= n < peak.at { y.excess(n, peak.size) < 0 }

  (cycle, phase) = (n.floor_div(table.rows.size), n.floor_mod(table.rows.size))
  output_is_bounded(table, x, y, n)
  row_is_within_peak(table, peak, best, phase)
  prove if 0 <= n < peak.at { 0 <= cycle < table.full_from(best) + Int(phase < best) }
}

proof fn input_reaches(table: Polyphase, peak: Peak, phase: Int, x: Signal, y: Signal) {
  require table.peaks_in(peak, phase), table.turns(x, y), has_samples(x, peak.input)

  claim peak.size.stands_for(y.at(peak.at), y.denominator)

  (terms, start) = (table.rows[phase].terms(), table.full_from(phase) * table.inputs_per_cycle)
  prove every at, term in terms { x.at(start + term.offset) == term.sign() * x.denominator } by {
    sample = peak.input[terms.size - 1 - at]
    cancels(x.at(sample.at), term.sign() * x.denominator, sample.value.denominator.value())
  }

  dot_of_signs(terms, x, start)
  total_in_cycle(table, x.numerators, 0, table.full_from(phase), phase)
  cancels(total_size(terms) * y.denominator, y.at(peak.at) * table.below(peak.at), x.denominator)
}

proof fn peak_holds(table: Polyphase, peak: Peak, phase: Int) {
  require table.peaks_in(peak, phase)

  claim table.has_peak(peak)
  claim table.has_largest_row(peak.size)

  prove every x: Signal {
    every y: Signal {
      if table.turns(x, y) and x.is_in_range() { peak.bounds(y) }
    }
  } by {
    prove every at: Position {
      if 0 <= at.n < peak.at {
        y.excess(at.n, peak.size) < 0
      } else {
        y.excess(at.n, peak.size) <= 0
      }
    } by {
      output_is_within_peak(table, peak, phase, x, y, at.n)
    }
  }

  prove every x: Signal {
    every y: Signal {
      if table.turns(x, y) and has_samples(x, peak.input) {
        peak.size.stands_for(y.at(peak.at), y.denominator)
      }
    }
  } by {
    input_reaches(table, peak, phase, x, y)
  }
}
