// Why no output passes the peak or reaches it sooner, and why the test input reaches it.

part of polyphase

spec fn Polyphase.full_from(self, phase: Int) -> Int {
  row = @rows.get(phase) else return 0
  oldest = row.last() else return 0
  (-oldest.offset).ceil_div(@inputs_per_cycle)
}

// Whether none of the first so many phases is larger than the best, or as large and full sooner.
spec fn Polyphase.leads(self, best: Int, phases: Int) -> Bool {
  0 <= best < phases <= @rows.size and every phase in 0..phases {
    row_size(@rows[phase]) < row_size(@rows[best])
      or row_size(@rows[phase]) == row_size(@rows[best])
        and @full_from(phase) >= @full_from(best) + Int(phase < best)
  }
}

spec fn Term.sign(self) -> Int {
  if @weight.negative { -1 } else { 1 }
}

spec fn follows_sign(sample: Sample, term: Term, start: Int) -> Bool {
  sample.at == start + term.offset and sample.value.stands_for(term.sign(), 1)
}

// Whether the input lists the samples that the row reads, oldest first, with their weights' signs.
spec fn follows_signs(input: [Sample], row: [Term], start: Int) -> Bool {
  input.size == row.size
    and every n, sample in input { follows_sign(sample, row[row.size - 1 - n], start) }
}

spec fn Polyphase.peaks_in(self, peak: Peak, phase: Int) -> Bool {
  @leads(phase, @rows.size)
    and peak.at == @full_from(phase) * @rows.size + phase
    and peak.size.stands_for(row_size(@rows[phase]), @denominator.value())
    and follows_signs(peak.input, @rows[phase], @full_from(phase) * @inputs_per_cycle)
}

proof fn product_is_bounded(weight: Int, sample: Int, limit: Int) {
  require magnitude(sample) <= limit

  claim magnitude(weight * sample) <= magnitude(weight) * limit
}

proof fn dot_is_bounded(row: [Term], x: Signal, start: Int) {
  require x.is_in_range()

  claim magnitude(dot(row, x.numerators, start)) <= row_size(row) * x.denominator

  if row.last() is some(term) {
    dot_is_bounded(row[..row.size - 1], x, start)
    at = Position { n: start + term.offset }
    product_is_bounded(term.weight.value(), x.at(at.n), x.denominator)
  }
}

// A row falls short of its size while its oldest term reads the silence before the input.
proof fn dot_falls_short(row: [Term], x: Signal, start: Int) {
  require x.is_in_range(), has_no_zeros(row), row.size > 0, start + row[row.size - 1].offset < 0

  claim magnitude(dot(row, x.numerators, start)) < row_size(row) * x.denominator

  dot_is_bounded(row[..row.size - 1], x, start)
}

proof fn dot_of_signs(row: [Term], x: Signal, start: Int) {
  require every term in row { x.at(start + term.offset) == term.sign() * x.denominator }

  claim dot(row, x.numerators, start) == row_size(row) * x.denominator

  if row.last() is some(term) { dot_of_signs(row[..row.size - 1], x, start) }
}

// An output compares with the peak as its total does with the largest row's size.
proof fn excess_of_total(
  table: Polyphase,
  size: Fraction,
  largest: Int,
  x: Signal,
  y: Signal,
  n: Int,
) {
  require size.stands_for(largest, table.denominator.value()), table.gives(x, y, n)

  claim y.excess(n, size) * (table.denominator.value() * x.denominator)
    == (magnitude(table.total(x.numerators, 0, n)) - largest * x.denominator)
      * (size.denominator.value() * y.denominator)

  prove magnitude(table.total(x.numerators, 0, n)) * y.denominator
    == magnitude(y.at(n)) * table.denominator.value() * x.denominator
}

proof fn total_is_bounded(table: Polyphase, best: Int, x: Signal, n: Int) {
  require table.leads(best, table.rows.size), x.is_in_range()

  spec total = magnitude(table.total(x.numerators, 0, n))

  claim total <= row_size(table.rows[best]) * x.denominator
  claim if 0 <= n < table.full_from(best) * table.rows.size + best {
    total < row_size(table.rows[best]) * x.denominator
  }

  (cycle, phase) = (n.floor_div(table.rows.size), n.floor_mod(table.rows.size))
  (row, start) = (table.rows[phase], cycle * table.inputs_per_cycle)
  dot_is_bounded(row, x, start)
  if 0 <= n < table.full_from(best) * table.rows.size + best
      and row_size(row) == row_size(table.rows[best]) {
    prove 0 <= cycle < table.full_from(phase)
    dot_falls_short(row, x, start)
  }
}

proof fn input_reaches(table: Polyphase, peak: Peak, phase: Int, x: Signal, y: Signal) {
  require table.peaks_in(peak, phase), table.turns(x, y), has_samples(x, peak.input)

  claim peak.size.stands_for(y.at(peak.at), y.denominator)

  (row, start) = (table.rows[phase], table.full_from(phase) * table.inputs_per_cycle)
  prove every at, term in row { x.at(start + term.offset) == term.sign() * x.denominator } by {
    sample = peak.input[row.size - 1 - at]
    cancels(x.at(sample.at), term.sign() * x.denominator, sample.value.denominator.value())
  }

  dot_of_signs(row, x, start)
  total_in_cycle(table, x.numerators, 0, table.full_from(phase), phase)
  cancels(row_size(row) * y.denominator, y.at(peak.at) * table.denominator.value(), x.denominator)
}

proof fn peak_holds(table: Polyphase, peak: Peak, phase: Int) {
  require table.peaks_in(peak, phase)

  claim table.has_peak(peak)
  claim table.has_largest_row(peak.size)

  prove peak.has_test_input()
  prove every x: Signal {
    every y: Signal {
      if table.turns(x, y) and x.is_in_range() { peak.bounds(y) }
    }
  } by {
    prove every at: Position {
      if 0 <= at.n < peak.at {
        y.excess(at.n, peak.size) < 0
      } else {
        y.excess(at.n, peak.size) <= 0
      }
    } by {
      gives_at(table, x, y, at)
      total_is_bounded(table, phase, x, at.n)
      excess_of_total(table, peak.size, row_size(table.rows[phase]), x, y, at.n)
    }
  }

  prove every x: Signal {
    every y: Signal {
      if table.turns(x, y) and has_samples(x, peak.input) {
        peak.size.stands_for(y.at(peak.at), y.denominator)
      }
    }
  } by {
    input_reaches(table, peak, phase, x, y)
  }
}
