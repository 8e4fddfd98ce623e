// Why a report's aliasing is the peak of the aliasing part, and is 0 just for a plain filter.

part of polyphase

// Returns how much larger a weight of the aliasing part is than the steady part's at that offset,
// over the product of `below` and the steady part's denominator.
spec fn growth(weight: Int, below: Int, steady: Row, offset: Int) -> Int {
  average = weight_at(steady.terms(), offset) * below
  magnitude(weight * steady.denominator().value() - average) - magnitude(average)
}

proof fn growth_scales(
  weight: Int,
  below: Int,
  steady: Row,
  offset: Int,
  change: Int,
  average: Int,
  scale: Int,
) {
  require scale > 0, average * scale == weight_at(steady.terms(), offset) * below
  require (change + average) * scale == weight * steady.denominator().value()

  claim growth(weight, below, steady, offset) == (magnitude(change) - magnitude(average)) * scale
}

spec fn beyond_steady(terms: [Term], below: Int, phase: Int, steady: Row) -> Int {
  terms.sum(term => growth(term.weight.value(), below, steady, term.offset - phase))
}

spec fn Row.aliasing(self, phase: Int, steady: Row) -> Int {
  total_size(steady.terms()) * @denominator().value()
    + beyond_steady(@terms(), @denominator().value(), phase, steady)
}

// Whether none of the first so many phases has more aliasing than the worst, whose size this is.
spec fn Polyphase.is_most_aliased(self, worst: Int, size: Int, steady: Row, phases: Int) -> Bool {
  0 <= worst < @rows.size
    and phases <= @rows.size
    and size >= 0
    and (size == 0 or size == @rows[worst].aliasing(worst, steady))
    and every phase in 0..phases {
      @rows[phase].aliasing(phase, steady) * @rows[worst].denominator().value()
        <= size * @rows[phase].denominator().value()
    }
}

// Returns a number with the sign of a phase's aliasing minus `size`.
spec fn Row.aliasing_excess(self, phase: Int, steady: Row, size: Fraction) -> Int {
  @aliasing(phase, steady) * size.denominator.value()
    - size.numerator.value() * (@denominator().value() * steady.denominator().value())
}

// Whether this is the most aliasing in any phase.
spec fn Polyphase.has_aliasing(self, steady: Row, size: Fraction) -> Bool {
  (every phase, row in @rows { row.aliasing_excess(phase, steady, size) <= 0 })
    and (size.numerator.value() == 0
      or any phase, row in @rows { row.aliasing_excess(phase, steady, size) == 0 })
}

proof fn is_more_aliased(table: Polyphase, worst: Int, size: Int, steady: Row, phase: Int) {
  require table.is_most_aliased(worst, size, steady, phase), 0 <= phase < table.rows.size

  spec (more, below) =
    (table.rows[phase].aliasing(phase, steady), table.rows[phase].denominator().value())

  require more * table.rows[worst].denominator().value() > size * below

  claim table.is_most_aliased(phase, more, steady, phase + 1)
}

proof fn most_aliased_has_aliasing(
  table: Polyphase,
  worst: Int,
  most: Int,
  steady: Row,
  size: Fraction,
) {
  require table.is_most_aliased(worst, most, steady, table.rows.size)

  spec below = table.rows[worst].denominator().value() * steady.denominator().value()

  require size.stands_for(most, below)

  claim table.has_aliasing(steady, size)
}

// The rows have different offsets, so their sums are compared an offset at a time, newest first.
spec fn size_from(terms: [Term], offset: Int) -> Int {
  terms.sum(term => if term.offset >= offset { magnitude(term.weight.value()) } else { 0 })
}

spec fn beyond_from(terms: [Term], below: Int, phase: Int, steady: Row, offset: Int) -> Int {
  terms.sum(term => {
    if term.offset - phase >= offset {
      growth(term.weight.value(), below, steady, term.offset - phase)
    } else {
      0
    }
  })
}

proof fn size_steps(terms: [Term], offset: Int) {
  require is_newest_first(terms)

  claim size_from(terms, offset)
    == size_from(terms, offset + 1) + magnitude(weight_at(terms, offset))
  claim if offset > 1 << 56 { size_from(terms, offset) == 0 }
  claim if offset <= -(1 << 56) { size_from(terms, offset) == total_size(terms) }

  if terms.last() is some(oldest) { size_steps(terms[..terms.size - 1], offset) }
}

proof fn beyond_steps(terms: [Term], below: Int, phase: Int, steady: Row, offset: Int) {
  require is_newest_first(terms)

  spec so_far = beyond_from(terms, below, phase, steady, offset)

  claim so_far
    == beyond_from(terms, below, phase, steady, offset + 1)
      + growth(weight_at(terms, offset + phase), below, steady, offset)
  claim if offset + phase > 1 << 56 { so_far == 0 }
  claim if offset + phase <= -(1 << 56) { so_far == beyond_steady(terms, below, phase, steady) }

  if terms.last() is some(oldest) {
    beyond_steps(terms[..terms.size - 1], below, phase, steady, offset)
    weight_has_term(terms[..terms.size - 1], offset + phase)
  }
}

proof fn aliasing_weight(table: Polyphase, split: Split, steady: Row, n: Int, offset: Int) {
  require table.splits_into(split), table.has_average(steady)

  spec (average, below) = (weight_at(steady.terms(), offset), steady.denominator().value())
  spec left = split.aliasing.weight(n, n + offset) * (table.below(n) * below)
  spec right =
    (table.weight(n, n + offset) * below - average * table.below(n)) * split.aliasing.below(n)

  claim left == right

  lag = Position { n: -offset }
  (own, own_below) = (split.steady.weight(n, n + offset), split.steady.below(n))
  (total, all_below) =
    (table.lag_total(table.rows.size, lag.n), table.lag_below(table.rows.size) * table.rows.size)
  weight_in_cycle(split.steady, n, 0, offset)
  prove own * all_below == total * own_below
  cancels(own * below, average * own_below, all_below)
}

proof fn weight_by_lag(table: Polyphase, n: Int, offset: Int) {
  require table.has_rate(1, 1)

  spec phase = n.floor_mod(table.rows.size)

  claim table.weight(n, n + offset) == weight_at(table.rows[phase].terms(), offset + phase)
  claim table.below(n) == table.rows[phase].denominator().value()
}

// Whether the first row is the second minus the steady part, when each is lined up by its phase.
spec fn is_row_of_aliasing(own: Row, own_phase: Int, row: Row, phase: Int, steady: Row) -> Bool {
  (below, steady_below) = (row.denominator().value(), steady.denominator().value())
  every at: Position {
    weight_at(own.terms(), at.n + own_phase) * (below * steady_below)
      == (
        weight_at(row.terms(), at.n + phase) * steady_below
          - weight_at(steady.terms(), at.n) * below
      ) * own.denominator().value()
  }
}

proof fn sizes_agree_from(
  own: Row,
  own_phase: Int,
  row: Row,
  phase: Int,
  steady: Row,
  at: Position,
) {
  require is_row_of_aliasing(own, own_phase, row, phase, steady), own_phase >= 0, phase >= 0
  decreases (1 << 56) + 1 - at.n

  spec (below, steady_below) = (row.denominator().value(), steady.denominator().value())

  claim size_from(own.terms(), at.n + own_phase) * (below * steady_below)
    == (
      size_from(steady.terms(), at.n) * below + beyond_from(row.terms(), below, phase, steady, at.n)
    ) * own.denominator().value()

  size_steps(own.terms(), at.n + own_phase)
  size_steps(steady.terms(), at.n)
  beyond_steps(row.terms(), below, phase, steady, at.n)
  if at.n <= 1 << 56 {
    average = weight_at(steady.terms(), at.n)
    sizes_agree_from(own, own_phase, row, phase, steady, Position { n: at.n + 1 })
    magnitudes_scale(
      weight_at(own.terms(), at.n + own_phase),
      below * steady_below,
      weight_at(row.terms(), at.n + phase) * steady_below - average * below,
      own.denominator().value(),
    )
  }
}

proof fn sizes_agree(table: Polyphase, split: Split, steady: Row, n: Int) {
  require table.splits_into(split), table.has_average(steady)

  spec (phase, own_phase) = (n.floor_mod(table.rows.size), n.floor_mod(split.aliasing.rows.size))
  spec (row, own) = (table.rows[phase], split.aliasing.rows[own_phase])
  spec (below, steady_below) = (row.denominator().value(), steady.denominator().value())

  claim total_size(own.terms()) * (below * steady_below)
    == row.aliasing(phase, steady) * own.denominator().value()

  prove every at: Position {
    weight_at(own.terms(), at.n + own_phase) * (below * steady_below)
      == (
        weight_at(row.terms(), at.n + phase) * steady_below
          - weight_at(steady.terms(), at.n) * below
      ) * own.denominator().value()
  } by {
    aliasing_weight(table, split, steady, n, at.n)
    weight_by_lag(table, n, at.n)
    weight_by_lag(split.aliasing, n, at.n)
  }

  oldest = -(1 << 56) - phase - own_phase
  sizes_agree_from(own, own_phase, row, phase, steady, Position { n: oldest })
  size_steps(own.terms(), oldest + own_phase)
  size_steps(steady.terms(), oldest)
  beyond_steps(row.terms(), below, phase, steady, oldest)
}

proof fn row_within_aliasing(table: Polyphase, split: Split, steady: Row, size: Fraction, n: Int) {
  require table.splits_into(split), table.has_average(steady), table.has_aliasing(steady, size)

  spec (phase, own) =
    (n.floor_mod(table.rows.size), split.aliasing.rows[n.floor_mod(split.aliasing.rows.size)])
  spec (own_size, below) = (total_size(own.terms()), own.denominator().value())

  claim own_size * size.denominator.value() <= size.numerator.value() * below
  claim if size.numerator.value() == 0
      or table.rows[phase].aliasing_excess(phase, steady, size) == 0 {
    size.stands_for(own_size, below)
  }

  sizes_agree(table, split, steady, n)
  ratios_rise(
    own_size,
    below,
    table.rows[phase].aliasing(phase, steady),
    table.rows[phase].denominator().value() * steady.denominator().value(),
    size.numerator.value(),
    size.denominator.value(),
  )
}

proof fn aliasing_is_measured(table: Polyphase, split: Split, steady: Row, size: Fraction) {
  require table.splits_into(split), table.has_average(steady), table.has_aliasing(steady, size)

  claim split.aliasing.has_largest_row(size)

  prove every n, row in split.aliasing.rows {
    total_size(row.terms()) * size.denominator.value()
      <= size.numerator.value() * row.denominator().value()
  } by {
    row_within_aliasing(table, split, steady, size, n)
  }

  worst = range_list(0, table.rows.size).find_where(
    phase => table.rows.get(phase) is some(row) and row.aliasing_excess(phase, steady, size) == 0
  ) else 0
  prove worst.floor_mod(table.rows.size) == worst
  row_within_aliasing(table, split, steady, size, worst)
}

pub proof fn has_one_peak(table: Polyphase, size: Fraction, other: Fraction) {
  require is_big_gcd_right(), table.has_largest_row(size), table.has_largest_row(other)

  claim size == other

  peak_is_no_larger(table, size, other)
  peak_is_no_larger(table, other, size)
  fraction.equals_by_value(size, other)
}

proof fn peak_is_no_larger(table: Polyphase, size: Fraction, other: Fraction) {
  require table.has_largest_row(size), table.has_largest_row(other)

  claim size.numerator.value() * other.denominator.value()
    <= other.numerator.value() * size.denominator.value()
}
