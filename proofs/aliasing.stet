// Why a report's aliasing is the peak of the aliasing part, and is 0 just for a plain filter.

part of polyphase

// Returns how much larger a weight of the aliasing part is than the steady part's at that offset.
spec fn Polyphase.growth(self, weight: Int, totals: [Term], offset: Int) -> Int {
  magnitude(weight * @rows.size - weight_at(totals, offset)) - magnitude(weight_at(totals, offset))
}

spec fn Polyphase.beyond_steady(self, row: [Term], phase: Int, totals: [Term]) -> Int {
  row.sum(term => @growth(term.weight.value(), totals, term.offset - phase))
}

spec fn Polyphase.aliasing_in(self, phase: Int, totals: [Term]) -> Int {
  row_size(totals) + @beyond_steady(@rows.get(phase) else [], phase, totals)
}

// Whether this is the most aliasing in any of the first so many phases.
spec fn Polyphase.has_aliasing(self, totals: [Term], size: Int, phases: Int) -> Bool {
  size >= 0
    and (every phase in 0..phases { @aliasing_in(phase, totals) <= size })
    and (size == 0 or any phase in 0..phases { @aliasing_in(phase, totals) == size })
}

// The rows have different offsets, so their sums are compared an offset at a time, newest first.
spec fn size_from(row: [Term], offset: Int) -> Int {
  row.sum(term => if term.offset >= offset { magnitude(term.weight.value()) } else { 0 })
}

spec fn Polyphase.beyond_from(self, row: [Term], phase: Int, totals: [Term], offset: Int) -> Int {
  row.sum(term => {
    if term.offset - phase >= offset {
      @growth(term.weight.value(), totals, term.offset - phase)
    } else {
      0
    }
  })
}

proof fn size_steps(row: [Term], offset: Int) {
  require is_newest_first(row)

  claim size_from(row, offset) == size_from(row, offset + 1) + magnitude(weight_at(row, offset))
  claim if offset > 1 << 56 { size_from(row, offset) == 0 }
  claim if offset <= -(1 << 56) { size_from(row, offset) == row_size(row) }

  if row.last() is some(oldest) { size_steps(row[..row.size - 1], offset) }
}

proof fn beyond_steps(table: Polyphase, row: [Term], phase: Int, totals: [Term], offset: Int) {
  require is_newest_first(row)

  spec so_far = table.beyond_from(row, phase, totals, offset)

  claim so_far
    == table.beyond_from(row, phase, totals, offset + 1)
      + table.growth(weight_at(row, offset + phase), totals, offset)
  claim if offset + phase > 1 << 56 { so_far == 0 }
  claim if offset + phase <= -(1 << 56) { so_far == table.beyond_steady(row, phase, totals) }

  if row.last() is some(oldest) {
    beyond_steps(table, row[..row.size - 1], phase, totals, offset)
    weight_has_term(row[..row.size - 1], offset + phase)
  }
}

proof fn aliasing_weight(table: Polyphase, split: Split, n: Int, offset: Int) {
  require table.splits_into(split)

  claim split.aliasing.weight(n, n + offset) * (table.denominator.value() * table.rows.size)
    == (table.weight(n, n + offset) * table.rows.size - table.lag_total(table.rows.size, -offset))
      * split.aliasing.denominator.value()

  lag = Position { n: -offset }
  weighs_as_sum_at(split.aliasing, table, split.steady, -1, Move { outputs: n, inputs: n + offset })
  weight_repeats(split.steady, n, 0, offset)
  prove split.steady.weight(n, n + offset) * table.denominator.value() * table.rows.size
    == table.lag_total(table.rows.size, lag.n) * split.steady.denominator.value()
}

proof fn weight_by_lag(table: Polyphase, n: Int, offset: Int) {
  require table.has_rate(1, 1)

  spec phase = n.floor_mod(table.rows.size)

  claim table.weight(n, n + offset) == weight_at(table.rows[phase], offset + phase)
}

proof fn magnitudes_scale(a: Int, a_scale: Int, b: Int, b_scale: Int) {
  require a_scale > 0, b_scale > 0, a * a_scale == b * b_scale

  claim magnitude(a) * a_scale == magnitude(b) * b_scale
}

proof fn sizes_agree_from(table: Polyphase, split: Split, totals: [Term], n: Int, offset: Int) {
  require table.splits_into(split), table.has_totals(totals), is_newest_first(totals)
  decreases (1 << 56) + 1 - offset

  spec (phase, own_phase) = (n.floor_mod(table.rows.size), n.floor_mod(split.aliasing.rows.size))
  spec (row, own_row) = (table.rows[phase], split.aliasing.rows[own_phase])
  spec below = table.denominator.value() * table.rows.size

  claim size_from(own_row, offset + own_phase) * below
    == (size_from(totals, offset) + table.beyond_from(row, phase, totals, offset))
      * split.aliasing.denominator.value()

  size_steps(own_row, offset + own_phase)
  size_steps(totals, offset)
  beyond_steps(table, row, phase, totals, offset)
  if offset <= 1 << 56 {
    sizes_agree_from(table, split, totals, n, offset + 1)
    aliasing_weight(table, split, n, offset)
    weight_by_lag(table, n, offset)
    magnitudes_scale(
      weight_at(own_row, offset + own_phase),
      below,
      weight_at(row, offset + phase) * table.rows.size - weight_at(totals, offset),
      split.aliasing.denominator.value(),
    )
  }
}

proof fn sizes_agree(table: Polyphase, split: Split, totals: [Term], n: Int) {
  require table.splits_into(split), table.has_totals(totals), is_newest_first(totals)

  spec (phase, own_phase) = (n.floor_mod(table.rows.size), n.floor_mod(split.aliasing.rows.size))

  claim row_size(split.aliasing.rows[own_phase]) * (table.denominator.value() * table.rows.size)
    == table.aliasing_in(phase, totals) * split.aliasing.denominator.value()

  oldest = -(1 << 56) - phase - own_phase
  sizes_agree_from(table, split, totals, n, oldest)
  size_steps(split.aliasing.rows[own_phase], oldest + own_phase)
  size_steps(totals, oldest)
}

// If a / b is c / d and p / q is e / d, they compare as c and e do.
proof fn ratios_compare(a: Int, b: Int, p: Int, q: Int, c: Int, e: Int, d: Int) {
  require b > 0, q > 0, d > 0, a * d == c * b, p * d == e * q

  claim if c <= e { a * q <= p * b }
  claim if c == e { a * q == p * b }
}

proof fn row_within_aliasing(
  table: Polyphase,
  split: Split,
  totals: [Term],
  most: Int,
  size: Fraction,
  n: Int,
) {
  require table.splits_into(split), table.has_totals(totals), is_newest_first(totals)
  require table.has_aliasing(totals, most, table.rows.size)
  require size.stands_for(most, table.denominator.value() * table.rows.size)

  spec own_size = row_size(split.aliasing.rows[n.floor_mod(split.aliasing.rows.size)])
  spec below = split.aliasing.denominator.value()
  spec found = table.aliasing_in(n.floor_mod(table.rows.size), totals)

  claim own_size * size.denominator.value() <= size.numerator.value() * below
  claim if most == 0 or found == most { size.stands_for(own_size, below) }

  sizes_agree(table, split, totals, n)
  ratios_compare(
    own_size,
    below,
    size.numerator.value(),
    size.denominator.value(),
    found,
    most,
    table.denominator.value() * table.rows.size,
  )
}

proof fn aliasing_is_measured(
  table: Polyphase,
  split: Split,
  totals: [Term],
  most: Int,
  size: Fraction,
) {
  require table.splits_into(split), table.has_totals(totals), is_newest_first(totals)
  require table.has_aliasing(totals, most, table.rows.size)
  require size.stands_for(most, table.denominator.value() * table.rows.size)

  claim split.aliasing.has_largest_row(size)

  prove every n, row in split.aliasing.rows {
    row_size(row) * size.denominator.value()
      <= size.numerator.value() * split.aliasing.denominator.value()
  } by {
    row_within_aliasing(table, split, totals, most, size, n)
  }

  worst = range_list(0, table.rows.size)
      .find_where(phase => table.aliasing_in(phase, totals) == most)
    else 0
  prove worst.floor_mod(table.rows.size) == worst
  row_within_aliasing(table, split, totals, most, size, worst)
}

pub proof fn has_one_peak(table: Polyphase, size: Fraction, other: Fraction) {
  require is_big_gcd_right(), table.has_largest_row(size), table.has_largest_row(other)

  claim size == other

  peak_is_no_larger(table, size, other)
  peak_is_no_larger(table, other, size)
  fraction.equals_by_value(size, other)
}

proof fn peak_is_no_larger(table: Polyphase, size: Fraction, other: Fraction) {
  require table.has_largest_row(size), table.has_largest_row(other)

  claim size.numerator.value() * other.denominator.value()
    <= other.numerator.value() * size.denominator.value()
}
