// Tables in series and in parallel.

part of polyphase

// An output sample, as the weight that it gives to each input position.
type Weights = Map<Offset, Integer>

// Feeds this table's output to `next`.
pub fn Polyphase.then(self, next: Polyphase) -> Polyphase fails TooLarge {
  claim if @is_modest() and next.is_modest() { succeeds }
  claim if succeeds { acts_in_series(result, self, next) }
  claim if succeeds and is_big_gcd_right() { result.is_simplest() }

  // The whole repeats once this table has written just as many samples as the next one has read.
  (own_cycles, next_cycles) = cycles_to_meet(@rows.size, next.inputs_per_cycle)
  inputs_per_cycle = position(own_cycles, @inputs_per_cycle, 0)
  silences = @silences()
  rows = List.filled_by(row_count(next_cycles, next), n => @row_through(next, n, silences))
  whole = of_rows(inputs_per_cycle, rows)
  proof series_turns(whole, self, next, own_cycles, next_cycles)
  whole.simplest()
}

// Feeds the same input to both tables, and adds their outputs.
pub fn Polyphase.plus(self, other: Polyphase) -> Polyphase fails RateMismatch | TooLarge {
  claim (fails RateMismatch(_)) == not @has_rate_of(other)
  claim if fails RateMismatch(mismatch) { mismatch.names(self, other) }
  claim if @has_rate_of(other) and @is_modest() and other.is_modest() { succeeds }
  claim if succeeds { acts_in_parallel(result, self, other) }
  claim if succeeds { weighs_as_sum(result, self, other, 1) }
  claim if succeeds and is_big_gcd_right() { result.is_simplest() }

  @check_same_rate(other)
  sum(self, other)
}

// Feeds the same input to both tables, and subtracts the other's output from this one's.
pub fn Polyphase.minus(self, other: Polyphase) -> Polyphase fails RateMismatch | TooLarge {
  claim (fails RateMismatch(_)) == not @has_rate_of(other)
  claim if fails RateMismatch(mismatch) { mismatch.names(self, other) }
  claim if @has_rate_of(other) and @is_modest() and other.is_modest() { succeeds }
  claim if succeeds { acts_as_difference(result, self, other) }
  claim if succeeds { weighs_as_sum(result, self, other, -1) }
  claim if succeeds and is_big_gcd_right() { result.is_simplest() }

  @check_same_rate(other)
  difference(self, other)
}

fn Polyphase.check_same_rate(self, other: Polyphase) fails RateMismatch {
  claim fails == not @has_rate_of(other)
  claim if fails RateMismatch(mismatch) { mismatch.names(self, other) }

  if i128(@rows.size) * other.inputs_per_cycle != i128(other.rows.size) * @inputs_per_cycle {
    fail RateMismatch { left: @rate(), right: other.rate() }
  }
}

// Does the work of `plus`. It's apart from the check of the rates, as `difference` is, so that
// `reduce`, `split` and `damage_report`, whose rates always match, can't fail with `RateMismatch`.
pub fn sum(left: Polyphase, right: Polyphase) -> Polyphase fails TooLarge {
  require left.rows.size * right.inputs_per_cycle == right.rows.size * left.inputs_per_cycle

  claim if left.is_modest() and right.is_modest() { succeeds }
  claim if succeeds { acts_in_parallel(result, left, right) }
  claim if succeeds { weighs_as_sum(result, left, right, 1) }
  claim if succeeds and is_big_gcd_right() { result.is_simplest() }

  (left_cycles, right_cycles) = cycles_to_meet(left.rows.size, right.rows.size)
  inputs_per_cycle = position(left_cycles, left.inputs_per_cycle, 0)
  rows = List.filled_by(row_count(left_cycles, left), n => row_of_sum(left, right, n))
  whole = of_rows(inputs_per_cycle, rows)
  proof sum_turns(whole, left, right, left_cycles, right_cycles)
  proof sum_weighs(whole, left, right, left_cycles, right_cycles)
  whole.simplest()
}

// Does the work of `minus`, for two tables of the same rate.
fn difference(left: Polyphase, right: Polyphase) -> Polyphase fails TooLarge {
  claim if left.is_modest() and right.is_modest() { succeeds }
  claim if succeeds { acts_as_difference(result, left, right) }
  claim if succeeds { weighs_as_sum(result, left, right, -1) }
  claim if succeeds and is_big_gcd_right() { result.is_simplest() }

  sum(left, right.negated())
}

fn row_of_sum(left: Polyphase, right: Polyphase, n: Size) -> Row fails TooLarge {
  claim if left.is_modest()
      and right.is_modest()
      and n < min(left.rows.size, right.rows.size) * (1 << 24) {
    succeeds
  }

  claim if succeeds { is_row_of_sum(result, left, right, n) }

  (left_row, right_row) = (left.row_for(n), right.row_for(n))
  if left_row.terms().is_empty() and right_row.terms().is_empty() { return silent_row() }

  var weights = Weights()
  left.add_output(n, right_row.denominator(), edit weights)
  right.add_output(n, left_row.denominator(), edit weights)
  row = Row(terms_of(weights), left_row.denominator().mul(right_row.denominator()))
  prove left.below(n) == left_row.denominator().value()
    and right.below(n) == right_row.denominator().value()
  proof weights_make_row_of_sum(row, left, right, n, weights)
  row
}

// Returns the table whose every output has the opposite sign.
internal fn Polyphase.negated(self) -> Polyphase {
  claim result.outputs_per_cycle() == @outputs_per_cycle()
    and result.inputs_per_cycle == @inputs_per_cycle

  claim if @is_modest() { result.is_modest() }
  claim result.weighs_opposite_to(self)
  claim every x: Signal {
    every y: Signal {
      if @turns(x, y) { result.turns(x, negated(y)) }
    }
  }

  opposite = of_rows(@inputs_per_cycle, List.filled_by(@rows.size, phase => @rows[phase].negated()))
  proof opposite_turns(opposite, self)
  opposite
}

// Returns, for each phase, the length of the run of silent phases that ends with it.
fn Polyphase.silences(self) -> List<Size> {
  claim @has_silences(result)

  var silences = List<Size>()
  for row in @rows {
    silences.push(if row.terms().is_empty() { (silences.last() else 0) + 1 } else { 0 })
  }

  silences
}

// Returns the row for output n of `next`, when this table feeds it.
fn Polyphase.row_through(self, next: Polyphase, n: Size, silences: [Size]) -> Row fails TooLarge {
  proved require @has_silences(silences)

  claim if @is_modest() and next.is_modest() and n < @rows.size * next.rows.size { succeeds }
  claim if succeeds { is_row_through(result, self, next, n) }

  heard = @heard_terms(next, n, silences)
  if heard.is_empty() {
    silent = silent_row()
    proof fed_row_goes_through(silent, self, next, n, Weights(), 1, heard)
    return silent
  }

  common = integers.common_denominator(heard.size, at => @row_for(heard[at].offset).denominator())
  var weights = Weights()
  for at, term in heard {
    invariant @feeds(weights, common.value(), heard[..at])

    scale = integers.rescaled(term.weight, @row_for(term.offset).denominator(), common)
    spec before = weights
    @add_output(term.offset, scale, edit weights)
    proof feeds_one_more(self, weights, before, common.value(), heard[..at + 1], scale.value())
  }

  row = Row(terms_of(weights), common.mul(next.row_for(n).denominator()))
  proof fed_row_goes_through(row, self, next, n, weights, common.value(), heard)
  row
}

// Returns the terms for output n of `next` that don't meet one of this table's silent phases. Their
// offsets are counted from this table's first output.
fn Polyphase.heard_terms(self, next: Polyphase, n: Size, silences: [Size]) -> List<Term>
    fails TooLarge {
  proved require @has_silences(silences)

  claim if @is_modest() and next.is_modest() and n < @rows.size * next.rows.size {
    succeeds and every term in result { -(1 << 24) <= term.offset <= @rows.size * (1 << 24) }
  }

  claim if succeeds {
    @hears(
      result,
      next.rows[n % next.rows.size].terms(),
      n / next.rows.size * next.inputs_per_cycle,
    )
  }

  (cycle, terms) = (n / next.rows.size, next.row_for(n).terms()[..])
  var heard = List<Term>(), at = 0
  while at < terms.size {
    // The terms that have been left out so far meet only silence.
    invariant 0 <= at <= terms.size and @hears(heard, terms[..at], cycle * next.inputs_per_cycle)
    decreases terms.size - at

    term = terms[at]
    output = position(cycle, next.inputs_per_cycle, term.offset)
    silence = silences[output.floor_mod(@rows.size)]
    if silence == 0 {
      heard.push(Term { offset: output, weight: term.weight })
      at += 1
    } else {
      // After zeros are inserted, nearly all of a long filter's terms meet one, so they're skipped
      // a whole run at a time.
      skipped = count_from(terms[at..].first_items(silence), term.offset - silence + 1)
      proof silence_is_not_heard(
        self,
        heard,
        terms,
        cycle * next.inputs_per_cycle,
        at,
        at + skipped,
        silence,
      )
      at += skipped
    }
  }

  heard
}

// Adds `scale` times the terms of output n to `weights`.
fn Polyphase.add_output(self, n: Int, scale: Integer, edit weights: Weights) fails TooLarge {
  claim if @is_modest() and -(1 << 24) <= n <= @rows.size * (1 << 24) { succeeds }
  claim if succeeds {
    every w: Window {
      weighed(weights, w.input, w.start)
        == weighed(old weights, w.input, w.start) + scale.value() * @total(w.input, w.start, n)
    }
  }

  add_terms(edit weights, @row_for(n).terms(), scale, n.floor_div(@rows.size), @inputs_per_cycle)
}

// Adds `scale` times the terms to `weights`, each moved along by so many cycles.
fn add_terms(edit weights: Weights, terms: [Term], scale: Integer, cycles: Int, cycle_length: Int)
    fails TooLarge {
  spec distance = cycles * cycle_length

  claim if terms.all(term => -(1 << 56) <= distance + term.offset <= 1 << 56) { succeeds }
  claim if succeeds {
    every w: Window {
      weighed(weights, w.input, w.start)
        == weighed(old weights, w.input, w.start)
          + scale.value() * dot(terms, w.input, w.start + distance)
    }
  }

  for term in terms {
    offset = position(cycles, cycle_length, term.offset)
    add_weight(edit weights, offset, term.weight.mul(scale))
  }
}

fn add_weight(edit weights: Weights, offset: Offset, amount: Integer) {
  claim every w: Window {
    weighed(weights, w.input, w.start)
      == weighed(old weights, w.input, w.start) + amount.value() * item(w.input, w.start + offset)
  }

  edit weight = weights.get_or_insert(offset, Integer.from_int(0))
  weight = weight.add(amount)
}

fn terms_of(weights: Weights) -> List<Term> {
  claim every w: Window {
    dot(result, w.input, w.start) == weighed(weights, w.input, w.start)
  }

  claim is_newest_first(result) and has_no_zeros(result)

  var terms = without_zeros(weights.map((offset, weight) => Term { offset, weight }))
  terms.sort_by_int(term => -term.offset)
  terms
}

// Returns how many cycles of each length it takes for the two to end together.
fn cycles_to_meet(first: Factor, second: Factor) -> (Factor, Factor) {
  claim result.0 * first == result.1 * second
  claim result.0 <= second and result.1 <= first

  common = first.gcd(second)
  (second / common, first / common)
}

fn row_count(cycles: Factor, table: Polyphase) -> Factor fails TooLarge {
  claim fails == (cycles * table.rows.size > 1 << 48)
  claim if succeeds { result == cycles * table.rows.size }

  count = position(cycles, table.rows.size, 0)
  if count > Size.max_items() { fail TooLarge {} }
  count
}
