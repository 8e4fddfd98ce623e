// The reduced form: a table with one filter for each phase of a repeating cycle.

part polyphase/algebra, polyphase/meaning, polyphase/narrow, polyphase/peak, polyphase/reading
part polyphase/report, polyphase/round_trip, polyphase/running, polyphase/shortening
part polyphase/simplest, polyphase/split, polyphase/work
part proofs/algebra, proofs/aliasing, proofs/cycles, proofs/damage, proofs/invariance, proofs/peaks
part proofs/reports, proofs/responses, proofs/running, proofs/shortening, proofs/splits
part proofs/stages, proofs/shortest, proofs/tails, proofs/unique, proofs/weights, proofs/work

import big { Integer }
import ./divisors { Whole, divides, gcd_of, quotient }
import ./fraction { Fraction, is_big_gcd_right }
import ./signal {
  Position, Signal, added, delayed, downsampled, filtered, impulse_at, item, magnitude, negated,
  same_samples, scaled, upsampled,
}

// How many times faster or slower a stage makes a stream.
pub type Factor = Size where it >= 1

// A sample's position, counted from the start of a cycle.
pub type Offset = Int where -(1 << 56) <= it <= 1 << 56

// Each cycle reads `inputs_per_cycle` samples and writes one for each row. In cycle k, a row's
// output is the sum of `weight * x[k * inputs_per_cycle + offset]` over its terms, divided by the
// denominator. A row lists its terms newest first, with no offset twice and no weight of 0.
pub type Polyphase {
  pub readonly inputs_per_cycle: Factor,
  rows: List<List<Term>>,
  denominator: Integer,

  // These follow from the rows. They're kept so that a run needn't look at the whole table.
  narrow_rows: List<List<NarrowTerm>?>,
  last_outputs: LastOutputs,
} where rows.size >= 1
  claim @denominator.value() > 0
  claim every row in @rows { is_newest_first(row) and has_no_zeros(row) }
  claim are_narrow_rows(@narrow_rows, @rows)
  claim are_last_outputs(@last_outputs, @inputs_per_cycle, @rows)

// Two tables are `==` exactly when they give the same output for every input.
pub Polyphase is Equal {
  fn equals(self, other: Self) -> Bool {
    @inputs_per_cycle == other.inputs_per_cycle
      and @rows == other.rows
      and @denominator == other.denominator
  }
}

data Term { offset: Offset, weight: Integer }

// For each input of cycle 0 that's ever read, the position of the last output that reads it.
type LastOutputs = Map<Int, i128>

// A table would reach across more than 2^56 samples, or a list would need more than 2^48 items.
pub data TooLarge {}

pub TooLarge is Shown {
  fn text(self) -> Text { "a cycle or a delay would span too many samples to count" }
}

// Two branches can't be added if one makes samples faster than the other.
pub data RateMismatch { left: Fraction, right: Fraction }

pub RateMismatch is Shown {
  fn text(self) -> Text {
    "can't add a branch of rate {@left} to a branch of rate {@right}"
  }
}

fn of_rows(
  inputs_per_cycle: Factor,
  take rows: List<List<Term>>,
  take denominator: Integer,
) -> Polyphase {
  proved require rows.size >= 1, denominator.value() > 0
  proved require every row in rows { is_newest_first(row) and has_no_zeros(row) }

  claim result.inputs_per_cycle == inputs_per_cycle and result.rows == old rows
  claim result.denominator == old denominator

  narrow_rows = rows.map(row => narrow_row(row))
  last_outputs = last_outputs_of(inputs_per_cycle, rows)
  Polyphase { inputs_per_cycle, rows, denominator, narrow_rows, last_outputs }
}

pub fn of_filter(weights: [Fraction]) -> Polyphase {
  claim result.has_rate(1, 1)
  claim every x: Signal { result.turns(x, filtered(x, weights)) }

  denominator = fraction.common_denominator(weights)
  terms = List.filled_by(weights.size, lag => {
    Term { offset: -lag, weight: weights[lag].numerator_over(denominator) }
  })

  spec all_terms = terms
  table = of_rows(1, [without_zeros(terms)], denominator)
  prove every x: Signal { table.turns(x, filtered(x, weights)) } by {
    filter_turns(table, all_terms, weights, x)
  }

  table
}

pub fn of_delay(count: Size) -> Polyphase {
  claim result.has_rate(1, 1)
  claim every x: Signal { result.turns(x, delayed(x, count)) }
  claim result.is_simplest()

  of_rows(1, [copy_of(-count)], Integer.from_int(1))
}

pub fn of_downsample(factor: Factor) -> Polyphase {
  claim result.has_rate(1, factor)
  claim every x: Signal { result.turns(x, downsampled(x, factor)) } by {
    downsample_turns(result, x)
  }

  of_rows(factor, [copy_of(0)], Integer.from_int(1))
}

pub fn of_upsample(factor: Factor) -> Polyphase fails TooLarge {
  claim fails == (factor > 1 << 48)
  claim if succeeds { result.has_rate(factor, 1) }
  claim every x: Signal {
    if succeeds { result.turns(x, upsampled(x, factor)) }
  } by {
    upsample_turns(result, x)
  }

  if factor > Size.max_items() { fail TooLarge {} }
  rows = List.filled_by(factor, phase => if phase == 0 { copy_of(0) } else { [] })
  of_rows(1, rows, Integer.from_int(1))
}

// Returns the row that passes one input sample on unchanged.
fn copy_of(offset: Offset) -> List<Term> { [Term { offset, weight: Integer.from_int(1) }] }

fn without_zeros(take terms: List<Term>) -> List<Term> {
  claim every w: Window {
    dot(result, w.input, w.start) == dot(old terms, w.input, w.start)
  }

  claim has_no_zeros(result)
  claim if is_newest_first(old terms) { is_newest_first(result) }
  claim if has_no_repeats(old terms) { has_no_repeats(result) }

  terms.retain(term => not term.weight.is_zero())
  terms
}

// Returns how many terms are at `offset` or newer. They're the first ones in the row.
fn count_from(row: [Term], offset: Int) -> Size {
  proved require is_newest_first(row)

  claim result <= row.size and every at, term in row { (at < result) == (term.offset >= offset) }

  row.partition_point(term => term.offset >= offset)
}

pub fn Polyphase.outputs_per_cycle(self) -> Factor { @rows.size }

// Returns the outputs per input.
pub fn Polyphase.rate(self) -> Fraction {
  claim @has_rate(result.numerator.value(), result.denominator.value())

  Fraction(@rows.size, @inputs_per_cycle)
}

// Returns the position that's `offset` samples after the start of a cycle.
fn position(cycle: Int, cycle_length: Int, offset: Int) -> Offset fails TooLarge {
  claim succeeds == (-(1 << 56) <= cycle * cycle_length + offset <= 1 << 56)
  claim if succeeds { result == cycle * cycle_length + offset }

  exact = i128(cycle) * i128(cycle_length) + i128(offset)
  Offset.of(exact) else fail TooLarge {}
}
