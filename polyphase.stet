// The reduced form: a table with one filter for each phase of a repeating cycle.

part polyphase/algebra, polyphase/filtering, polyphase/meaning, polyphase/narrow, polyphase/peak
part polyphase/reading, polyphase/report, polyphase/round_trip, polyphase/rows, polyphase/running
part polyphase/shortening, polyphase/simplest, polyphase/split, polyphase/tail, polyphase/wide
part polyphase/work
part proofs/algebra, proofs/aliasing, proofs/cycles, proofs/damage, proofs/invariance, proofs/peaks
part proofs/reports, proofs/responses, proofs/running, proofs/shortening, proofs/splits
part proofs/stages, proofs/shortest, proofs/tails, proofs/terms, proofs/unique, proofs/weights
part proofs/work

import big { Integer }
import ./divisors { Whole, divides, gcd_of, quotient }
import ./fraction { Fraction }
import ./integers { is_big_gcd_right }
import ./proofs/arithmetic {
  cancels, magnitudes_scale, product_is_bounded, ratios_rise, scaled_alike_compare_alike,
}
import ./signal {
  Position, Signal, added, delayed, downsampled, filtered, impulse_at, item, magnitude, negated,
  same_samples, scaled, upsampled,
}

// How many times faster or slower a stage makes a stream.
pub type Factor = Size where it >= 1

// A sample's position, counted from the start of a cycle.
pub type Offset = Int where -(1 << 56) <= it <= 1 << 56

// Each cycle reads `inputs_per_cycle` samples and writes one for each row. In cycle k, a row's
// output is the sum of `weight * x[k * inputs_per_cycle + offset]` over its terms, divided by its
// denominator.
pub type Polyphase {
  pub readonly inputs_per_cycle: Factor,
  rows: List<Row>,

  // This follows from the rows, and saves a run from reading them all. It's boxed because each
  // level of nested branches keeps several tables on the stack.
  last_outputs: Box<LastOutputs>,
} where rows.size >= 1
  claim are_last_outputs(@last_outputs, @inputs_per_cycle, @rows)

// Two tables are `==` exactly when they give the same output for every input.
pub Polyphase is Equal {
  fn equals(self, other: Self) -> Bool {
    @inputs_per_cycle == other.inputs_per_cycle and @rows == other.rows
  }
}

// A table would reach across more than 2^56 samples, or a list would need more than 2^48 items.
pub data TooLarge {}

pub TooLarge is Shown {
  fn text(self) -> Text { "a cycle or a delay would span too many samples to count" }
}

// Two branches can't be added if one makes samples faster than the other.
pub data RateMismatch { left: Fraction, right: Fraction }

pub RateMismatch is Shown {
  fn text(self) -> Text {
    "can't add a branch of rate {@left} to a branch of rate {@right}"
  }
}

fn of_rows(inputs_per_cycle: Factor, take rows: List<Row>) -> Polyphase {
  proved require rows.size >= 1

  claim result.inputs_per_cycle == inputs_per_cycle and result.rows == old rows

  last_outputs = Box.of(last_outputs_of(inputs_per_cycle, rows))
  Polyphase { inputs_per_cycle, rows, last_outputs }
}

pub fn of_delay(count: Size) -> Polyphase {
  claim result.has_rate(1, 1)
  claim every x: Signal { result.turns(x, delayed(x, count)) }
  claim result.is_simplest()

  // Claims compare tables with this one, and it's only known to return if it's built without a
  // loop.
  rows: List<Row> = [copy_of(-count)]
  var last_outputs = LastOutputs()
  last_outputs[0] = count
  proof term_is_read(1, rows, 0, 0, count)
  Polyphase { inputs_per_cycle: 1, rows, last_outputs: Box.of(last_outputs) }
}

pub fn of_downsample(factor: Factor) -> Polyphase {
  claim result.has_rate(1, factor)
  claim every x: Signal { result.turns(x, downsampled(x, factor)) } by {
    downsample_turns(result, x)
  }

  of_rows(factor, [copy_of(0)])
}

pub fn of_upsample(factor: Factor) -> Polyphase fails TooLarge {
  claim fails == (factor > 1 << 48)
  claim if succeeds { result.has_rate(factor, 1) }
  claim every x: Signal {
    if succeeds { result.turns(x, upsampled(x, factor)) }
  } by {
    upsample_turns(result, x)
  }

  if factor > Size.max_items() { fail TooLarge {} }
  of_rows(1, List.filled_by(factor, phase => if phase == 0 { copy_of(0) } else { silent_row() }))
}

// Returns the row that makes output n.
fn Polyphase.row_for(self, n: Int) -> read Row { @rows[n.floor_mod(@rows.size)] }

pub fn Polyphase.outputs_per_cycle(self) -> Factor { @rows.size }

// Returns the outputs per input.
pub fn Polyphase.rate(self) -> Fraction {
  claim @has_rate(result.numerator.value(), result.denominator.value())

  Fraction(@rows.size, @inputs_per_cycle)
}

// Returns the position that's `offset` samples after the start of a cycle.
fn position(cycle: Int, cycle_length: Int, offset: Int) -> Offset fails TooLarge {
  claim succeeds == (-(1 << 56) <= cycle * cycle_length + offset <= 1 << 56)
  claim if succeeds { result == cycle * cycle_length + offset }

  exact = i128(cycle) * i128(cycle_length) + i128(offset)
  Offset.of(exact) else fail TooLarge {}
}
