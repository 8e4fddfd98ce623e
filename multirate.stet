// Chains of finite filters, delays and rate changes, with exact weights.

pub module

part meaning, proofs/chains, series, stage_by_stage

import ./fraction
import ./integers { is_big_gcd_right }
import ./polyphase
import ./proofs/arithmetic { ratios_chain }
import ./signal

pub type Fraction = fraction.Fraction
pub type Factor = polyphase.Factor
pub type Places = polyphase.Places
pub type Polyphase = polyphase.Polyphase
pub type RoundTrip = polyphase.RoundTrip
pub type Damage = polyphase.Damage
pub type DamageReport = polyphase.DamageReport
pub type Peak = polyphase.Peak
pub type Split = polyphase.Split
pub type Sample = polyphase.Sample
pub type Tap = polyphase.Tap
pub type RateMismatch = polyphase.RateMismatch
pub type NotRateOne = polyphase.NotRateOne
pub type TooLarge = polyphase.TooLarge

// A stream as claims see it. Code uses lists of fractions.
pub type Signal = signal.Signal

// An arrangement of stages, as it was written. Its rate is its outputs per input.
pub type Chain { stages: List<Stage>, pub readonly rate: Fraction }
  claim @rate.numerator.value() > 0
  claim @rate.stands_for(rate_of(@stages).outputs, rate_of(@stages).inputs)
  claim every stage in @stages { stage.has_one_rate() }

type Stage =
  | filter(List<Fraction>)
  | delay(Size)
  | downsample(Factor)
  | upsample(Factor)
  | negation  // Flips the sign of a branch that's subtracted, which takes no multiplication.
  | branches(List<Chain>)

// Returns whole numbers as samples, or as weights.
pub fn samples(numbers: [Int]) -> List<Fraction> {
  claim result.size == numbers.size
    and every n, number in numbers { result[n].stands_for(number, 1) }

  List.filled_by(numbers.size, n => Fraction(numbers[n]))
}

// Passes its input through unchanged.
pub fn identity() -> Chain {
  claim every x: Signal { result.output(x) == x }

  Chain { stages: [], rate: Fraction(1) }
}

// y[n] = (weights[0] x[n] + weights[1] x[n-1] + …) / over
pub fn filter(weights: [Int], over: Int = 1) -> Chain {
  require over != 0

  claim result.stages is [:filter(exact)]
    and exact.size == weights.size
    and every lag, weight in weights { exact[lag].stands_for(weight, over) }

  fraction_filter(weights.map(weight => Fraction(weight, over)))
}

// y[n] = weights[0] x[n] + weights[1] x[n-1] + …
pub fn fraction_filter(take weights: List<Fraction>) -> Chain {
  claim every x: Signal { result.output(x) == signal.filtered(x, old weights) }

  Chain { stages: [:filter(weights)], rate: Fraction(1) }
}

// y[n] = x[n - count]
pub fn delay(count: Size) -> Chain {
  claim every x: Signal { result.output(x) == signal.delayed(x, count) }

  Chain { stages: [:delay(count)], rate: Fraction(1) }
}

// Keeps the first of every `factor` samples.
pub fn downsample(factor: Factor) -> Chain {
  claim every x: Signal { result.output(x) == signal.downsampled(x, factor) }

  Chain { stages: [:downsample(factor)], rate: Fraction(1, factor) }
}

// Puts `factor - 1` zeros after every sample.
pub fn upsample(factor: Factor) -> Chain {
  claim every x: Signal { result.output(x) == signal.upsampled(x, factor) }

  Chain { stages: [:upsample(factor)], rate: Fraction(factor) }
}

// Feeds this chain's output to `next`.
pub fn Chain.then(take self, take next: Chain) -> Chain {
  claim every x: Signal { result.output(x) == (old next).output((old self).output(x)) } by {
    stages_join(old @stages, old next.stages, x)
  }

  rate = @rate.mul(next.rate)
  proof product_of_rates(rate, self, next)
  Chain { stages: take @stages + take next.stages, rate }
}

// Feeds each chain's output to the one after it.
pub fn in_series(take chains: List<Chain>) -> Chain {
  claim every x: Signal { result.output(x) == series_of(old chains, x) }

  var whole = identity()
  for chain in take chains { whole = whole.then(chain) }

  whole
}

// Feeds the same input to both chains, and adds their outputs.
pub fn Chain.plus(take self, take other: Chain) -> Chain fails RateMismatch {
  claim if succeeds { (old self).has_rate_of(old other) }
  claim fails == (old @rate != old other.rate)
  claim if is_big_gcd_right() and (old self).has_rate_of(old other) { succeeds } by {
    fraction.equals_by_value(old @rate, old other.rate)
  }

  claim if succeeds { result.rate == old @rate }
  claim if succeeds {
    every x: Signal {
      result.output(x) == signal.added((old self).output(x), (old other).output(x))
    }
  }

  if @rate != other.rate { fail RateMismatch { left: @rate, right: other.rate } }
  rate = @rate
  (left, right) = (@into_branches(), other.into_branches())
  prove every x: Signal {
    sum_of(left + right, x) == signal.added(sum_of(left, x), sum_of(right, x))
  } by {
    branches_join(left, right, x)
  }

  branches = left + right
  proof sum_has_one_rate(branches, old self)
  Chain { stages: [:branches(branches)], rate }
}

// Feeds the same input to both chains, and subtracts the other's output from this one's.
pub fn Chain.minus(take self, take other: Chain) -> Chain fails RateMismatch {
  claim if succeeds { (old self).has_rate_of(old other) }
  claim if is_big_gcd_right() and (old self).has_rate_of(old other) { succeeds }
  claim if succeeds { result.rate == old @rate }
  claim if succeeds {
    every x: Signal {
      result.output(x) == signal.added((old self).output(x), signal.negated((old other).output(x)))
    }
  }

  @plus(other.negated())
}

fn Chain.negated(take self) -> Chain {
  claim result.has_rate_of(old self)
  claim every x: Signal { result.output(x) == signal.negated((old self).output(x)) }

  @then(Chain { stages: [:negation], rate: Fraction(1) })
}

// Feeds the same input to all the chains, and adds their outputs. With no chains there'd be no
// rate.
pub fn in_parallel(take chains: List<Chain>) -> Chain fails RateMismatch {
  require not chains.is_empty()

  claim fails == (old chains).any(chain => chain.rate != (old chains)[0].rate)
  claim if is_big_gcd_right() and share_rate(old chains, (old chains)[0]) { succeeds }

  claim if succeeds {
    every x: Signal { result.output(x) == sum_of(old chains, x) }
  }

  var whole = chains.remove(0)
  for chain in take chains { whole = whole.plus(chain) }

  whole
}

// A sum of sums is kept as one list, so that adding many branches doesn't nest them.
fn Chain.into_branches(take self) -> List<Chain> {
  claim share_rate(result, old self)
  claim every x: Signal { sum_of(result, x) == (old self).output(x) }

  proof branches_share_rate(self)
  if @stages is not [:branches(_)] { return [self] }
  :branches(branches) = @stages.remove(0) else panic("the stage was just matched")
  branches
}

// Returns the table of filters that gives the same samples as this chain.
pub fn Chain.reduce(self) -> Polyphase fails TooLarge {
  claim if succeeds {
    every x: Signal { result.turns(x, @output(x)) }
  }

  claim if succeeds {
    result.has_rate(@rate.numerator.value(), @rate.denominator.value())
  }

  claim if succeeds and is_big_gcd_right() { result.is_simplest() }

  reduce_stages(@stages)
}

// Whether the two chains have the same rate, and give the same output for every input.
pub fn Chain.equals(self, other: Chain) -> Bool fails TooLarge {
  claim if succeeds and result { @behaves_like(other) }
  claim if succeeds and is_big_gcd_right() and @behaves_like(other) { result }

  (table, other_table) = (@reduce(), other.reduce())
  prove every x: Signal {
    if table == other_table { signal.same_samples(@output(x), other.output(x)) }
  } by {
    polyphase.has_one_output(table, x, @output(x), other.output(x))
  }

  prove if is_big_gcd_right() and @behaves_like(other) { table == other_table } by {
    alike_chains_reduce_alike(self, other, table, other_table)
  }

  table == other_table
}

// Says whether the chain gives back every input after some delay, or else shows one that it
// damages.
pub fn Chain.round_trip(self) -> RoundTrip fails TooLarge {
  claim if succeeds and result is :lossless(late) { @only_delays(late) }
  claim every late: Size {
    if succeeds and is_big_gcd_right() and @only_delays(late) { result == :lossless(late) }
  }

  claim if succeeds and is_big_gcd_right() and result is :damaged(damage) {
    every x: Signal {
      if x.is_list(damage.input) { damage.shows(x, @output(x)) }
    }
  }

  table = @reduce()
  prove every late: Size {
    if is_big_gcd_right() and @only_delays(late) { table == polyphase.of_delay(late) }
  } by {
    lossless_chain_reduces_to_delay(self, table, late, polyphase.of_delay(late))
  }

  verdict = table.round_trip()
  if verdict is :lossless(late) {
    prove every x: Signal { signal.same_samples(@output(x), signal.delayed(x, late)) } by {
      polyphase.has_one_output(table, x, @output(x), signal.delayed(x, late))
    }
  }

  verdict
}

// Returns the largest output for inputs between -1 and 1, and an input that reaches it.
pub fn Chain.peak(self) -> Peak fails TooLarge {
  claim if succeeds {
    result.has_test_input() and every x: Signal { result.holds_for(x, @output(x)) }
  }

  @reduce().peak()
}

// Returns the filter that a chain of rate 1 applies on average, and the rest of what it does.
pub fn Chain.split(self) -> Split fails NotRateOne | TooLarge {
  claim (fails NotRateOne(_)) == not @rate.stands_for(1, 1)
  claim if fails NotRateOne(refusal) { refusal.rate == @rate }
  claim if succeeds { @reduce().splits_into(result) }

  @reduce_round_trip().split()
}

// Measures how far a chain of rate 1 is from lossless.
pub fn Chain.damage_report(self) -> DamageReport fails NotRateOne | TooLarge {
  claim (fails NotRateOne(_)) == not @rate.stands_for(1, 1)
  claim if fails NotRateOne(refusal) { refusal.rate == @rate }
  claim if succeeds {
    every x: Signal { result.holds_for(x, @output(x)) }
  }

  claim every split: Split {
    if succeeds and @reduce().splits_into(split) { split.aliasing.has_largest_row(result.aliasing) }
  }

  claim if succeeds and result.worst_error.size.is_zero() { @only_delays(result.delay) }
  claim every late: Size {
    if succeeds and is_big_gcd_right() and @only_delays(late) {
      result.worst_error.size.is_zero() and result.delay == late
    }
  }

  table = @reduce_round_trip()
  prove every late: Size {
    if is_big_gcd_right() and @only_delays(late) { table == polyphase.of_delay(late) }
  } by {
    lossless_chain_reduces_to_delay(self, table, late, polyphase.of_delay(late))
  }

  table.damage_report()
}

// The rate is checked first, since a chain with the wrong one may be too large to reduce.
fn Chain.reduce_round_trip(self) -> Polyphase fails NotRateOne | TooLarge {
  claim (fails NotRateOne(_)) == not @rate.stands_for(1, 1)
  claim if fails NotRateOne(refusal) { refusal.rate == @rate }
  claim if succeeds {
    result.has_rate(1, 1) and every x: Signal { result.turns(x, @output(x)) }
  }

  claim if succeeds and is_big_gcd_right() { @reduces_to(result) }

  proof @rate.numerator.equals_by_value(@rate.denominator)
  if @rate.numerator != @rate.denominator { fail NotRateOne { rate: @rate } }
  @reduce()
}
