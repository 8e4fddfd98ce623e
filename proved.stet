// The package's main promises, from the list that a user passes in to the list that they get back.

import ./integers { is_big_gcd_right }
import ./multirate {
  Chain, Fraction, RateMismatch, alike_chains_reduce_alike, time_invariant_has_one_phase,
}
import ./polyphase
import ./signal { Signal, added, impulse_at, negated }

// The reduced form gives exactly the chain's samples, and as many as the chain's rate calls for.
pub fn reduce_and_run(chain: Chain, input: [Fraction]) -> List<Fraction> {
  spec outputs = chain.rate.numerator.value()
  spec inputs = chain.rate.denominator.value()

  claim if succeeds {
    every x: Signal {
      if x.is_list(input) { chain.output(x).starts_with(result) }
    }
  }

  claim if succeeds {
    (result.size - 1) * inputs < input.size * outputs <= result.size * inputs
  }

  chain.reduce().run(input)
}

// The reduced form reports the chain's rate.
pub fn reduced_rate(chain: Chain) -> Fraction {
  claim if succeeds {
    result.stands_for(chain.rate.numerator.value(), chain.rate.denominator.value())
  }

  chain.reduce().rate()
}

// With its tail, the output is all that the chain gives. It's no shorter than the rate calls for,
// and it's only longer if an input of this size could make its last sample other than 0.
pub fn reduce_and_run_with_tail(chain: Chain, input: [Fraction]) -> List<Fraction> {
  spec outputs = chain.rate.numerator.value()
  spec inputs = chain.rate.denominator.value()

  claim if succeeds {
    every x: Signal {
      if x.is_list(input) {
        chain.output(x).starts_with(result) and chain.output(x).is_silent_from(result.size)
      }
    }
  }

  claim if succeeds { input.size * outputs <= result.size * inputs }
  claim if succeeds and (result.size - 1) * inputs >= input.size * outputs {
    any m in 0..input.size { chain.output(impulse_at(m)).at(result.size - 1) != 0 }
  }

  chain.reduce().run_with_tail(input)
}

// The sum of two tables gives exactly the sum of their chains' samples, if they have the same rate.
pub fn add_tables_and_run(a: Chain, b: Chain, input: [Fraction]) -> List<Fraction> {
  claim if succeeds { a.has_rate_of(b) }
  claim if fails RateMismatch(_) { not a.has_rate_of(b) }
  claim if succeeds {
    every x: Signal {
      if x.is_list(input) { added(a.output(x), b.output(x)).starts_with(result) }
    }
  }

  a.reduce().plus(b.reduce()).run(input)
}

// Their difference gives exactly the difference.
pub fn subtract_tables_and_run(a: Chain, b: Chain, input: [Fraction]) -> List<Fraction> {
  claim if succeeds { a.has_rate_of(b) }
  claim if fails RateMismatch(_) { not a.has_rate_of(b) }
  claim if succeeds {
    every x: Signal {
      if x.is_list(input) { added(a.output(x), negated(b.output(x))).starts_with(result) }
    }
  }

  a.reduce().minus(b.reduce()).run(input)
}

// Adding two chains' tables gives the table of their sum.
pub fn sums_agree(a: Chain, b: Chain) -> Bool {
  claim if succeeds and is_big_gcd_right() { result }

  chain = a.plus(b)
  (of_chains, of_tables) = (chain.reduce(), a.reduce().plus(b.reduce()))
  prove if is_big_gcd_right() { of_chains == of_tables } by {
    alike_chains_reduce_alike(chain, chain, of_chains, of_tables)
  }

  of_chains == of_tables
}

// Subtracting them gives the table of their difference.
pub fn differences_agree(a: Chain, b: Chain) -> Bool {
  claim if succeeds and is_big_gcd_right() { result }

  chain = a.minus(b)
  (of_chains, of_tables) = (chain.reduce(), a.reduce().minus(b.reduce()))
  prove if is_big_gcd_right() { of_chains == of_tables } by {
    alike_chains_reduce_alike(chain, chain, of_chains, of_tables)
  }

  of_chains == of_tables
}

// The steady part plus the aliasing part is the system.
pub fn parts_add_up(chain: Chain) -> Bool {
  claim never (fails RateMismatch(_))
  claim if succeeds and is_big_gcd_right() { result }

  table = chain.reduce()
  split = chain.split()
  whole = split.steady.plus(split.aliasing)
  prove if is_big_gcd_right() { whole == table } by {
    polyphase.parts_make_whole(table, split, whole)
  }

  whole == table
}

// A report's aliasing is the peak of the aliasing part, though it's found without that table.
pub fn aliasing_agrees(chain: Chain) -> Bool {
  claim if succeeds and is_big_gcd_right() { result }

  aliasing = chain.split().aliasing
  (reported, peak) = (chain.damage_report().aliasing, aliasing.peak().size)
  prove if is_big_gcd_right() { reported == peak } by {
    polyphase.has_one_peak(aliasing, reported, peak)
  }

  reported == peak
}

// That peak is 0 exactly when delaying any input by one sample only delays its output by one.
pub fn has_no_aliasing(chain: Chain) -> Bool {
  claim if succeeds and is_big_gcd_right() { result == chain.is_time_invariant() }

  table = chain.reduce()
  split = chain.split()
  size = split.aliasing.peak().size
  prove if is_big_gcd_right() { size.is_zero() == chain.is_time_invariant() } by {
    polyphase.only_one_phase_has_no_aliasing(table, split, size)
    time_invariant_has_one_phase(chain, table)
  }

  size.is_zero()
}
