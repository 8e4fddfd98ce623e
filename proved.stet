// The package's main promise, from the list that a user passes in to the list that they get back.

import ./multirate { Chain, Fraction }
import ./signal { Signal }

// The reduced form gives exactly the chain's samples, and as many as the chain's rate calls for.
pub fn reduce_and_run(chain: Chain, input: [Fraction]) -> List<Fraction> {
  spec outputs = chain.rate.numerator.value()
  spec inputs = chain.rate.denominator.value()

  claim if succeeds {
    every x: Signal {
      if x.is_list(input) { chain.output(x).starts_with(result) }
    }
  }

  claim if succeeds {
    (result.size - 1) * inputs < input.size * outputs <= result.size * inputs
  }

  chain.reduce().run(input)
}
