// The work that running a table does, for claims.

part of polyphase

// Returns how many outputs have been computed, in either kind of integer.
spec fn outputs_computed() -> Int { narrow_sum.calls.size + weighted_sum.calls.size }

// Returns how many times a weight has been multiplied by a sample.
spec fn products_computed() -> Int { narrow_product.calls.size + Fraction.times.calls.size }

// Returns the number of weights in the phases that make the first `count` outputs.
spec fn Polyphase.weights_for(self, count: Int) -> Int {
  if count <= 0 { return 0 }
  @weights_for(count - 1) + @rows[(count - 1) % @rows.size].terms().size
}

// Whether just `count` outputs have been computed, with at most one product for each weight.
spec fn Polyphase.has_worked_for(self, count: Int) -> Bool {
  outputs_computed() == count and products_computed() <= @weights_for(count)
}

// Whether the weights fit in 64 bits, and so do the samples over some common denominator.
spec fn Polyphase.is_narrow_for(self, input: [Fraction]) -> Bool {
  @has_narrow_weights() and any denominator: Int { fit_over(input, denominator) }
}

spec fn Polyphase.has_narrow_weights(self) -> Bool {
  every row in @rows {
    every term in row.terms() { fits(term.weight.value()) }
  }
}

spec fn fit_over(input: [Fraction], denominator: Int) -> Bool {
  denominator >= 1 and every sample in input {
    divides(sample.denominator.value(), denominator)
      and fits(sample.numerator.value() * quotient(denominator, sample.denominator.value()))
  }
}

spec fn fits(number: Int) -> Bool { Int.min_value() <= number <= Int.max_value() }
