// The slow way to compute an output, in numbers of any size. It's for whatever doesn't fit the
// machine integers of narrow.stet.

part of polyphase

// Returns output n, given its row.
fn Polyphase.wide_output(self, row: Row, input: [Fraction], n: Size) -> Fraction {
  proved require row == @rows[n % @rows.size]

  claim @is_output(result, input, n)

  start = n / @rows.size * @inputs_per_cycle
  (from, to) = terms_on_input(row.terms(), start, input.size)
  total = weighted_sum(row.terms()[from..to], input, start)
  sample = total.over(row.denominator())
  prove every x: Signal {
    if x.is_list(input) {
      sample.stands_for(@total(x.numerators, 0, n), @below(n) * x.denominator)
    }
  } by {
    dot_on_input(row.terms(), from, to, x.numerators, start)
    wide_output_holds(self, sample, total, x, n)
  }

  sample
}

fn weighted_sum(terms: [Term], input: [Fraction], start: Int) -> Fraction {
  claim every x: Signal {
    if x.is_list(input) {
      result.stands_for(dot(terms, x.numerators, start), x.denominator)
    }
  }

  claim products_computed() <= terms.size

  var total = Fraction(0)
  for at, term in terms {
    invariant every x: Signal {
      if x.is_list(input) {
        total.stands_for(dot(terms[..at], x.numerators, start), x.denominator)
      }
    }

    sample = input[start + term.offset]
    product = sample.times(term.weight)
    spec before = total
    total = total.add(product)
    prove every x: Signal {
      if x.is_list(input) {
        total.stands_for(dot(terms[..at + 1], x.numerators, start), x.denominator)
      }
    } by {
      adds_product(
        total,
        before,
        product,
        sample,
        term.weight.value(),
        dot(terms[..at], x.numerators, start),
        x.at(start + term.offset),
        x.denominator,
      )
    }
  }

  total
}
