// Why running a table computes the outputs that the table stands for.

part of polyphase

// Whether a sample is output n of the table, for this input.
spec fn Polyphase.is_output(self, sample: Fraction, input: [Fraction], n: Int) -> Bool {
  every x: Signal {
    if x.is_list(input) {
      sample.stands_for(@total(x.numerators, 0, n), @below(n) * x.denominator)
    }
  }
}

proof fn outputs_start(
  table: Polyphase,
  input: [Fraction],
  outputs: [Fraction],
  x: Signal,
  y: Signal,
) {
  require every n, sample in outputs { table.is_output(sample, input, n) }
  require x.is_list(input), table.turns(x, y)

  claim y.starts_with(outputs)

  prove every n, sample in outputs { sample.stands_for(y.at(n), y.denominator) } by {
    fraction.stands_for_equal(
      sample,
      table.total(x.numerators, 0, n),
      table.below(n) * x.denominator,
      y.at(n),
      y.denominator,
    )
  }
}

proof fn adds_product(
  sum: Fraction,
  total: Fraction,
  product: Fraction,
  sample: Fraction,
  weight: Int,
  so_far: Int,
  value: Int,
  denominator: Int,
) {
  require total.stands_for(so_far, denominator), sample.stands_for(value, denominator)
  require product.stands_for(sample.numerator.value() * weight, sample.denominator.value())
  require sum.stands_for(
    total.numerator.value() * product.denominator.value()
      + product.numerator.value() * total.denominator.value(),
    total.denominator.value() * product.denominator.value(),
  )

  claim sum.stands_for(so_far + weight * value, denominator)

  fraction.stands_for_equal(
    product,
    sample.numerator.value() * weight,
    sample.denominator.value(),
    weight * value,
    denominator,
  )
}

// Whether just the terms from `from` up to `to` read a sample of the input.
spec fn are_on_input(terms: [Term], from: Int, to: Int, start: Int, input_size: Int) -> Bool {
  0 <= from <= to <= terms.size
    and every at, term in terms { (from <= at < to) == (0 <= start + term.offset < input_size) }
}

proof fn dot_on_input(terms: [Term], from: Int, to: Int, input: [Int], start: Int) {
  require are_on_input(terms, from, to, start, input.size)

  claim dot(terms[from..to], input, start) == dot(terms, input, start)

  // The newest terms read past the input's end.
  dot_of_silence(terms[..from], input, start)

  // The oldest read before its start.
  dot_of_silence(terms[to..], input, start)
}

proof fn wide_output_holds(table: Polyphase, sample: Fraction, total: Fraction, x: Signal, n: Int) {
  require n >= 0,
    total.stands_for(
      dot(
        table.rows[n % table.rows.size].terms(),
        x.numerators,
        n / table.rows.size * table.inputs_per_cycle,
      ),
      x.denominator,
    )
  require sample.stands_for(total.numerator.value(), total.denominator.value() * table.below(n))

  claim sample.stands_for(table.total(x.numerators, 0, n), table.below(n) * x.denominator)
}

spec fn narrows(narrow: [NarrowTerm], terms: [Term]) -> Bool {
  narrow.size == terms.size and every at in 0..terms.size {
    narrow[at].offset == terms[at].offset and narrow[at].weight == terms[at].weight.value()
  }
}

// Whether these are the terms in machine integers, or else one of them doesn't fit.
spec fn is_narrow_form(narrow: List<NarrowTerm>?, terms: [Term]) -> Bool {
  if narrow is some(fitted) {
    narrows(fitted, terms)
  } else {
    not terms.all(term => fits(term.weight.value()))
  }
}

spec fn narrow_dot(terms: [NarrowTerm], input: [Int], start: Int) -> Int {
  terms.sum(term => term.weight * item(input, start + term.offset))
}

spec fn NarrowInput.holds(self, input: [Fraction]) -> Bool {
  @numerators.size == input.size
    and every n, sample in input { sample.stands_for(@numerators[n], @denominator) }
}

proof fn narrow_dot_is_dot(
  narrow_terms: [NarrowTerm],
  terms: [Term],
  narrow: NarrowInput,
  input: [Fraction],
  x: Signal,
  start: Int,
) {
  require narrows(narrow_terms, terms), narrow.holds(input), x.is_list(input)

  claim narrow_dot(narrow_terms, narrow.numerators, start) * x.denominator
    == dot(terms, x.numerators, start) * narrow.denominator

  if terms.last() is some(term) {
    narrow_dot_is_dot(
      narrow_terms[..terms.size - 1],
      terms[..terms.size - 1],
      narrow,
      input,
      x,
      start,
    )
    n = start + term.offset
    if 0 <= n < input.size {
      cancels(
        narrow.numerators[n] * x.denominator,
        x.at(n) * narrow.denominator,
        input[n].denominator.value(),
      )
    }
  }
}

proof fn narrow_output_holds(
  table: Polyphase,
  sample: Fraction,
  narrow_terms: [NarrowTerm],
  from: Int,
  to: Int,
  narrow: NarrowInput,
  input: [Fraction],
  n: Int,
) {
  spec terms = table.rows[n % table.rows.size].terms()
  spec start = n / table.rows.size * table.inputs_per_cycle

  require n >= 0, narrows(narrow_terms, terms), narrow.holds(input)
  require are_on_input(terms, from, to, start, input.size)
  require sample.stands_for(
    narrow_dot(narrow_terms[from..to], narrow.numerators, start),
    table.below(n) * narrow.denominator,
  )

  claim table.is_output(sample, input, n)

  prove every x: Signal {
    if x.is_list(input) {
      sample.stands_for(table.total(x.numerators, 0, n), table.below(n) * x.denominator)
    }
  } by {
    dot_on_input(terms, from, to, x.numerators, start)
    narrow_dot_is_dot(narrow_terms[from..to], terms[from..to], narrow, input, x, start)
    fraction.stands_for_equal(
      sample,
      narrow_dot(narrow_terms[from..to], narrow.numerators, start),
      table.below(n) * narrow.denominator,
      table.total(x.numerators, 0, n),
      table.below(n) * x.denominator,
    )
  }
}

// A table gives just one stream for each input.
pub proof fn has_one_output(table: Polyphase, x: Signal, y: Signal, z: Signal) {
  require table.turns(x, y), table.turns(x, z)

  claim same_samples(y, z)

  prove every at: Position { y.at(at.n) * z.denominator == z.at(at.n) * y.denominator } by {
    cancels(
      y.at(at.n) * z.denominator,
      z.at(at.n) * y.denominator,
      table.below(at.n) * x.denominator,
    )
  }
}
