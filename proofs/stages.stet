// Why the table for a single stage gives the right outputs.

part of polyphase

spec fn are_weights(terms: [Term], weights: [Fraction], denominator: Int) -> Bool {
  terms.size == weights.size and every lag in 0..terms.size {
    terms[lag].offset == -lag and weights[lag].stands_for(terms[lag].weight.value(), denominator)
  }
}

proof fn dot_filters(
  terms: [Term],
  weights: [Fraction],
  denominator: Int,
  x: Signal,
  at: Position,
) {
  require are_weights(terms, weights, denominator)

  claim dot(terms, x.numerators, at.n) * filtered(x, weights).denominator
    == filtered(x, weights).at(at.n) * denominator * x.denominator

  if weights.last() is some(last) {
    lag = weights.size - 1
    dot_filters(terms[..lag], weights[..lag], denominator, x, at)
    earlier = filtered(x, weights[..lag])
    newest = scaled(delayed(x, lag), last)
    prove newest.at(at.n) == last.numerator.value() * x.at(at.n - lag)
    prove filtered(x, weights).at(at.n)
      == earlier.at(at.n) * newest.denominator + newest.at(at.n) * earlier.denominator
    prove dot(terms, x.numerators, at.n)
      == dot(terms[..lag], x.numerators, at.n) + terms[lag].weight.value() * x.at(at.n - lag)
  }
}

proof fn filter_turns(table: Polyphase, terms: [Term], weights: [Fraction], x: Signal) {
  require table.rows.size == 1, table.inputs_per_cycle == 1
  require are_weights(terms, weights, table.denominator.value())
  require every w: Window {
    dot(table.rows[0], w.input, w.start) == dot(terms, w.input, w.start)
  }

  claim table.turns(x, filtered(x, weights))

  prove every at: Position { table.gives(x, filtered(x, weights), at.n) } by {
    dot_filters(terms, weights, table.denominator.value(), x, at)
  }
}

spec fn copies(row: [Term], offset: Int) -> Bool {
  row.size == 1 and row[0].offset == offset and row[0].weight.value() == 1
}

spec fn Polyphase.only_copies(self, offset: Int) -> Bool {
  @denominator.value() == 1
    and copies(@rows[0], offset)
    and every phase in 1..@rows.size { @rows[phase].size == 0 }
}

proof fn is_pure_delay(table: Polyphase, count: Int) {
  require table.only_copies(-count), table.rows.size == 1, table.inputs_per_cycle == 1, count >= 0

  claim table.delays_by(count)
}

proof fn downsample_turns(table: Polyphase, x: Signal) {
  require table.only_copies(0), table.rows.size == 1

  claim table.turns(x, downsampled(x, table.inputs_per_cycle))
}

proof fn upsample_turns(table: Polyphase, x: Signal) {
  require table.only_copies(0), table.inputs_per_cycle == 1

  claim table.turns(x, upsampled(x, table.rows.size))

  prove every at: Position { table.gives(x, upsampled(x, table.rows.size), at.n) }
}
