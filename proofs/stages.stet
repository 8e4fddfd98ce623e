// Why the table for a single stage gives the right outputs.

part of polyphase

spec fn Grid.has(self, n: Int) -> Bool { divides(@spacing, n - @start) }

// Whether the stream is silent off the grid.
spec fn Grid.holds(self, x: Signal) -> Bool {
  every at: Position { @has(at.n) or x.at(at.n) == 0 }
}

// Whether the grid repeats with the cycle, and has those of the first phases that aren't silent.
spec fn Polyphase.is_on(self, grid: Grid, phases: Int) -> Bool {
  phases <= @rows.size
    and divides(grid.spacing, @rows.size)
    and every phase in 0..phases { @rows[phase].terms().size == 0 or grid.has(phase) }
}

proof fn closer_grid_holds(table: Polyphase, grid: Grid, closer: Grid, phase: Int) {
  require table.is_on(grid, phase), 0 <= phase < table.rows.size, closer.start == grid.start
  require grid.spacing % closer.spacing == 0, (phase - grid.start) % closer.spacing == 0

  claim table.is_on(closer, phase + 1)

  divisors.divides_in_turn(closer.spacing, grid.spacing, table.rows.size)
}

proof fn output_is_on_grid(table: Polyphase, grid: Grid, x: Signal, y: Signal) {
  require table.is_on(grid, table.rows.size), table.turns(x, y)

  claim grid.holds(y)

  prove every at: Position { grid.has(at.n) or y.at(at.n) == 0 } by {
    (cycle, phase) = (at.n.floor_div(table.rows.size), at.n.floor_mod(table.rows.size))
    if table.rows[phase].terms().size == 0 {
      silent_phase_gives_nothing(table, x, y, at.n)
    } else {
      divisors.divides_product(
        grid.spacing,
        cycle * quotient(table.rows.size, grid.spacing)
          + quotient(phase - grid.start, grid.spacing),
        at.n - grid.start,
      )
    }
  }
}

// Whether the terms are all the weights that meet the grid, in this phase.
spec fn are_filter_terms(
  terms: [Term],
  denominator: Int,
  weights: [Fraction],
  grid: Grid,
  phase: Int,
) -> Bool {
  first = (phase - grid.start).floor_mod(grid.spacing)
  first + (terms.size - 1) * grid.spacing < weights.size <= first + terms.size * grid.spacing
    and every at, term in terms {
      term.offset == phase - (first + at * grid.spacing)
        and weights.get(first + at * grid.spacing) is some(weight)
        and weight.stands_for(term.weight.value(), denominator)
    }
}

// Whether the terms, over the denominator, give the filter's output in this phase of this cycle.
spec fn filters_at(
  terms: [Term],
  denominator: Int,
  weights: [Fraction],
  x: Signal,
  start: Int,
  phase: Int,
) -> Bool {
  dot(terms, x.numerators, start) * filtered(x, weights).denominator
    == filtered(x, weights).at(start + phase) * denominator * x.denominator
}

proof fn between_grid_points(grid: Grid, n: Int, points: Int) {
  require points * grid.spacing < n - grid.start < (points + 1) * grid.spacing

  claim not grid.has(n)
}

proof fn dot_filters(
  terms: [Term],
  denominator: Int,
  weights: [Fraction],
  grid: Grid,
  phase: Int,
  x: Signal,
  cycle: Int,
) {
  require are_filter_terms(terms, denominator, weights, grid, phase), grid.holds(x)
  decreases weights.size

  spec start = cycle * grid.spacing

  claim filters_at(terms, denominator, weights, x, start, phase)

  if weights.last() is some(last) {
    (lag, at) = (weights.size - 1, Position { n: start + phase })
    source = Position { n: at.n - lag }
    earlier = filtered(x, weights[..lag])
    newest = scaled(delayed(x, lag), last)
    prove newest.at(at.n) == last.numerator.value() * x.at(source.n)
    prove filtered(x, weights).at(at.n)
      == earlier.at(at.n) * newest.denominator + newest.at(at.n) * earlier.denominator

    kept = terms.size - 1
    if (phase - grid.start).floor_mod(grid.spacing) + kept * grid.spacing == lag {
      dot_filters(terms[..kept], denominator, weights[..lag], grid, phase, x, cycle)
      prove last.stands_for(terms[kept].weight.value(), denominator)
      prove dot(terms, x.numerators, start)
        == dot(terms[..kept], x.numerators, start) + terms[kept].weight.value() * x.at(source.n)
    } else {
      dot_filters(terms, denominator, weights[..lag], grid, phase, x, cycle)
      between_grid_points(
        grid,
        source.n,
        cycle + (phase - grid.start).floor_div(grid.spacing) - terms.size,
      )
      prove x.at(source.n) == 0
    }
  }
}

spec fn is_filter_row(row: Row, weights: [Fraction], grid: Grid, phase: Int) -> Bool {
  opaque

  every x: Signal {
    every cycle: Whole {
      if grid.holds(x) {
        filters_at(
          row.terms(),
          row.denominator().value(),
          weights,
          x,
          cycle.value * grid.spacing,
          phase,
        )
      }
    }
  }
}

proof fn terms_make_filter_row(
  row: Row,
  terms: [Term],
  below: Int,
  weights: [Fraction],
  grid: Grid,
  phase: Int,
) {
  require row.stands_for(terms, below),
    below > 0,
    are_filter_terms(terms, below, weights, grid, phase)

  claim is_filter_row(row, weights, grid, phase)

  prove every x: Signal {
    every cycle: Whole {
      if grid.holds(x) {
        filters_at(
          row.terms(),
          row.denominator().value(),
          weights,
          x,
          cycle.value * grid.spacing,
          phase,
        )
      }
    }
  } by {
    dot_filters(terms, below, weights, grid, phase, x, cycle.value)
  }
}

proof fn filter_turns(table: Polyphase, weights: [Fraction], grid: Grid, x: Signal) {
  require table.rows.size == grid.spacing, table.inputs_per_cycle == grid.spacing, grid.holds(x)
  require every phase, row in table.rows { is_filter_row(row, weights, grid, phase) }

  claim table.turns(x, filtered(x, weights))

  prove every at: Position { table.gives(x, filtered(x, weights), at.n) } by {
    (cycle, phase) = (Whole { value: at.n.floor_div(grid.spacing) }, at.n.floor_mod(grid.spacing))
    row = table.rows[phase]
    prove is_filter_row(row, weights, grid, phase)
  }
}

spec fn copies(row: Row, offset: Int) -> Bool {
  row.denominator().value() == 1
    and row.terms().size == 1
    and row.terms()[0].offset == offset
    and row.terms()[0].weight.value() == 1
}

spec fn Polyphase.only_copies(self, offset: Int) -> Bool {
  copies(@rows[0], offset) and every phase in 1..@rows.size { @rows[phase].terms().size == 0 }
}

proof fn is_pure_delay(table: Polyphase, count: Int) {
  require table.only_copies(-count), table.rows.size == 1, table.inputs_per_cycle == 1, count >= 0

  claim table.delays_by(count)
}

proof fn downsample_turns(table: Polyphase, x: Signal) {
  require table.only_copies(0), table.rows.size == 1

  claim table.turns(x, downsampled(x, table.inputs_per_cycle))
}

proof fn upsample_turns(table: Polyphase, x: Signal) {
  require table.only_copies(0), table.inputs_per_cycle == 1

  claim table.turns(x, upsampled(x, table.rows.size))
}
