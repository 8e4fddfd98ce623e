// Feeds a table to a filter. After an upsampling, each output meets only some of the filter's
// weights, so only those are put over one denominator.

part of polyphase

// The positions that are a multiple of `spacing` away from `start`.
data Grid { start: Size, spacing: Factor }

internal fn Polyphase.then_filter(self, weights: [Fraction]) -> Polyphase fails TooLarge {
  claim if succeeds { result.has_rate_of(self) }
  claim if succeeds {
    every x: Signal {
      every y: Signal {
        if @turns(x, y) { result.turns(x, filtered(y, weights)) }
      }
    }
  }

  claim if succeeds and is_big_gcd_right() { result.is_simplest() }

  grid = @grid()
  prove every x: Signal {
    every y: Signal {
      if @turns(x, y) { grid.holds(y) }
    }
  } by {
    output_is_on_grid(self, grid, x, y)
  }

  @then(of_filter(weights, grid))
}

// Returns the widest grid that has every output that isn't silent.
fn Polyphase.grid(self) -> Grid {
  claim @is_on(result, @rows.size)

  start = @rows.find_where(row => not row.terms().is_empty()) else 0
  var spacing: Factor = @rows.size
  for phase, row in @rows {
    if row.terms().is_empty() { continue }
    closer = spacing.gcd(phase - start)
    proof closer_grid_holds(self, Grid { start, spacing }, Grid { start, spacing: closer }, phase)
    spacing = closer
  }

  Grid { start, spacing }
}

// Returns the table that filters any input that's silent off the grid.
fn of_filter(weights: [Fraction], grid: Grid) -> Polyphase {
  claim result.has_rate(1, 1)
  claim every x: Signal {
    if grid.holds(x) { result.turns(x, filtered(x, weights)) }
  }

  table =
    of_rows(grid.spacing, List.filled_by(grid.spacing, phase => filter_row(weights, grid, phase)))
  prove every x: Signal {
    if grid.holds(x) { table.turns(x, filtered(x, weights)) }
  } by {
    filter_turns(table, weights, grid, x)
  }

  table
}

fn filter_row(weights: [Fraction], grid: Grid, phase: Size) -> Row {
  claim is_filter_row(result, weights, grid, phase)

  first = (phase - grid.start).floor_mod(grid.spacing)
  count = (weights.size - first).ceil_div(grid.spacing)
  denominator =
    integers.common_denominator(count, at => weights[first + at * grid.spacing].denominator)
  terms = List.filled_by(count, at => {
    lag = first + at * grid.spacing
    weight = integers.rescaled(weights[lag].numerator, weights[lag].denominator, denominator)
    Term { offset: phase - lag, weight }
  })

  spec (all_terms, below) = (terms, denominator.value())
  row = Row(without_zeros(terms), denominator)
  proof terms_make_filter_row(row, all_terms, below, weights, grid, phase)
  row
}
