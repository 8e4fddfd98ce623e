// Why a test input for damage gives the output that's reported, which is no copy of it.

part of polyphase

// Returns sample n of a stream with an impulse of this height at `first`, and one of 1 at `second`.
spec fn pair_at(n: Int, height: Int, first: Int, second: Int) -> Int {
  (if n == first { height } else { 0 }) + Int(n == second)
}

// Whether the input starts with an impulse of this height, and ends with one of 1 at position m.
spec fn is_probe(input: [Fraction], height: Int, m: Int) -> Bool {
  input.size == m + 1
    and every n, sample in input { sample.stands_for(pair_at(n, height, 0, m), 1) }
}

spec fn lists_pair(samples: [Sample], first: Int, second: Int) -> Bool {
  samples.all(sample => sample.value.stands_for(pair_at(sample.at, 2, first, second), 1))
    and every at: Position {
      samples.count(sample => sample.at == at.n) == Int(at.n == first or at.n == second)
    }
}

spec fn is_one_whole(output: [Sample]) -> Bool {
  output.size == 1 and output[0].value.stands_for(1, 1)
}

// Whether an impulse at position m comes out whole and alone, at `arrival`.
spec fn Polyphase.passes_whole(self, m: Int, arrival: Int) -> Bool {
  every at: Position {
    @weight(at.n, m) == if at.n == arrival { @below(at.n) } else { 0 }
  }
}

proof fn comes_out_whole(table: Polyphase, output: [Sample], m: Int) {
  require table.is_response(output, m), is_one_whole(output)

  claim table.passes_whole(m, output[0].at)
}

proof fn probe_at(input: [Fraction], height: Int, m: Int, x: Signal, n: Int) {
  require m >= 0, is_probe(input, height, m), x.is_list(input)

  claim x.at(n) == pair_at(n, height, 0, m) * x.denominator

  if 0 <= n <= m {
    cancels(x.at(n), pair_at(n, height, 0, m) * x.denominator, input[n].denominator.value())
  }
}

proof fn dot_of_probe(
  terms: [Term],
  input: [Fraction],
  height: Int,
  m: Int,
  x: Signal,
  start: Int,
) {
  require m >= 0, is_probe(input, height, m), x.is_list(input)

  claim dot(terms, x.numerators, start)
    == (height * weight_at(terms, -start) + weight_at(terms, m - start)) * x.denominator

  if terms.last() is some(term) {
    dot_of_probe(terms[..terms.size - 1], input, height, m, x, start)
    probe_at(input, height, m, x, start + term.offset)
  }
}

proof fn probe_gives(
  table: Polyphase,
  input: [Fraction],
  height: Int,
  m: Int,
  x: Signal,
  y: Signal,
  n: Int,
) {
  require m >= 0, is_probe(input, height, m), x.is_list(input), table.turns(x, y)

  claim y.at(n) * table.below(n)
    == (height * table.weight(n, 0) + table.weight(n, m)) * y.denominator

  (cycle, phase) = (n.floor_div(table.rows.size), n.floor_mod(table.rows.size))
  start = cycle * table.inputs_per_cycle
  total_in_cycle(table, x.numerators, 0, cycle, phase)
  dot_of_probe(table.rows[phase].terms(), input, height, m, x, start)
  cancels(
    y.at(n) * table.below(n),
    (height * table.weight(n, 0) + table.weight(n, m)) * y.denominator,
    x.denominator,
  )
}

proof fn copy_of_probe(
  input: [Fraction],
  height: Int,
  m: Int,
  x: Signal,
  y: Signal,
  late: Int,
  at: Position,
) {
  require m >= 0, is_probe(input, height, m), x.is_list(input)
  require late >= 0, same_samples(y, delayed(x, late))

  claim y.at(at.n) == pair_at(at.n - late, height, 0, m) * y.denominator

  probe_at(input, height, m, x, at.n - late)
}

// If the impulse had come back, its response would be one whole sample.
proof fn copied_impulse_is_whole(damage: Damage, m: Int, x: Signal, y: Signal, late: Int) {
  require m >= 0, is_probe(damage.input, 0, m), x.is_list(damage.input), lists_all(damage.output, y)
  require late >= 0, same_samples(y, delayed(x, late))

  claim is_one_whole(damage.output)

  arrival = Position { n: m + late }
  copy_of_probe(damage.input, 0, m, x, y, late, arrival)
  prove every sample in damage.output { sample.at == arrival.n } by {
    at = Position { n: sample.at }
    copy_of_probe(damage.input, 0, m, x, y, late, at)
  }
}

proof fn one_impulse_shows(table: Polyphase, damage: Damage, m: Int) {
  require m >= 0, is_probe(damage.input, 0, m)
  require table.is_response(damage.output, m), not is_one_whole(damage.output)

  claim table.causes(damage)

  prove every x: Signal {
    every y: Signal {
      if x.is_list(damage.input) and table.turns(x, y) { damage.shows(x, y) }
    }
  } by {
    prove every at: Position { (y.at(at.n) != 0) == (table.weight(at.n, m) != 0) } by {
      probe_gives(table, damage.input, 0, m, x, y, at.n)
    }

    prove every sample in damage.output {
      sample.value.stands_for(y.at(sample.at), y.denominator)
    } by {
      probe_gives(table, damage.input, 0, m, x, y, sample.at)
    }

    prove every late: Position {
      if late.n >= 0 and same_samples(y, delayed(x, late.n)) { is_one_whole(damage.output) }
    } by {
      copied_impulse_is_whole(damage, m, x, y, late.n)
    }
  }
}

proof fn pair_comes_out(
  table: Polyphase,
  input: [Fraction],
  m: Int,
  first: Int,
  second: Int,
  x: Signal,
  y: Signal,
  at: Position,
) {
  require m >= 0, is_probe(input, 2, m), x.is_list(input), table.turns(x, y)
  require table.passes_whole(0, first), table.passes_whole(m, second)

  claim y.at(at.n) == pair_at(at.n, 2, first, second) * y.denominator

  probe_gives(table, input, 2, m, x, y, at.n)
}

// A copy would have its two impulses m apart, with the taller one first.
proof fn two_impulses_show(table: Polyphase, damage: Damage, m: Int, first: Int, second: Int) {
  require m > 0, is_probe(damage.input, 2, m), lists_pair(damage.output, first, second)
  require table.passes_whole(0, first), table.passes_whole(m, second), second != first + m

  claim table.causes(damage)

  prove every x: Signal {
    every y: Signal {
      if x.is_list(damage.input) and table.turns(x, y) { damage.shows(x, y) }
    }
  } by {
    prove every at: Position {
      y.at(at.n) == pair_at(at.n, 2, first, second) * y.denominator
    } by {
      pair_comes_out(table, damage.input, m, first, second, x, y, at)
    }

    prove every sample in damage.output { sample.value.stands_for(y.at(sample.at), y.denominator) }

    prove every late: Position {
      if late.n >= 0 and same_samples(y, delayed(x, late.n)) { second == first + m }
    } by {
      copy_of_probe(damage.input, 2, m, x, y, late.n, late)
      copy_of_probe(damage.input, 2, m, x, y, late.n, Position { n: late.n + m })
    }
  }
}
