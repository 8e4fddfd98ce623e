// Why no cycle is shorter than the one that's found.

part of polyphase

// Whether the table's cycle is a shorter one, written out this many times.
spec fn Polyphase.repeats_times(self, repeats: Int) -> Bool {
  repeats >= 1
    and @rows.size % repeats == 0
    and @inputs_per_cycle % repeats == 0
    and every n in @rows.size / repeats..@rows.size {
      @rows[n].shifts(@rows[n - @rows.size / repeats], @inputs_per_cycle / repeats)
    }
}

// Whether the two tables have the same weights, written over the same denominators.
spec fn Polyphase.matches(self, other: Polyphase) -> Bool {
  every at: Move {
    @weight(at.outputs, at.inputs) == other.weight(at.outputs, at.inputs)
      and @below(at.outputs) == other.below(at.outputs)
  }
}

proof fn matches_at(table: Polyphase, other: Polyphase, at: Move) {
  require table.matches(other)

  claim table.weight(at.outputs, at.inputs) == other.weight(at.outputs, at.inputs)
  claim table.below(at.outputs) == other.below(at.outputs)
}

proof fn repeats_at(table: Polyphase, move: Move, at: Move) {
  require table.repeats_after(move)

  claim table.weight(at.outputs + move.outputs, at.inputs + move.inputs)
    == table.weight(at.outputs, at.inputs)
  claim table.below(at.outputs + move.outputs) == table.below(at.outputs)
}

proof fn repeats_again(table: Polyphase, move: Move, times: Int, n: Int, m: Int) {
  require table.repeats_after(move)
  decreases max(times, -times)

  claim table.weight(n + times * move.outputs, m + times * move.inputs) == table.weight(n, m)
  claim table.below(n + times * move.outputs) == table.below(n)

  if times > 0 {
    repeats_again(table, move, times - 1, n + move.outputs, m + move.inputs)
  } else if times < 0 {
    repeats_again(table, move, times + 1, n - move.outputs, m - move.inputs)
  }
}

proof fn repeats_after_mix(table: Polyphase, move: Move, cycles: Int, times: Int, mix: Move) {
  require table.repeats_after(move)
  require mix.outputs == cycles * table.rows.size + times * move.outputs
  require mix.inputs == cycles * table.inputs_per_cycle + times * move.inputs

  claim table.repeats_after(mix)

  prove every at: Move {
    table.weight(at.outputs + mix.outputs, at.inputs + mix.inputs)
        == table.weight(at.outputs, at.inputs)
      and table.below(at.outputs + mix.outputs) == table.below(at.outputs)
  } by {
    repeats_again(table, move, times, at.outputs, at.inputs)
    weight_repeats(
      table,
      cycles,
      at.outputs + times * move.outputs,
      at.inputs + times * move.inputs,
    )
  }
}

proof fn repeats_show_in_rows(table: Polyphase, move: Move, repeats: Int) {
  require table.repeats_after(move), repeats >= 1
  require table.rows.size == repeats * move.outputs, table.inputs_per_cycle == repeats * move.inputs

  claim table.repeats_times(repeats)

  prove every n in move.outputs..table.rows.size {
    table.rows[n].shifts(table.rows[n - move.outputs], move.inputs)
  } by {
    (later, terms) = (table.rows[n].terms(), table.rows[n - move.outputs].terms())
    prove every at: Position {
      weight_at(later, at.n + move.inputs) == weight_at(terms, at.n)
    } by {
      repeats_at(table, move, Move { outputs: n - move.outputs, inputs: at.n })
    }

    same_weights_shift(later, terms, move.inputs)
    repeats_at(table, move, Move { outputs: n - move.outputs, inputs: 0 })
    table.rows[n].denominator().equals_by_value(table.rows[n - move.outputs].denominator())
  }
}

// A table that repeats after a move also repeats after the gcd of that move and its cycle. That
// goes into the cycle evenly, so it's one of those that the search tries.
proof fn search_covers(table: Polyphase, move: Move, repeats: Int) {
  require table.repeats_after(move), move.outputs > 0, table.has_rate(move.outputs, move.inputs)
  require repeats >= 1,
    every more in repeats + 1..table.rows.size.gcd(table.inputs_per_cycle) + 1 {
      not table.repeats_times(more)
    }

  claim move.outputs * repeats >= table.rows.size

  (cycles, times) = divisors.bezout(table.rows.size, move.outputs)
  common = Move {
    outputs: gcd_of(table.rows.size, move.outputs),
    inputs: cycles * table.inputs_per_cycle + times * move.inputs,
  }

  repeats_after_mix(table, move, cycles, times, common)
  divisors.gcd_divides(table.rows.size, move.outputs)
  found = quotient(table.rows.size, common.outputs)
  prove 1 <= found <= table.rows.size
  repeats_show_in_rows(table, common, found)
}

proof fn unrolled_weight(long: Polyphase, short: Polyphase, repeats: Int, n: Int, m: Int) {
  require unrolls(long, short, repeats), 0 <= n < long.rows.size
  decreases n

  claim weight_at(long.rows[n].terms(), m) == short.weight(n, m)
  claim long.rows[n].denominator().value() == short.below(n)

  if n >= short.rows.size {
    (earlier, distance) = (n - short.rows.size, short.inputs_per_cycle)
    unrolled_weight(long, short, repeats, earlier, m - distance)
  }
}

proof fn most_repeats_are_shortest(long: Polyphase, short: Polyphase, repeats: Int) {
  require unrolls(long, short, repeats), repeats >= 1
  require every more in repeats + 1..long.rows.size.gcd(long.inputs_per_cycle) + 1 {
    not long.repeats_times(more)
  }

  claim short.has_shortest_cycle()
  claim short.matches(long)

  prove every at: Move {
    long.weight(at.outputs, at.inputs) == short.weight(at.outputs, at.inputs)
      and long.below(at.outputs) == short.below(at.outputs)
  } by {
    (cycle, phase) = (at.outputs.floor_div(long.rows.size), at.outputs.floor_mod(long.rows.size))
    offset = at.inputs - cycle * long.inputs_per_cycle
    weight_in_cycle(long, cycle, phase, offset)
    unrolled_weight(long, short, repeats, phase, offset)
    weight_repeats(short, cycle * repeats, phase, offset)
  }

  prove every move: Move {
    if move.outputs > 0
        and short.has_rate(move.outputs, move.inputs)
        and short.repeats_after(move) {
      move.outputs >= short.rows.size
    }
  } by {
    search_covers(long, move, repeats)
  }
}
