// The order in which a chain's stages are joined. Any order gives the same table, but upsampling a
// table multiplies its phases, and a converter's downsampling then drops nearly all of them. So a
// converter is reduced by itself, and only then joined to what came before it.

part of multirate

// Returns how many of the first stages make one converter: upsamplings, a filter and downsamplings,
// any of which may be missing. It has only one filter, since two can take far longer to multiply
// out alone than after a stage that cancels most of the first.
fn converter_size(stages: [Stage]) -> Size {
  claim min(1, stages.size) <= result <= stages.size

  var is_past_upsampling = false
  for at, stage in stages {
    match stage {
      // Delays and gains may come anywhere.
      :delay(_) | :negation => {}
      :filter(weights) if weights.size <= 1 => {}
      :upsample(_) => if is_past_upsampling { return at }
      :filter(_) | :branches(_) => {
        if is_past_upsampling { return at }
        is_past_upsampling = true
      }
      :downsample(_) => is_past_upsampling = true
    }
  }

  stages.size
}

// Feeds a table to a converter's stages, as one table.
fn as_one(take table: Polyphase, stages: [Stage], sums: [Polyphase?]) -> Polyphase fails TooLarge {
  proved require are_sums_of(sums, stages)

  claim if succeeds { goes_through(result, old table, stages) }
  claim if succeeds and is_big_gcd_right() and (old table).is_simplest() { result.is_simplest() }

  // Silence has no phases to multiply, and without a downsampling none would be dropped.
  is_silent = table.multiplications_per_output().is_zero()
  if is_silent or not stages.any(stage => stage is :downsample(_)) {
    return in_turn(table, stages, sums)
  }

  {
    converter = in_turn(polyphase.of_delay(0), stages, sums)
    whole = table.then(converter)
    proof converter_goes_through(whole, table, converter, stages)
    whole
  } catch _ {
    // The positions between the stages differ in the other order, so they may still fit.
    in_turn(table, stages, sums)
  }
}

// Feeds a table to one stage after another.
fn in_turn(take table: Polyphase, stages: [Stage], sums: [Polyphase?]) -> Polyphase fails TooLarge {
  proved require are_sums_of(sums, stages)

  claim if succeeds { goes_through(result, old table, stages) }
  claim if succeeds and is_big_gcd_right() and (old table).is_simplest() { result.is_simplest() }

  for at, stage in stages {
    // The table has been through the stages so far.
    invariant goes_through(table, old table, stages[..at])

    next = stage.after(table, sums[at])
    proof goes_through_one_more(next, table, old table, stages[..at + 1])
    table = next
  }

  table
}

fn Stage.after(self, table: Polyphase, sum: Polyphase?) -> Polyphase fails TooLarge {
  proved require is_sum_of(sum, self)

  claim if succeeds { goes_through_stage(result, table, self) }
  claim if succeeds and is_big_gcd_right() { result.is_simplest() }

  match self {
    :filter(weights) => table.then_filter(weights)
    :delay(count) => table.then(polyphase.of_delay(count))
    :downsample(factor) => table.then(polyphase.of_downsample(factor))
    :upsample(factor) => table.then(polyphase.of_upsample(factor))
    :negation => table.then(polyphase.of_delay(0).negated())
    :branches(_) => {
      some(reduced) = sum else panic("branches are reduced first")
      table.then(reduced)
    }
  }
}

// Returns the table for a stage of branches, or none for any other.
fn Stage.reduce_branches(self) -> Polyphase? fails TooLarge {
  proved require @has_one_rate()

  claim if succeeds { is_sum_of(result, self) }

  :branches(branches) = self else return none
  var table = branches[0].reduce()
  for at in 1..branches.size {
    invariant every x: Signal { table.turns(x, sum_of(branches[..at], x)) }

    table = polyphase.sum(table, branches[at].reduce())
  }

  table
}
