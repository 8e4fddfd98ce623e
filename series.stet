// How a chain is cut into converters, and the order in which each is joined. Any order gives the
// same table, but upsampling a table multiplies its phases, and a converter's downsampling then
// drops nearly all of them. So a converter is usually reduced by itself, and only then joined to
// what came before it.

part of multirate

// A piece of a chain, with a step for each of its stages.
type Converter { steps: List<Step>, stages: ProofOnly<List<Stage>> }
  claim are_steps_for(@steps, @stages)

// A stage that's ready to be joined. Branches are already reduced to their sum, so that it's only
// done once even if both orders are tried. The others' tables are made as they're needed.
type Step =
  | filter([Fraction])
  | delay(Size)
  | downsample(Factor)
  | upsample(Factor)
  | negation
  | sum(Polyphase)

// Cuts the stages into converters, and joins each to the table so far.
fn reduce_stages(stages: [Stage]) -> Polyphase fails TooLarge {
  proved require every stage in stages { stage.has_one_rate() }

  claim if succeeds { is_table_of(result, stages) }
  claim if succeeds and is_big_gcd_right() { result.is_simplest() }

  var table = polyphase.of_delay(0), at = 0
  while at < stages.size {
    // The table is that of the stages so far.
    invariant 0 <= at <= stages.size and is_table_of(table, stages[..at])
    decreases stages.size - at

    piece = stages[at..at + converter_size(stages[at..])]
    spec before = table
    table = Converter(piece).after(table, is_first: at == 0)
    proof table_goes_on(table, before, stages[..at], piece)
    at += piece.size
  }

  table
}

// Returns how many of the first stages make one converter: upsamplings, a filter and downsamplings,
// any of which may be missing. It has only one filter, since two can take far longer to multiply
// out alone than after a stage that cancels most of the first.
fn converter_size(stages: [Stage]) -> Size {
  claim min(1, stages.size) <= result <= stages.size

  var is_past_upsampling = false
  for at, stage in stages {
    match stage {
      // Delays and gains may come anywhere.
      :delay(_) | :negation => {}
      :filter(weights) if weights.size <= 1 => {}
      :upsample(_) => if is_past_upsampling { return at }
      :filter(_) | :branches(_) => {
        if is_past_upsampling { return at }
        is_past_upsampling = true
      }
      :downsample(_) => is_past_upsampling = true
    }
  }

  stages.size
}

// Feeds a table to the converter, in whichever order suits them.
fn Converter.after(self, take table: Polyphase, is_first: Bool) -> Polyphase fails TooLarge {
  claim if succeeds { goes_through(result, old table, @stages) }
  claim if succeeds and is_big_gcd_right() and (old table).is_simplest() { result.is_simplest() }

  // The first converter is by itself already, so joining it as one would only copy its table.
  if is_first { return @in_turn(table) }

  // Without a downsampling, none of the phases would be dropped.
  if not @steps.any(step => step is :downsample(_)) { return @in_turn(table) }

  // Silence has no phases to multiply.
  if table.multiplications_per_output().is_zero() { return @in_turn(table) }

  // The positions between the stages differ in the other order, so they may still fit there.
  @as_one(table) catch TooLarge(_) { @in_turn(table) }
}

// Reduces the converter by itself, and feeds a table to that.
fn Converter.as_one(self, table: Polyphase) -> Polyphase fails TooLarge {
  claim if succeeds { goes_through(result, table, @stages) }
  claim if succeeds and is_big_gcd_right() { result.is_simplest() }

  alone = @in_turn(polyphase.of_delay(0))
  whole = table.then(alone)
  proof converter_goes_through(whole, table, alone, @stages)
  whole
}

// Feeds a table to one step after another.
fn Converter.in_turn(self, take table: Polyphase) -> Polyphase fails TooLarge {
  claim if succeeds { goes_through(result, old table, @stages) }
  claim if succeeds and is_big_gcd_right() and (old table).is_simplest() { result.is_simplest() }

  for at, step in @steps {
    // The table has been through the stages so far.
    invariant goes_through(table, old table, @stages[..at])

    next = step.after(table, proof_only(@stages[at]))
    proof goes_through_one_more(next, table, old table, @stages[..at + 1])
    table = next
  }

  table
}

fn Step.after(self, table: Polyphase, stage: ProofOnly<Stage>) -> Polyphase fails TooLarge {
  proved require @is_for(stage)

  claim if succeeds { goes_through_stage(result, table, stage) }
  claim if succeeds and is_big_gcd_right() { result.is_simplest() }

  match self {
    :filter(weights) => table.then_filter(weights)
    :delay(count) => table.then(polyphase.of_delay(count))
    :downsample(factor) => table.then(polyphase.of_downsample(factor))
    :upsample(factor) => table.then(polyphase.of_upsample(factor))
    :negation => table.then(polyphase.of_delay(0).negated())
    :sum(sum) => table.then(sum)
  }
}

fn Converter.new(stages: [Stage]) -> Converter fails TooLarge {
  proved require every stage in stages { stage.has_one_rate() }

  claim if succeeds { result.stages == stages }

  var steps = List<Step>()
  for stage in stages { steps.push(stage.step()) }
  Converter { steps, stages: proof_only(stages) }
}

fn Stage.step(self) -> Step fails TooLarge {
  proved require @has_one_rate()

  claim if succeeds { result.is_for(self) }

  match self {
    :filter(weights) => :filter(weights)
    :delay(count) => :delay(count)
    :downsample(factor) => :downsample(factor)
    :upsample(factor) => :upsample(factor)
    :negation => :negation
    :branches(branches) => {
      var table = branches[0].reduce()
      for at in 1..branches.size {
        invariant every x: Signal { table.turns(x, sum_of(branches[..at], x)) }

        table = polyphase.sum(table, branches[at].reduce())
      }

      :sum(table)
    }
  }
}
