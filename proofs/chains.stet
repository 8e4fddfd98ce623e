// Why joining lists of stages or of branches composes or adds what they do.

part of multirate

proof fn rates_multiply(first: [Stage], next: [Stage]) {
  claim rate_of(first + next).outputs == rate_of(first).outputs * rate_of(next).outputs
  claim rate_of(first + next).inputs == rate_of(first).inputs * rate_of(next).inputs

  if next.size > 0 { rates_multiply(first, next[..next.size - 1]) }
}

proof fn product_of_rates(product: Fraction, first: Chain, next: Chain) {
  require product.stands_for(
    first.rate.numerator.value() * next.rate.numerator.value(),
    first.rate.denominator.value() * next.rate.denominator.value(),
  )

  claim product.stands_for(
    rate_of(first.stages + next.stages).outputs,
    rate_of(first.stages + next.stages).inputs,
  )

  (a, b) = (first.rate.numerator.value(), first.rate.denominator.value())
  (c, d) = (next.rate.numerator.value(), next.rate.denominator.value())
  (left, right) = (rate_of(first.stages), rate_of(next.stages))
  rates_multiply(first.stages, next.stages)
  ratios_chain(
    product.numerator.value(),
    product.denominator.value(),
    a * c,
    b * d,
    left.outputs * right.outputs,
    left.inputs * right.inputs,
  )
}

spec fn is_table_of(table: Polyphase, stages: [Stage]) -> Bool {
  table.has_rate(rate_of(stages).outputs, rate_of(stages).inputs)
    and every x: Signal { table.turns(x, through(stages, x)) }
}

// Whether the step does what the stage does.
spec fn Step.is_for(self, stage: Stage) -> Bool {
  match stage {
    :filter(weights) => self is :filter(same) and same == weights
    :delay(count) => self is :delay(same) and same == count
    :downsample(factor) => self is :downsample(same) and same == factor
    :upsample(factor) => self is :upsample(same) and same == factor
    :negation => self is :negation
    :branches(_) => {
      self is :sum(table)
        and table.has_rate(stage.rate().outputs, stage.rate().inputs)
        and every x: Signal { table.turns(x, stage.output(x)) }
    }
  }
}

spec fn are_steps_for(steps: [Step], stages: [Stage]) -> Bool {
  steps.size == stages.size and every at, stage in stages { steps[at].is_for(stage) }
}

// Whether the whole does what the first table does, and then what the stages do.
spec fn goes_through(whole: Polyphase, first: Polyphase, stages: [Stage]) -> Bool {
  whole.has_rate(
    first.outputs_per_cycle() * rate_of(stages).outputs,
    first.inputs_per_cycle * rate_of(stages).inputs,
  )
    and every x: Signal {
      every y: Signal {
        if first.turns(x, y) { whole.turns(x, through(stages, y)) }
      }
    }
}

// The same, for just one stage.
spec fn goes_through_stage(whole: Polyphase, first: Polyphase, stage: Stage) -> Bool {
  whole.has_rate(
    first.outputs_per_cycle() * stage.rate().outputs,
    first.inputs_per_cycle * stage.rate().inputs,
  )
    and every x: Signal {
      every y: Signal {
        if first.turns(x, y) { whole.turns(x, stage.output(y)) }
      }
    }
}

// A table's rate times a / b is the same, however its own is written.
proof fn rates_go_on(whole: Polyphase, first: Polyphase, outputs: Int, inputs: Int, rate: Rate) {
  require first.has_rate(outputs, inputs)
  require whole.has_rate(
    first.outputs_per_cycle() * rate.outputs,
    first.inputs_per_cycle * rate.inputs,
  )

  claim whole.has_rate(outputs * rate.outputs, inputs * rate.inputs)
}

proof fn goes_through_one_more(
  whole: Polyphase,
  before: Polyphase,
  first: Polyphase,
  stages: [Stage],
) {
  require stages.size > 0

  spec (done, last) = (stages[..stages.size - 1], stages[stages.size - 1])

  require goes_through(before, first, done), goes_through_stage(whole, before, last)

  claim goes_through(whole, first, stages)

  rates_go_on(
    whole,
    before,
    first.outputs_per_cycle() * rate_of(done).outputs,
    first.inputs_per_cycle * rate_of(done).inputs,
    last.rate(),
  )
}

proof fn converter_goes_through(
  whole: Polyphase,
  first: Polyphase,
  converter: Polyphase,
  stages: [Stage],
) {
  require polyphase.acts_in_series(whole, first, converter), is_table_of(converter, stages)

  claim goes_through(whole, first, stages)
}

proof fn table_goes_on(whole: Polyphase, first: Polyphase, done: [Stage], stages: [Stage]) {
  require is_table_of(first, done), goes_through(whole, first, stages)

  claim is_table_of(whole, done + stages)

  rates_multiply(done, stages)
  prove every x: Signal { whole.turns(x, through(done + stages, x)) } by {
    stages_join(done, stages, x)
  }
}

spec fn share_rate(branches: [Chain], chain: Chain) -> Bool {
  branches.size > 0 and every branch in branches { branch.has_rate_of(chain) }
}

proof fn branches_share_rate(chain: Chain) {
  claim if chain.stages is [:branches(branches)] { share_rate(branches, chain) }

  if chain.stages is [:branches(branches)] {
    prove chain.stages[0].has_one_rate()
    prove chain.has_rate_of(branches[0])
  }
}

proof fn sum_has_one_rate(branches: List<Chain>, chain: Chain) {
  require share_rate(branches, chain)

  claim Stage.branches(branches).has_one_rate()
}

proof fn stages_join(first: [Stage], next: [Stage], x: Signal) {
  claim through(first + next, x) == through(next, through(first, x))

  if next.size > 0 { stages_join(first, next[..next.size - 1], x) }
}

proof fn branches_join(left: [Chain], right: [Chain], x: Signal) {
  require left.size > 0, right.size > 0

  claim sum_of(left + right, x) == signal.added(sum_of(left, x), sum_of(right, x))

  earlier = right[..right.size - 1]
  if right.size > 1 {
    branches_join(left, earlier, x)
    adding_regroups(sum_of(left, x), sum_of(earlier, x), right[right.size - 1].output(x))
  }
}

proof fn adding_regroups(a: Signal, b: Signal, c: Signal) {
  claim signal.added(signal.added(a, b), c) == signal.added(a, signal.added(b, c))

  (left, right) = (signal.added(signal.added(a, b), c), signal.added(a, signal.added(b, c)))
  prove every n in 0..left.numerators.size { left.numerators[n] == right.numerators[n] } by {
    at = signal.Position { n }
    prove left.at(at.n) == right.at(at.n)
  }
}

internal spec fn Chain.reduces_to(self, table: Polyphase) -> Bool {
  table.is_simplest()
    and table.has_rate(@rate.numerator.value(), @rate.denominator.value())
    and every x: Signal { table.turns(x, @output(x)) }
}

internal proof fn alike_chains_reduce_alike(
  a: Chain,
  b: Chain,
  a_table: Polyphase,
  b_table: Polyphase,
) {
  require a.behaves_like(b), a.reduces_to(a_table), b.reduces_to(b_table)

  claim a_table == b_table

  prove every m: signal.Position {
    if m.n >= 0 { a_table.responds_like(b_table, m.n) }
  } by {
    x = signal.impulse_at(m.n)
    polyphase.responds_alike(a_table, b_table, m.n, a.output(x), b.output(x))
  }

  polyphase.simplest_is_unique(a_table, b_table)
}

proof fn lossless_chain_reduces_to_delay(
  chain: Chain,
  table: Polyphase,
  late: Int,
  plain: Polyphase,
) {
  require chain.only_delays(late),
    chain.reduces_to(table),
    plain.delays_by(late),
    plain.is_simplest()

  claim table == plain

  prove every m: signal.Position {
    if m.n >= 0 { table.responds_like(plain, m.n) }
  } by {
    x = signal.impulse_at(m.n)
    polyphase.responds_alike(table, plain, m.n, chain.output(x), signal.delayed(x, late))
  }

  polyphase.simplest_is_unique(table, plain)
}

internal proof fn time_invariant_has_one_phase(chain: Chain, table: Polyphase) {
  require chain.reduces_to(table), table.has_rate(1, 1)

  claim chain.is_time_invariant() == (table.outputs_per_cycle() == 1)

  if table.outputs_per_cycle() == 1 {
    prove every x: Signal {
      signal.same_samples(chain.output(signal.delayed(x, 1)), signal.delayed(chain.output(x), 1))
    } by {
      polyphase.one_phase_passes_delay(
        table,
        x,
        chain.output(x),
        chain.output(signal.delayed(x, 1)),
      )
    }
  } else if chain.is_time_invariant() {
    prove every m: signal.Position {
      if m.n >= 0 { table.moves_response(m.n) }
    } by {
      x = signal.impulse_at(m.n)
      polyphase.response_moves(table, m.n, chain.output(x), chain.output(signal.delayed(x, 1)))
    }

    polyphase.moving_responses_need_one_phase(table)
  }
}
