// Decides whether a table gives its input back, and if it doesn't, finds an input that shows it.

part of polyphase

// A lossless system gives back every input unchanged, this many samples late.
pub type RoundTrip = lossless(Size) | damaged(Damage)

// A test input whose output isn't a copy of it at any delay. The output lists, in order, all the
// samples that aren't 0, since a delay may put them too far out for a plain list.
pub data Damage { input: List<Fraction>, output: List<Sample> }

pub data Sample { at: Size, value: Fraction }

// The output for an impulse at each position.
type Responses = Map<Int, List<Sample>>

pub RoundTrip is Shown {
  fn text(self) -> Text {
    match self {
      :lossless(delay) => "lossless, with a delay of {delay}"
      :damaged(damage) => "damaged: {damage}"
    }
  }
}

pub Damage is Shown {
  fn text(self) -> Text {
    input = @input.map(sample => "{sample}").join(", ")
    output = @output.map(sample => "y[{sample.at}] = {sample.value}").join(", ")
    "the input [{input}] gives {if output.is_empty() { "silence" } else { output }}"
  }
}

pub fn Polyphase.round_trip(self) -> RoundTrip fails TooLarge {
  claim if fails { @can_sound_beyond(@inputs_per_cycle + 1, (1 << 56) + 1) }
  claim if succeeds and result is :lossless(delay) { @delays_by(delay) }
  claim if succeeds and is_big_gcd_right() and result is :damaged(damage) { @causes(damage) }
  claim every late: Size {
    if self == of_delay(late) { succeeds and result == :lossless(late) }
  }

  if @pure_delay() is some(delay) { :lossless(delay) } else { :damaged(@damage()) }
}

fn Polyphase.pure_delay(self) -> Size? {
  claim if result is some(delay) { @delays_by(delay) } by {
    if result is some(count) { is_pure_delay(self, count) }
  }

  [row] = @rows else return none
  if @inputs_per_cycle != 1 or not integers.is_one(row.denominator()) { return none }
  [term] = row.terms() else return none
  if integers.is_one(term.weight) { Size.of(-term.offset) } else { none }
}

// Tries an impulse at each position in turn. Unless the table is a pure delay, one of them either
// doesn't come out whole, or is moved by a different distance than the first. The last one starts
// the second cycle, which is what exposes a change of rate.
fn Polyphase.damage(self) -> Damage fails TooLarge {
  claim if succeeds and is_big_gcd_right() { @causes(result) }
  claim if fails { @can_sound_beyond(@inputs_per_cycle + 1, (1 << 56) + 1) }

  responses = @impulse_responses()
  var delay = 0
  for at in 0..=@inputs_per_cycle {
    // The first impulse sets the delay that the others have to match.
    invariant at == 0 or @passes_whole(0, delay)

    output = responses.get(at) else []
    arrival = arrival_of(output) else {
      damage = Damage { input: impulse(at), output }
      prove if is_big_gcd_right() { @causes(damage) } by { one_impulse_shows(self, damage, at) }
      return damage
    }

    proof comes_out_whole(self, output, at)
    if at == 0 { delay = arrival }
    if arrival != at + delay {
      damage = uneven_delay(at, delay, arrival)
      proof two_impulses_show(self, damage, at, delay, arrival)
      return damage
    }
  }

  panic("the simplest table that delays every impulse alike is a pure delay")
}

// Returns the output for an impulse at each position from 0 to `inputs_per_cycle`, both included.
// It leaves out the positions that give silence, as there may be far more of those than terms.
fn Polyphase.impulse_responses(self) -> Responses fails TooLarge {
  claim if succeeds {
    every m in 0..=@inputs_per_cycle { @is_response(result.get(m) else [], m) }
  }

  claim if fails { @can_sound_beyond(@inputs_per_cycle + 1, (1 << 56) + 1) }

  var responses = Responses()
  for phase, row in @rows {
    // Each weight of the earlier phases has been listed once.
    invariant @lists_only_weights(responses) and @lists_phases(responses, phase)

    spec before = responses
    for index, term in row.terms() {
      invariant @lists_only_weights(responses)
        and @adds_terms(responses, before, phase, row.terms()[..index])

      @add_responses(phase, term, edit responses)
    }
  }

  spec unsorted = responses
  for _, edit output in responses { output.sort_by_int(sample => sample.at) }
  prove every m in 0..=@inputs_per_cycle { @is_response(responses.get(m) else [], m) } by {
    responses_are_complete(self, unsorted, responses.get(m) else [], m)
  }

  responses
}

// Adds the samples that one term makes of the impulses.
fn Polyphase.add_responses(self, phase: Size, term: Term, edit responses: Responses)
    fails TooLarge {
  proved require phase < @rows.size
    and weight_at(@rows[phase].terms(), term.offset) == term.weight.value()
  proved require term.weight.value() != 0 and @lists_only_weights(responses)

  claim @lists_only_weights(responses)
  claim if fails { @can_sound_beyond(@inputs_per_cycle + 1, (1 << 56) + 1) }
  claim if succeeds {
    @adds_term(responses, old responses, phase, term, @inputs_per_cycle + 1)
  }

  var at = term.offset.floor_mod(@inputs_per_cycle)
  while at <= @inputs_per_cycle {
    invariant at >= 0 and (at - term.offset) % @inputs_per_cycle == 0
    invariant @lists_only_weights(responses)
      and @adds_term(responses, old responses, phase, term, at)

    cycle = (at - term.offset) / @inputs_per_cycle
    proof weight_in_cycle(self, cycle, phase, term.offset)
    proof weight_sounds(self, @inputs_per_cycle + 1, Position { n: cycle * @rows.size + phase }, at)
    sample = Sample { at: position(cycle, @rows.size, phase), value: @rows[phase].weight_of(term) }
    proof one_cell_per_cycle(self, phase, term, cycle, at)
    responses.get_or_insert(at, []).push(sample)
    at += @inputs_per_cycle
  }
}

// Returns where an impulse came out, if it came out whole and alone.
fn arrival_of(output: [Sample]) -> Size? {
  claim if result is some(at) { is_one_whole(output) and output[0].at == at }
  claim if is_big_gcd_right() and is_one_whole(output) { result is not none }

  [sample] = output else return none
  one = Fraction(1)
  prove if is_big_gcd_right() and is_one_whole(output) { sample.value == one } by {
    fraction.equals_by_value(sample.value, one)
  }

  if sample.value == one { sample.at } else { none }
}

fn impulse(at: Size) -> List<Fraction> {
  claim is_probe(result, 0, at)

  List.filled(at, Fraction(0)) + [Fraction(1)]
}

// Two impulses that each come out whole show damage only together. They differ in height, so that
// it also shows when they trade places.
fn uneven_delay(second_at: Size, first_arrival: Size, second_arrival: Size) -> Damage {
  proved require second_at > 0

  claim is_probe(result.input, 2, second_at)
  claim lists_pair(result.output, first_arrival, second_arrival)

  var input = impulse(second_at)
  input[0] = Fraction(2)
  if first_arrival == second_arrival {
    return Damage { input, output: [Sample { at: first_arrival, value: Fraction(3) }] }
  }

  first = Sample { at: first_arrival, value: Fraction(2) }
  second = Sample { at: second_arrival, value: Fraction(1) }
  Damage { input, output: if first.at < second.at { [first, second] } else { [second, first] } }
}
