// What a table says about itself.

part of polyphase

// In cycle k, a tap adds `weight * x[k * inputs_per_cycle + offset]` to its phase's output.
pub data Tap { offset: Int, weight: Fraction }

// Returns the filter for each output of a cycle, as its taps that aren't 0, newest first.
pub fn Polyphase.phases(self) -> List<List<Tap>> {
  claim result.size == @outputs_per_cycle()
    and every phase, row in @rows { are_taps_of(result[phase], row) }

  List.filled_by(@rows.size, phase => @rows[phase].taps())
}

fn Row.taps(self) -> List<Tap> {
  claim are_taps_of(result, self)

  var taps = List<Tap>()
  for term in @terms() {
    taps.push(Tap { offset: term.offset, weight: @weight_of(term) })
  }

  taps
}

// Returns the average over a cycle. Every weight that isn't 0 counts as one multiplication.
pub fn Polyphase.multiplications_per_output(self) -> Fraction {
  // This is the limit on what `run` multiplies, for any number of whole cycles.
  claim every cycles: Size {
    result.stands_for(@weights_for(cycles * @rows.size), cycles * @rows.size)
  } by {
    weights_of_cycles(self, cycles)
  }

  Fraction(@rows.sum(row => row.terms().size), @rows.size)
}

// Writes an equation for each phase, such as "y[2k+1] = 1/2 x[3k+1] - x[3k]".
pub Polyphase is Shown {
  fn text(self) -> Text {
    var lines = List<Text>()
    for phase, taps in @phases() {
      lines.push("y[{index_text(@rows.size, phase)}] = {sum_text(taps, @inputs_per_cycle)}")
    }

    lines.join("\n")
  }
}

fn sum_text(taps: [Tap], cycle_length: Factor) -> Text {
  if taps.is_empty() { return "0" }
  var text = ""
  for at, tap in taps {
    is_negative = tap.weight.numerator.negative
    if at > 0 {
      text.add(if is_negative { " - " } else { " + " })
    } else if is_negative {
      text.add("-")
    }

    size = if is_negative { tap.weight.neg() } else { tap.weight }
    if size != Fraction(1) { text.add("{size} ") }
    text.add("x[{index_text(cycle_length, tap.offset)}]")
  }

  text
}

fn index_text(cycle_length: Factor, offset: Int) -> Text {
  start = if cycle_length == 1 { "k" } else { "{cycle_length}k" }
  if offset == 0 { start } else if offset > 0 { "{start}+{offset}" } else { "{start}{offset}" }
}
