// Runs a table on samples. Each output comes straight from the input, so none is computed in vain.

part of polyphase

// Returns `input.size * rate` samples, rounded up.
pub fn Polyphase.run(self, input: [Fraction]) -> List<Fraction> {
  @outputs(input, @output_size(input.size))
}

// Like `run`, but goes on until the input has left every filter, so all that would follow is 0.
pub fn Polyphase.run_with_tail(self, input: [Fraction]) -> List<Fraction> fails TooLarge {
  if input.is_empty() { return [] }
  var count = @output_size(input.size)
  for phase, row in @rows {
    oldest = row.last() else continue
    last_cycle = (input.size - 1 - oldest.offset).floor_div(@inputs_per_cycle)
    count = max(count, position(last_cycle, @rows.size, phase + 1))
  }

  if count > Size.max_items() { fail TooLarge {} }
  @outputs(input, count)
}

fn Polyphase.output_size(self, input_size: Size) -> Size {
  size = input_size.mul_div(@rows.size, @inputs_per_cycle, :ceiling)
  size else panic("the output is too long for a list")
}

fn Polyphase.outputs(self, input: [Fraction], count: Size) -> List<Fraction> {
  if @narrow_outputs(input, count) is some(outputs) { return outputs }
  List.filled_by(count, n => @output(input, n))
}

fn Polyphase.output(self, input: [Fraction], n: Size) -> Fraction {
  start = n / @rows.size * @inputs_per_cycle
  weighted_sum(@rows[n % @rows.size], input, start).over(@denominator)
}

fn weighted_sum(row: [Term], input: [Fraction], start: Int) -> Fraction {
  var total = Fraction(0)
  for term in row {
    if input.get(start + term.offset) is some(sample) {
      total = total.add(sample.times(term.weight))
    }
  }

  total
}
