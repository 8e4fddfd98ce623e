// Runs a table on samples. Each output comes straight from the input, so none is computed in vain.

part of polyphase

// Returns `input.size * rate` samples, rounded up.
pub fn Polyphase.run(self, input: [Fraction]) -> List<Fraction> {
  @outputs(input, @output_size(input.size))
}

fn Polyphase.output_size(self, input_size: Size) -> Size {
  size = input_size.mul_div(@rows.size, @inputs_per_cycle, :ceiling)
  size else panic("the output is too long for a list")
}

fn Polyphase.outputs(self, input: [Fraction], count: Size) -> List<Fraction> {
  List.filled_by(count, n => {
    start = n / @rows.size * @inputs_per_cycle
    weighted_sum(@rows[n % @rows.size], input, start).over(@denominator)
  })
}

fn weighted_sum(row: [Term], input: [Fraction], start: Int) -> Fraction {
  var total = Fraction(0)
  for term in row {
    if input.get(start + term.offset) is some(sample) {
      total = total.add(sample.times(term.weight))
    }
  }

  total
}
