// Runs a table on samples. Each output comes straight from the input, so none is computed in vain.

part of polyphase

// Returns `input.size * rate` samples, rounded up.
pub fn Polyphase.run(self, input: [Fraction]) -> List<Fraction> {
  claim @starts_to_give(input, result)
  claim result.size == (input.size * @rows.size).ceil_div(@inputs_per_cycle)
  claim @has_worked_for(result.size)
  claim if @is_narrow_for(input) { weighted_sum never called }

  @outputs(input, @output_size(input.size))
}

// Like `run`, but goes on to the last output that reads one of the input's samples, so all that
// would follow is 0.
pub fn Polyphase.run_with_tail(self, input: [Fraction]) -> List<Fraction> fails TooLarge {
  spec usual_size = (input.size * @rows.size).ceil_div(@inputs_per_cycle)

  claim if fails {
    usual_size > 1 << 48 or @can_sound_beyond(input.size, 1 << 48)
  }

  claim if succeeds { @starts_to_give(input, result) }
  claim if succeeds {
    result.size >= usual_size and @is_done_after(input, result.size)
  }

  claim if succeeds {
    result.size == usual_size or @can_sound_at(input.size, result.size - 1)
  }

  claim if succeeds { @has_worked_for(result.size) }
  claim if @is_narrow_for(input) { weighted_sum never called }

  count = max(@output_size(input.size), @reach(input.size))
  proof done_after_reads(self, input, count)
  if count > Size.max_items() { fail TooLarge {} }
  @outputs(input, count)
}

fn Polyphase.output_size(self, input_size: Size) -> Size {
  size = input_size.mul_div(@rows.size, @inputs_per_cycle, :ceiling)
  size else panic("the output is too long for a list")
}

fn Polyphase.outputs(self, input: [Fraction], count: Size) -> List<Fraction> {
  claim result.size == count and @starts_to_give(input, result)
  claim @has_worked_for(count)
  claim if @is_narrow_for(input) { weighted_sum never called }

  narrow = narrow_input(input)
  var outputs = List<Fraction>()
  outputs.reserve(count)
  for n in 0..count {
    invariant outputs.size == n
      and every done, sample in outputs { @is_output(sample, input, done) }
    invariant @has_worked_for(n)

    row = @row_for(n)
    if narrow is some(samples) and row.narrow() is some(terms) {
      outputs.push(@narrow_output(row, terms, samples, input, n))
    } else {
      outputs.push(@wide_output(row, input, n))
    }
  }

  prove every x: Signal {
    every y: Signal {
      if x.is_list(input) and @turns(x, y) { y.starts_with(outputs) }
    }
  } by {
    outputs_start(self, input, outputs, x, y)
  }

  outputs
}

// Returns the range of the terms that read a sample of the input. The others meet the silence
// around it, and on a short input they may be nearly all of a long filter.
fn terms_on_input(terms: [Term], start: Int, input_size: Size) -> (Size, Size) {
  proved require is_newest_first(terms)

  claim are_on_input(terms, result.0, result.1, start, input_size)

  // Most outputs are far from both ends of the input, and need no search.
  if terms is [newest, .., oldest]
      and start + newest.offset < input_size
      and start + oldest.offset >= 0 {
    return (0, terms.size)
  }

  (count_from(terms, input_size - start), count_from(terms, -start))
}
