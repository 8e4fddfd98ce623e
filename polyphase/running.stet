// Runs a table on samples. Each output comes straight from the input, so none is computed in vain.

part of polyphase

// Returns `input.size * rate` samples, rounded up.
pub fn Polyphase.run(self, input: [Fraction]) -> List<Fraction> {
  claim @starts_to_give(input, result)
  claim result.size == (input.size * @rows.size).ceil_div(@inputs_per_cycle)
  claim @has_worked_for(result.size)
  claim if @is_narrow_for(input) { weighted_sum never called }

  @outputs(input, @output_size(input.size))
}

// Like `run`, but goes on to the last output that reads one of the input's samples, so all that
// would follow is 0.
pub fn Polyphase.run_with_tail(self, input: [Fraction]) -> List<Fraction> fails TooLarge {
  spec usual_size = (input.size * @rows.size).ceil_div(@inputs_per_cycle)

  claim if fails {
    usual_size > 1 << 48 or @can_sound_beyond(input.size, 1 << 48)
  }

  claim if succeeds { @starts_to_give(input, result) }
  claim if succeeds {
    result.size >= usual_size and @is_done_after(input, result.size)
  }

  claim if succeeds {
    result.size == usual_size or @can_sound_at(input.size, result.size - 1)
  }

  claim if succeeds { @has_worked_for(result.size) }
  claim if @is_narrow_for(input) { weighted_sum never called }

  count = max(@output_size(input.size), @reach(input.size))
  proof done_after_reads(self, input, count)
  if count > Size.max_items() { fail TooLarge {} }
  @outputs(input, count)
}

// Returns how many outputs there are, up to the last that reads a sample of the input.
fn Polyphase.reach(self, input_size: Size) -> Size fails TooLarge {
  claim if succeeds { @reads_none_after(result, 0, input_size) }
  claim if succeeds { result == 0 or @can_sound_at(input_size, result - 1) }
  claim if fails { @can_sound_beyond(input_size, 1 << 56) }

  // An earlier sample is done with before the one that's a cycle after it.
  first = max(0, input_size - @inputs_per_cycle)
  var count: Size = 0
  for m in first..input_size {
    // The count is never too long.
    invariant count == 0 or @can_sound_at(input_size, count - 1)

    // It's long enough for the samples so far.
    invariant @reads_none_after(count, first, m)

    proof last_output_moves(self, input_size, m)
    last = @last_outputs.get(m % @inputs_per_cycle) else continue
    end = last + i128(m / @inputs_per_cycle) * i128(@rows.size) + 1
    if end > count { count = Size.of(end) else fail TooLarge {} }
  }

  proof last_cycle_is_enough(self, count, input_size)
  count
}

// Returns the last output that reads each input of cycle 0, leaving out those that none reads.
fn last_outputs_of(inputs_per_cycle: Factor, rows: [Row]) -> LastOutputs {
  proved require rows.size >= 1

  claim are_last_outputs(result, inputs_per_cycle, rows)

  var lasts = LastOutputs()
  for phase, row in rows {
    invariant are_readers(lasts, inputs_per_cycle, rows)
    invariant every done in 0..phase {
      are_noted(lasts, inputs_per_cycle, rows.size, done, rows[done].terms())
    }

    for at, term in row.terms() {
      invariant are_readers(lasts, inputs_per_cycle, rows)
      invariant every done in 0..phase {
        are_noted(lasts, inputs_per_cycle, rows.size, done, rows[done].terms())
      }

      invariant are_noted(lasts, inputs_per_cycle, rows.size, phase, row.terms()[..at])

      cycle = -term.offset.floor_div(inputs_per_cycle)
      output = i128(cycle) * i128(rows.size) + i128(phase)
      proof term_is_read(inputs_per_cycle, rows, phase, at, cycle)
      edit last = lasts.get_or_insert(cycle * inputs_per_cycle + term.offset, output)
      last = max(last, output)
    }
  }

  lasts
}

fn Polyphase.output_size(self, input_size: Size) -> Size {
  size = input_size.mul_div(@rows.size, @inputs_per_cycle, :ceiling)
  size else panic("the output is too long for a list")
}

fn Polyphase.outputs(self, input: [Fraction], count: Size) -> List<Fraction> {
  claim result.size == count and @starts_to_give(input, result)
  claim @has_worked_for(count)
  claim if @is_narrow_for(input) { weighted_sum never called }

  narrow = narrow_input(input)
  var outputs = List<Fraction>()
  outputs.reserve(count)
  for n in 0..count {
    invariant outputs.size == n
      and every done, sample in outputs { @is_output(sample, input, done) }
    invariant @has_worked_for(n)

    if narrow is some(samples) and @row_for(n).narrow() is some(terms) {
      outputs.push(@narrow_output(terms, samples, input, n))
    } else {
      outputs.push(@wide_output(input, n))
    }
  }

  prove every x: Signal {
    every y: Signal {
      if x.is_list(input) and @turns(x, y) { y.starts_with(outputs) }
    }
  } by {
    outputs_start(self, input, outputs, x, y)
  }

  outputs
}

fn Polyphase.wide_output(self, input: [Fraction], n: Size) -> Fraction {
  claim @is_output(result, input, n)

  (row, start) = (@row_for(n), n / @rows.size * @inputs_per_cycle)
  (from, to) = terms_on_input(row.terms(), start, input.size)
  total = weighted_sum(row.terms()[from..to], input, start)
  sample = total.over(row.denominator())
  prove every x: Signal {
    if x.is_list(input) {
      sample.stands_for(@total(x.numerators, 0, n), @below(n) * x.denominator)
    }
  } by {
    dot_on_input(row.terms(), from, to, x.numerators, start)
    wide_output_holds(self, sample, total, x, n)
  }

  sample
}

// Returns the range of the terms that read a sample of the input. The others meet the silence
// around it, and on a short input they may be nearly all of a long filter.
fn terms_on_input(terms: [Term], start: Int, input_size: Size) -> (Size, Size) {
  proved require is_newest_first(terms)

  claim are_on_input(terms, result.0, result.1, start, input_size)

  // Most outputs are far from both ends of the input, and need no search.
  if terms is [newest, .., oldest]
      and start + newest.offset < input_size
      and start + oldest.offset >= 0 {
    return (0, terms.size)
  }

  (count_from(terms, input_size - start), count_from(terms, -start))
}

fn weighted_sum(terms: [Term], input: [Fraction], start: Int) -> Fraction {
  claim every x: Signal {
    if x.is_list(input) {
      result.stands_for(dot(terms, x.numerators, start), x.denominator)
    }
  }

  claim products_computed() <= terms.size

  var total = Fraction(0)
  for at, term in terms {
    invariant every x: Signal {
      if x.is_list(input) {
        total.stands_for(dot(terms[..at], x.numerators, start), x.denominator)
      }
    }

    sample = input[start + term.offset]
    product = sample.times(term.weight)
    spec before = total
    total = total.add(product)
    prove every x: Signal {
      if x.is_list(input) {
        total.stands_for(dot(terms[..at + 1], x.numerators, start), x.denominator)
      }
    } by {
      adds_product(
        total,
        before,
        product,
        sample,
        term.weight.value(),
        dot(terms[..at], x.numerators, start),
        x.at(start + term.offset),
        x.denominator,
      )
    }
  }

  total
}
