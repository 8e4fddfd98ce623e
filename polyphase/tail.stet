// Finds where the tail ends. A table notes the last output that reads each input of its cycle, so
// that a run needn't look through every row.

part of polyphase

// For each input of cycle 0 that's ever read, the position of the last output that reads it.
type LastOutputs = Map<Int, i128>

// Returns the last output that reads each input of cycle 0, leaving out those that none reads.
fn last_outputs_of(inputs_per_cycle: Factor, rows: [Row]) -> LastOutputs {
  proved require rows.size >= 1

  claim are_last_outputs(result, inputs_per_cycle, rows)

  var lasts = LastOutputs()
  for phase, row in rows {
    invariant are_readers(lasts, inputs_per_cycle, rows)
    invariant every done in 0..phase {
      are_noted(lasts, inputs_per_cycle, rows.size, done, rows[done].terms())
    }

    for at, term in row.terms() {
      invariant are_readers(lasts, inputs_per_cycle, rows)
      invariant every done in 0..phase {
        are_noted(lasts, inputs_per_cycle, rows.size, done, rows[done].terms())
      }

      invariant are_noted(lasts, inputs_per_cycle, rows.size, phase, row.terms()[..at])

      cycle = -term.offset.floor_div(inputs_per_cycle)
      output = i128(cycle) * i128(rows.size) + i128(phase)
      proof term_is_read(inputs_per_cycle, rows, phase, at, cycle)
      edit last = lasts.get_or_insert(cycle * inputs_per_cycle + term.offset, output)
      last = max(last, output)
    }
  }

  lasts
}

// Returns how many outputs there are, up to the last that reads a sample of the input.
fn Polyphase.reach(self, input_size: Size) -> Size fails TooLarge {
  claim if succeeds { @reads_none_after(result, 0, input_size) }
  claim if succeeds { result == 0 or @can_sound_at(input_size, result - 1) }
  claim if fails { @can_sound_beyond(input_size, 1 << 56) }

  // An earlier sample is done with before the one that's a cycle after it.
  first = max(0, input_size - @inputs_per_cycle)
  var count: Size = 0
  for m in first..input_size {
    // The count is never too long.
    invariant count == 0 or @can_sound_at(input_size, count - 1)

    // It's long enough for the samples so far.
    invariant @reads_none_after(count, first, m)

    proof last_output_moves(self, input_size, m)
    last = @last_outputs.get(m % @inputs_per_cycle) else continue
    end = last + i128(m / @inputs_per_cycle) * i128(@rows.size) + 1
    if end > count { count = Size.of(end) else fail TooLarge {} }
  }

  proof last_cycle_is_enough(self, count, input_size)
  count
}
