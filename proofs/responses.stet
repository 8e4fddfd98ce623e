// Why the responses to impulses list each of a table's weights just once.

part of polyphase

// Whether the samples are what an impulse at position m gives, leaving out the zeros.
spec fn Polyphase.is_response(self, output: [Sample], m: Int) -> Bool {
  output.all(sample => @is_weight(sample, m)) and every at: Position {
    output.count(sample => sample.at == at.n) == Int(@weight(at.n, m) != 0)
  }
}

spec fn Polyphase.is_weight(self, sample: Sample, m: Int) -> Bool {
  @weight(sample.at, m) != 0 and sample.value.stands_for(@weight(sample.at, m), @below(sample.at))
}

// Whether every sample that's listed is one of the table's weights.
spec fn Polyphase.lists_only_weights(self, responses: Responses) -> Bool {
  every m, output in responses { output.all(sample => @is_weight(sample, m)) }
}

spec fn Polyphase.is_tried(self, cell: Move) -> Bool { 0 <= cell.inputs <= @inputs_per_cycle }

spec fn times_listed(responses: Responses, cell: Move) -> Int {
  if responses.get(cell.inputs) is some(output) {
    output.count(sample => sample.at == cell.outputs)
  } else {
    0
  }
}

spec fn Polyphase.offset_of(self, cell: Move) -> Int {
  cell.inputs - cell.outputs.floor_div(@rows.size) * @inputs_per_cycle
}

spec fn Polyphase.is_term_for(self, cell: Move, phase: Int, term: Term) -> Bool {
  cell.outputs.floor_mod(@rows.size) == phase and term.offset == @offset_of(cell)
}

spec fn Polyphase.terms_for(self, cell: Move, terms: [Term]) -> Int {
  terms.count(term => term.offset == @offset_of(cell))
}

// Whether the responses list the weights of the first so many phases, and no others.
spec fn Polyphase.lists_phases(self, responses: Responses, phases: Int) -> Bool {
  every cell: Move {
    phase = cell.outputs.floor_mod(@rows.size)
    terms = if phase < phases { @terms_for(cell, @rows[phase].terms()) } else { 0 }
    if @is_tried(cell) { times_listed(responses, cell) == terms }
  }
}

spec fn Polyphase.adds_terms(
  self,
  after: Responses,
  before: Responses,
  phase: Int,
  terms: [Term],
) -> Bool {
  every cell: Move {
    new = if cell.outputs.floor_mod(@rows.size) == phase { @terms_for(cell, terms) } else { 0 }
    if @is_tried(cell) {
      times_listed(after, cell) == times_listed(before, cell) + new
    }
  }
}

// Whether one term has been added, for the impulses before position `until`.
spec fn Polyphase.adds_term(
  self,
  after: Responses,
  before: Responses,
  phase: Int,
  term: Term,
  until: Int,
) -> Bool {
  every cell: Move {
    new = Int(@is_term_for(cell, phase, term) and cell.inputs < until)
    if @is_tried(cell) {
      times_listed(after, cell) == times_listed(before, cell) + new
    }
  }
}

proof fn one_cell_per_cycle(table: Polyphase, phase: Int, term: Term, cycle: Int, at: Int) {
  require 0 <= phase < table.rows.size, at == cycle * table.inputs_per_cycle + term.offset

  claim every cell: Move {
    (table.is_term_for(cell, phase, term) and at <= cell.inputs < at + table.inputs_per_cycle)
      == (cell.outputs == cycle * table.rows.size + phase and cell.inputs == at)
  }
}

proof fn responses_are_complete(table: Polyphase, responses: Responses, sorted: [Sample], m: Int) {
  require 0 <= m <= table.inputs_per_cycle, is_permutation(sorted, responses.get(m) else [])
  require table.lists_only_weights(responses), table.lists_phases(responses, table.rows.size)

  claim table.is_response(sorted, m)

  prove every at: Position {
    sorted.count(sample => sample.at == at.n) == Int(table.weight(at.n, m) != 0)
  } by {
    cell = Move { outputs: at.n, inputs: m }
    (cycle, phase) = (at.n.floor_div(table.rows.size), at.n.floor_mod(table.rows.size))
    one_term_per_weight(table.rows[phase].terms(), table.offset_of(cell))
  }
}
