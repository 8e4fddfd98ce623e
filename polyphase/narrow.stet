// The fast way to run a table, in machine integers. If a weight or a sample doesn't fit, it gives
// up before it has computed any output, and leaves the work to big integers.

part of polyphase

type NarrowTerm { offset: Offset, weight: Int }

// Samples that are written over one denominator.
type NarrowInput { numerators: List<Int>, denominator: Int } where denominator >= 1

fn Polyphase.narrow_outputs(self, input: [Fraction], count: Size) -> List<Fraction>? {
  claim if result is some(samples) {
    samples.size == count and every n, sample in samples { @is_output(sample, input, n) }
  }

  claim @has_worked_for(if result is none { 0 } else { count })
  claim if @is_narrow_for(input) { result is not none }

  var rows = List<List<NarrowTerm>>()
  for phase, row in @rows {
    invariant rows.size == phase and every done in 0..phase { narrows(rows[done], @rows[done]) }

    rows.push(try narrow_row(row))
  }

  narrow = try narrow_input(input)
  denominator = @denominator.mul_int(narrow.denominator)

  var outputs = List<Fraction>()
  for n in 0..count {
    invariant outputs.size == n
      and every done, sample in outputs { @is_output(sample, input, done) }
    invariant @has_worked_for(n)

    (phase, start) = (n % rows.size, n / rows.size * @inputs_per_cycle)
    (from, to) = terms_on_input(@rows[phase], start, input.size)
    total = narrow_sum(rows[phase][from..to], narrow.numerators, start)
    outputs.push(Fraction.of_big(total, denominator))
    proof narrow_output(self, outputs[n], rows[phase], from, to, narrow, input, n)
  }

  outputs
}

fn narrow_sum(row: [NarrowTerm], input: [Int], start: Int) -> Integer {
  claim result.value() == narrow_dot(row, input, start)
  claim products_computed() <= row.size

  var total: i128 = 0
  for at, term in row {
    product = narrow_product(term.weight, input[start + term.offset])
    total = total.checked_add(product) else {
      so_far = Integer.from_i128(total).add(Integer.from_i128(product))
      return so_far.add(large_sum(row[at + 1..], input, start))
    }
  }

  Integer.from_i128(total)
}

// Adds up the rest of a row, once the total has outgrown 128 bits.
fn large_sum(row: [NarrowTerm], input: [Int], start: Int) -> Integer {
  claim result.value() == narrow_dot(row, input, start)
  claim products_computed() <= row.size

  var total = Integer.from_int(0)
  for term in row {
    total = total.add(Integer.from_i128(narrow_product(term.weight, input[start + term.offset])))
  }

  total
}

fn narrow_product(weight: Int, sample: Int) -> i128 { i128(weight) * i128(sample) }

fn narrow_row(row: [Term]) -> List<NarrowTerm>? {
  claim if result is some(narrow) { narrows(narrow, row) }
  claim if row.all(term => fits(term.weight.value())) { result is not none }

  var terms = List<NarrowTerm>()
  for term in row {
    terms.push(NarrowTerm { offset: term.offset, weight: try term.weight.to_int() })
  }

  terms
}

fn narrow_input(input: [Fraction]) -> NarrowInput? {
  claim if result is some(narrow) { narrow.holds(input) }
  claim every multiple: Int {
    if fit_over(input, multiple) { result is not none }
  }

  denominator = try narrow_denominator(input)
  var numerators = List<Int>()
  for sample in input { numerators.push(try narrow_numerator(sample, denominator)) }
  NarrowInput { numerators, denominator }
}

fn narrow_denominator(input: [Fraction]) -> Int? {
  claim if result is some(common) {
    every sample in input { sample.denominator.value() <= common }
  }

  claim every multiple: Int {
    if fit_over(input, multiple) { result is some(common) and 1 <= common <= multiple }
  }

  var common = 1
  for sample in input {
    invariant common >= 1 and every multiple: Int {
      if fit_over(input, multiple) { divides(common, multiple) }
    }

    own = try sample.denominator.to_int()
    prove every multiple: Int {
      if fit_over(input, multiple) { divides(common * (own / common.gcd(own)), multiple) }
    } by {
      divisors.machine_gcd_agrees(common, own)
      divisors.least_common_multiple(common, own, multiple)
    }

    if common % own != 0 { common = try common.checked_mul(own / common.gcd(own)) }
  }

  common
}

fn narrow_numerator(sample: Fraction, denominator: Int) -> Int? {
  claim if result is some(numerator) { sample.stands_for(numerator, denominator) }
  claim if denominator >= 1
      and sample.denominator.value() <= denominator
      and fits(sample.numerator.value() * (denominator / sample.denominator.value())) {
    result is not none
  }

  own = try sample.denominator.to_int()
  if denominator % own != 0 { panic("a common denominator is a multiple of each") }
  (try sample.numerator.to_int()).checked_mul(denominator / own)
}
