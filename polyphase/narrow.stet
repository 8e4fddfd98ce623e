// The fast way to compute an output, in machine integers. It needs the samples to fit, and the
// weights of the output's phase.

part of polyphase

type NarrowTerm { offset: Offset, weight: Int }

// Samples that are written over one denominator.
type NarrowInput { numerators: List<Int>, denominator: Int } where denominator >= 1

// Returns output n, given its row, and that row's terms and the input in machine integers.
fn Polyphase.narrow_output(
  self,
  row: Row,
  terms: [NarrowTerm],
  narrow: NarrowInput,
  input: [Fraction],
  n: Size,
) -> Fraction {
  proved require row == @rows[n % @rows.size], narrows(terms, row.terms()), narrow.holds(input)

  claim @is_output(result, input, n)

  start = n / @rows.size * @inputs_per_cycle
  (from, to) = terms_on_input(row.terms(), start, input.size)
  total = narrow_sum(terms[from..to], narrow.numerators, start)
  sample = Fraction.of_big(total, row.denominator().mul_int(narrow.denominator))
  proof narrow_output_holds(self, sample, terms, from, to, narrow, input, n)
  sample
}

fn narrow_sum(terms: [NarrowTerm], input: [Int], start: Int) -> Integer {
  claim result.value() == narrow_dot(terms, input, start)
  claim products_computed() <= terms.size

  var total: i128 = 0
  for at, term in terms {
    product = narrow_product(term.weight, input[start + term.offset])
    total = total.checked_add(product) else {
      so_far = Integer.from_i128(total).add(Integer.from_i128(product))
      return so_far.add(large_sum(terms[at + 1..], input, start))
    }
  }

  Integer.from_i128(total)
}

// Adds up the rest of the terms, once the total has outgrown 128 bits.
fn large_sum(terms: [NarrowTerm], input: [Int], start: Int) -> Integer {
  claim result.value() == narrow_dot(terms, input, start)
  claim products_computed() <= terms.size

  var total = Integer.from_int(0)
  for term in terms {
    total = total.add(Integer.from_i128(narrow_product(term.weight, input[start + term.offset])))
  }

  total
}

fn narrow_product(weight: Int, sample: Int) -> i128 { i128(weight) * i128(sample) }

fn narrowed(terms: [Term]) -> List<NarrowTerm>? {
  claim if result is some(narrow) { narrows(narrow, terms) }
  claim if terms.all(term => fits(term.weight.value())) { result is not none }

  var narrow = List<NarrowTerm>()
  narrow.reserve(terms.size)
  for term in terms {
    narrow.push(NarrowTerm { offset: term.offset, weight: try term.weight.to_int() })
  }

  narrow
}

fn narrow_input(input: [Fraction]) -> NarrowInput? {
  claim if result is some(narrow) { narrow.holds(input) }
  claim every multiple: Int {
    if fit_over(input, multiple) { result is not none }
  }

  denominator = try narrow_denominator(input)
  var numerators = List<Int>()
  for sample in input { numerators.push(try narrow_numerator(sample, denominator)) }
  NarrowInput { numerators, denominator }
}

fn narrow_denominator(input: [Fraction]) -> Int? {
  claim if result is some(common) {
    every sample in input { sample.denominator.value() <= common }
  }

  claim every multiple: Int {
    if fit_over(input, multiple) { result is some(common) and 1 <= common <= multiple }
  }

  var common = 1
  for sample in input {
    invariant common >= 1 and every multiple: Int {
      if fit_over(input, multiple) { divides(common, multiple) }
    }

    own = try sample.denominator.to_int()
    prove every multiple: Int {
      if fit_over(input, multiple) { divides(common * (own / common.gcd(own)), multiple) }
    } by {
      divisors.machine_gcd_agrees(common, own)
      divisors.least_common_multiple(common, own, multiple)
    }

    if common % own != 0 { common = try common.checked_mul(own / common.gcd(own)) }
  }

  common
}

fn narrow_numerator(sample: Fraction, denominator: Int) -> Int? {
  claim if result is some(numerator) { sample.stands_for(numerator, denominator) }
  claim if denominator >= 1
      and sample.denominator.value() <= denominator
      and fits(sample.numerator.value() * (denominator / sample.denominator.value())) {
    result is not none
  }

  own = try sample.denominator.to_int()
  if denominator % own != 0 { panic("a common denominator is a multiple of each") }
  (try sample.numerator.to_int()).checked_mul(denominator / own)
}
