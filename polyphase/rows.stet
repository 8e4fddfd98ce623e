// The filter for one phase of a table.

part of polyphase

// Most of an upsampled table's rows are silent, and those take no memory of their own.
type Row { sounding: Box<SoundingRow>? }

// A row's weights are its terms' over its denominator, in lowest terms. Each row has its own, since
// one that suited every phase could be as long as all of theirs put together. The terms are listed
// newest first, with no offset twice and no weight of 0.
type SoundingRow {
  terms: List<Term>,
  denominator: Integer,
  narrow: List<NarrowTerm>?,  // The same terms in machine integers, if they fit.
}
  claim @terms.size > 0 and @denominator.value() > 0
  claim is_newest_first(@terms) and has_no_zeros(@terms)
  claim if is_big_gcd_right() { are_lowest_terms(@terms, @denominator.value()) }
  claim is_narrow_form(@narrow, @terms)

// A term's weight is a whole number, which its row's denominator hasn't divided yet. So whatever is
// worked out from `terms` alone still has to be divided, and only a `row` is a whole filter.
data Term { offset: Offset, weight: Integer }

const silent_denominator = Integer.from_int(1)

fn Row.terms(self) -> [Term] {
  claim is_newest_first(result) and has_no_zeros(result)

  if @sounding is some(sounding) { sounding.terms } else { [] }
}

fn Row.denominator(self) -> read Integer {
  claim result.value() > 0
  claim if is_big_gcd_right() { are_lowest_terms(@terms(), result.value()) }

  if @sounding is some(sounding) { sounding.denominator } else { silent_denominator }
}

fn Row.narrow(self) -> [NarrowTerm]? {
  claim if result is some(narrow) { narrows(narrow, @terms()) }
  claim if @terms().all(term => fits(term.weight.value())) { result is not none }

  some(sounding) = @sounding else return []
  if sounding.narrow is some(narrow) { narrow[..] } else { none }
}

// Cancels any factor that's common to the weights and the denominator.
fn Row.new(take terms: List<Term>, take denominator: Integer) -> Row {
  proved require denominator.value() > 0, is_newest_first(terms), has_no_zeros(terms)

  claim result.stands_for(old terms, (old denominator).value())

  common = common_factor(terms, denominator)
  if integers.is_one(common) { return as_row(terms, denominator) }

  (smaller, below) = (divided(terms, common), integers.divide_exactly(denominator, common))
  proof every_dot_scales(terms, smaller, common.value())
  proof divided_is_lowest(terms, denominator.value(), smaller, below.value(), common.value())
  as_row(smaller, below)
}

// Returns the row of numbers that have no factor to cancel.
fn as_row(take terms: List<Term>, take denominator: Integer) -> Row {
  proved require denominator.value() > 0, is_newest_first(terms), has_no_zeros(terms)
  proved require if is_big_gcd_right() { are_lowest_terms(terms, denominator.value()) }

  claim result.terms() == old terms
    and (result.terms().size == 0 or result.denominator() == old denominator)

  if terms.is_empty() { return silent_row() }
  narrow = narrowed(terms)
  Row { sounding: Box.of(SoundingRow { terms, denominator, narrow }) }
}

fn common_factor(terms: [Term], denominator: Integer) -> Integer {
  proved require denominator.value() > 0

  claim result.value() >= 0 and holds_common_factors(result.value(), terms, denominator.value())

  var common = copy denominator
  for term in terms {
    if integers.is_one(common) { return common }
    proof gcd_holds_common_factors(common.value(), term.weight.value(), terms, denominator.value())
    common = integers.gcd(common, term.weight)
  }

  common
}

fn divided(terms: [Term], divisor: Integer) -> List<Term> {
  claim scales(terms, result, divisor.value())

  terms.map(term => Term {
    offset: term.offset,
    weight: integers.divide_exactly(term.weight, divisor),
  })
}

// Returns the row that passes one input sample on unchanged.
fn copy_of(offset: Offset) -> Row {
  claim copies(result, offset) and result.is_in_lowest_terms()

  as_row([Term { offset, weight: Integer.from_int(1) }], Integer.from_int(1))
}

fn silent_row() -> Row { Row { sounding: none } }

fn Row.negated(self) -> Row {
  claim scales(result.terms(), @terms(), -1) and result.denominator() == @denominator()

  terms = @terms().map(term => Term { offset: term.offset, weight: term.weight.neg() })
  proof opposite_is_lowest(terms, self)
  as_row(terms, @denominator())
}

fn Row.weight_of(self, term: Term) -> Fraction { Fraction.of_big(term.weight, @denominator()) }

fn without_zeros(take terms: List<Term>) -> List<Term> {
  claim every w: Window {
    dot(result, w.input, w.start) == dot(old terms, w.input, w.start)
  }

  claim has_no_zeros(result)
  claim if is_newest_first(old terms) { is_newest_first(result) }
  claim if has_no_repeats(old terms) { has_no_repeats(result) }

  terms.retain(term => not term.weight.is_zero())
  terms
}

// Returns how many terms are at `offset` or newer. They're the first ones.
fn count_from(terms: [Term], offset: Int) -> Size {
  proved require is_newest_first(terms)

  claim result <= terms.size
    and every at, term in terms { (at < result) == (term.offset >= offset) }

  terms.partition_point(term => term.offset >= offset)
}
