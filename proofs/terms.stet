// Facts about a list of terms, whatever row or table it's from.

part of polyphase

// Whether the products are the terms, with each weight multiplied by the factor.
spec fn scales(products: [Term], terms: [Term], factor: Int) -> Bool {
  products.size == terms.size and every at in 0..products.size {
    products[at].offset == terms[at].offset
      and products[at].weight.value() == factor * terms[at].weight.value()
  }
}

proof fn dot_scales(products: [Term], terms: [Term], factor: Int, input: [Int], start: Int) {
  require scales(products, terms, factor)

  claim dot(products, input, start) == factor * dot(terms, input, start)

  if products.size > 0 {
    dot_scales(products[..products.size - 1], terms[..products.size - 1], factor, input, start)
  }
}

proof fn every_dot_scales(products: [Term], terms: [Term], factor: Int) {
  require scales(products, terms, factor)

  claim every w: Window {
    dot(products, w.input, w.start) == factor * dot(terms, w.input, w.start)
  } by {
    dot_scales(products, terms, factor, w.input, w.start)
  }
}

proof fn dot_of_silence(terms: [Term], input: [Int], start: Int) {
  require every term in terms { not (0 <= start + term.offset < input.size) }

  claim dot(terms, input, start) == 0
}

spec fn has_no_repeats(terms: [Term]) -> Bool {
  every later in 0..terms.size {
    every at in 0..later { terms[at].offset != terms[later].offset }
  }
}

proof fn weight_of_term(terms: [Term], at: Int) {
  require is_newest_first(terms), 0 <= at < terms.size

  claim weight_at(terms, terms[at].offset) == terms[at].weight.value()

  earlier = terms[..terms.size - 1]
  if at < earlier.size { weight_of_term(earlier, at) }
}

proof fn weight_has_term(terms: [Term], offset: Int) {
  require is_newest_first(terms)

  claim weight_at(terms, offset) == 0 or any term in terms {
    term.offset == offset and term.weight.value() == weight_at(terms, offset)
  }
}

proof fn one_term_per_weight(terms: [Term], offset: Int) {
  require is_newest_first(terms), has_no_zeros(terms)

  claim terms.count(term => term.offset == offset) == Int(weight_at(terms, offset) != 0)

  if terms.last() is some(oldest) { one_term_per_weight(terms[..terms.size - 1], offset) }
}

proof fn any_term_gives_size(terms: [Term]) {
  require has_no_zeros(terms)

  claim (total_size(terms) == 0) == (terms.size == 0)

  if terms.size > 0 { any_term_gives_size(terms[..terms.size - 1]) }
}

spec fn shifts(later: [Term], terms: [Term], distance: Int) -> Bool {
  later.size == terms.size and every at in 0..terms.size {
    later[at].offset == terms[at].offset + distance and later[at].weight == terms[at].weight
  }
}

// Whether each term of one list has a match in the other, this far along.
spec fn covers(terms: [Term], other: [Term], distance: Int) -> Bool {
  every term in terms {
    any twin in other {
      twin.offset == term.offset + distance and twin.weight.value() == term.weight.value()
    }
  }
}

spec fn has_weights_of(later: [Term], terms: [Term], distance: Int) -> Bool {
  every at: Position { weight_at(later, at.n + distance) == weight_at(terms, at.n) }
}

proof fn term_has_twin(terms: [Term], other: [Term], distance: Int, at: Int) {
  require is_newest_first(terms), has_no_zeros(terms), is_newest_first(other), 0 <= at < terms.size
  require weight_at(other, terms[at].offset + distance) == weight_at(terms, terms[at].offset)

  claim any twin in other {
    twin.offset == terms[at].offset + distance and twin.weight.value() == terms[at].weight.value()
  }
}

proof fn covering_terms_shift(later: [Term], terms: [Term], distance: Int) {
  require is_newest_first(later), is_newest_first(terms)
  require covers(terms, later, distance), covers(later, terms, -distance)

  claim shifts(later, terms, distance)

  if terms.last() is some(oldest) {
    oldest.weight.equals_by_value(later[later.size - 1].weight)
    covering_terms_shift(later[..later.size - 1], terms[..terms.size - 1], distance)
  }
}

// A filter can be written as a list of terms in just one way.
proof fn same_weights_shift(later: [Term], terms: [Term], distance: Int) {
  require is_newest_first(later), has_no_zeros(later), is_newest_first(terms), has_no_zeros(terms)
  require has_weights_of(later, terms, distance)

  claim shifts(later, terms, distance)

  prove every at, term in terms {
    any twin in later {
      twin.offset == term.offset + distance and twin.weight.value() == term.weight.value()
    }
  } by {
    term_has_twin(terms, later, distance, at)
  }

  prove every at, term in later {
    any twin in terms {
      twin.offset == term.offset - distance and twin.weight.value() == term.weight.value()
    }
  } by {
    term_has_twin(later, terms, -distance, at)
  }

  covering_terms_shift(later, terms, distance)
}
