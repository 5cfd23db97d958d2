// What follows from adding in rounds of pairs. sum_error.stet has the error.

part of lognum

pub proof fn paired_is_at_least_each(terms: [LogNum]) {
  decreases terms.size
  claim every i in 0..terms.size { terms[i] <= paired_sum(terms) }

  if terms.size <= 1024 {
    folded_is_at_least_each(terms)
  } else {
    spec half = terms.size / 2
    paired_is_at_least_each(terms[..half])
    paired_is_at_least_each(terms[half..])
  }
}

pub proof fn folded_is_at_least_each(terms: [LogNum]) {
  decreases terms.size
  claim every i in 0..terms.size { terms[i] <= folded_sum(terms) }

  if terms.size > 1 { folded_is_at_least_each(folded(terms)) }
}

pub proof fn zeros_sum_to_zero(terms: [LogNum]) {
  require every i in 0..terms.size { terms[i] == zero }
  decreases terms.size
  claim paired_sum(terms) == zero

  if terms.size > 1024 {
    zeros_sum_to_zero(terms[..terms.size / 2])
    zeros_sum_to_zero(terms[terms.size / 2..])
  } else if terms.size > 1 {
    zeros_sum_to_zero(folded(terms))
  }
}

pub proof fn rounds_are_bit_width(count: Size) {
  decreases count
  claim rounds_of_pairs(count) == max(count - 1, 0).bit_width()

  if count > 1 { rounds_are_bit_width(count.ceil_div(2)) }
}
