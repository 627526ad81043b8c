// What a Series stands for. Each claim is about every way to read one as a number, since
// multiplying by x^w is then just another reading.
part of draw

spec fn read_term(sum: Int, coefficient: Integer, reading: Reading) -> Int {
  coefficient.value() * reading.less(sum).reciprocal()
}

spec fn read_terms(terms: [MapEntry<Int, Integer>], reading: Reading) -> Int {
  terms.sum(term => read_term(term.key, term.value, reading))
}

spec fn are_scaled(
  scaled: [MapEntry<Int, Integer>],
  terms: [MapEntry<Int, Integer>],
  scale: Int,
) -> Bool {
  scaled.size == terms.size and every at, term in terms {
    scaled[at].key == term.key and scaled[at].value.value() == term.value.value() * scale
  }
}

proof fn terms_scale(
  scaled: [MapEntry<Int, Integer>],
  terms: [MapEntry<Int, Integer>],
  scale: Int,
  reading: Reading,
) {
  require are_scaled(scaled, terms, scale)
  decreases terms.size
  claim read_terms(scaled, reading) == scale * read_terms(terms, reading)

  if not terms.is_empty() { terms_scale(scaled[1..], terms[1..], scale, reading) }
}

spec fn read_row(row: Map<Int, Integer>, reading: Reading) -> Int {
  opaque
  read_terms(row.entry_list(), reading)
}

// The row of z^d, read as a number.
spec fn Series.read(self, d: Int, reading: Reading) -> Int {
  if 0 <= d < @rows.size { read_row(@rows[d], reading) } else { 0 }
}

// The row of z^d in this series times a factor.
spec fn Series.read_times(self, factor: Factor, d: Int, reading: Reading) -> Int {
  factor.scale * @read(d, reading)
    + factor.misses() * (@read(d - 1, reading.less(factor.weight)) - @read(d - 1, reading))
}

spec fn Series.is_product(self, other: Series, factor: Factor) -> Bool {
  opaque
  @rows.size == other.rows.size and every d in 0..@rows.size {
    every reading: Reading { @read(d, reading) == other.read_times(factor, d, reading) }
  }
}

// Whether this is first + amount × second.
spec fn Series.is_sum(self, first: Series, second: Series, amount: Int) -> Bool {
  opaque
  @rows.size == first.rows.size and every d in 0..@rows.size {
    every reading: Reading {
      @read(d, reading) == first.read(d, reading) + amount * second.read(d, reading)
    }
  }
}

spec fn Series.is_one(self) -> Bool {
  every d in 0..@rows.size {
    every reading: Reading {
      @read(d, reading) == if d == 0 { reading.reciprocal() } else { 0 }
    }
  }
}

// The rows below z^count, read as one number.
spec fn Series.read_below(self, count: Int, reading: Reading) -> Int {
  if count <= 0 { 0 } else { @read_below(count - 1, reading) + @read(count - 1, reading) }
}

spec fn empty_factor(weight: Int) -> Factor { Factor { weight, hits: 0, scale: 1 } }

spec fn holding_factor(weight: Int, chance: Fraction) -> Factor {
  Factor { weight, hits: chance.top.value(), scale: chance.bottom.value() }
}
