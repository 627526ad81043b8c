// Rational numbers, for claims. Each value has only one form, so a proof can put one in place of
// another that's equal. That can't be proved of a Fraction, since big's gcd has no claims.
part proofs/ratio

pub spec type Ratio { pub readonly top: Int, pub readonly bottom: Int }
  claim @bottom > 0 and lowest(@top, @bottom) == Terms { top: @top, bottom: @bottom }

spec data Terms { top: Int, bottom: Int }

// Reduces a fraction by Euclid's algorithm.
spec fn lowest(top: Int, bottom: Int) -> Terms {
  opaque

  decreases max(bottom, 0)
  claim result.bottom > 0
  claim if bottom > 0 { result.top * bottom == top * result.bottom }

  if bottom <= 0 { return Terms { top: 0, bottom: 1 } }
  whole = top.floor_div(bottom)
  rest = top.floor_mod(bottom)
  if rest == 0 { return Terms { top: whole, bottom: 1 } }
  flipped = lowest(bottom, rest)
  Terms { top: whole * flipped.top + flipped.bottom, bottom: flipped.top }
}

pub spec fn ratio(top: Int, bottom: Int) -> Ratio {
  opaque

  claim result.bottom > 0
  claim if bottom > 0 { result.top * bottom == top * result.bottom }

  terms = lowest(top, bottom)
  if bottom > 0 { lowest_is_unique(terms.top, terms.bottom, top, bottom) }
  Ratio { top: terms.top, bottom: terms.bottom }
}

pub spec fn Ratio.plus(self, other: Ratio) -> Ratio {
  opaque
  ratio(@top * other.bottom + other.top * @bottom, @bottom * other.bottom)
}

pub spec fn Ratio.times(self, other: Ratio) -> Ratio {
  opaque
  ratio(@top * other.top, @bottom * other.bottom)
}

// One minus this number.
pub spec fn Ratio.complement(self) -> Ratio {
  opaque
  ratio(@bottom - @top, @bottom)
}
