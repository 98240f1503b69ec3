// The proof that exact reaches have an order, so that some points have a least and a greatest.
part of extent

pub spec fn is_at_most(a: Reach, b: Reach) -> Bool {
  opaque

  not is_positive(a.whole - b.whole, a.roots - b.roots)
}

// Some point is at each end, and none is beyond either.
pub spec fn Extent.is_around(self, points: [Point], axis: Direction) -> Bool {
  (any point in points { point.exact().reach(axis) == @low.exact() })
    and (any point in points { point.exact().reach(axis) == @high.exact() })
    and every point in points {
      is_at_most(@low.exact(), point.exact().reach(axis))
        and is_at_most(point.exact().reach(axis), @high.exact())
    }
}

proof fn order_carries_over(a: Reach, b: Reach) {
  claim is_at_most(a, a) and (is_at_most(a, b) or is_at_most(b, a))
  claim is_at_most(b, a) == not is_positive(b.whole - a.whole, b.roots - a.roots)
  claim every c: Reach {
    if is_at_most(a, b) and is_at_most(b, c) { is_at_most(a, c) }
  } by {
    a_sum_needs_a_positive(
      a.whole - b.whole,
      a.roots - b.roots,
      b.whole - c.whole,
      b.roots - c.roots,
    )
  }

  claim every c: Reach {
    if is_at_most(c, a) and is_at_most(a, b) { is_at_most(c, b) }
  } by {
    a_sum_needs_a_positive(
      c.whole - a.whole,
      c.roots - a.roots,
      a.whole - b.whole,
      a.roots - b.roots,
    )
  }
}

// Of a + b√2 and c + d√2. With the negated sum, that's three numbers that add up to 0, and two of
// them have whole parts on the same side of 0.
pub proof fn a_sum_needs_a_positive(a: Int, b: Int, c: Int, d: Int) {
  claim if is_positive(a + c, b + d) { is_positive(a, b) or is_positive(c, d) }

  (e, f) = (-a - c, -b - d)
  alike_terms_add(a, b, c, d)
  alike_terms_add(a, b, e, f)
  alike_terms_add(c, d, e, f)
}

// When a and c are on the same side of 0, and a + b√2 and c + d√2 are at most 0, so is their sum.
// It's below 0 if either of them is.
proof fn alike_terms_add(a: Int, b: Int, c: Int, d: Int) {
  claim if (a > 0) == (c > 0) and not is_positive(a, b) and not is_positive(c, d) {
    not is_positive(a + c, b + d)
      and (is_positive(-a - c, -b - d) or not (is_positive(-a, -b) or is_positive(-c, -d)))
  }

  if a > 0 and c > 0 and not is_positive(a, b) and not is_positive(c, d) {
    products_keep_order(a, -b, c, -d)
  }

  if a <= 0 and c <= 0 and not is_positive(a, b) and not is_positive(c, d) {
    products_keep_order(-a, max(b, 0), -c, max(d, 0))
  }
}

proof fn products_keep_order(a: Int, b: Int, c: Int, d: Int) {
  require a >= 0, b >= 0, c >= 0, d >= 0
  claim if a * a <= 2 * b * b and c * c <= 2 * d * d { a * c <= 2 * b * d }
  claim if a * a >= 2 * b * b and c * c >= 2 * d * d { a * c >= 2 * b * d }

  mul_nonnegative(a, c)
  if a * a <= 2 * b * b and c * c <= 2 * d * d { mul_monotonic(c * c, 2 * d * d, 2 * b * b) }

  if a * a >= 2 * b * b and c * c >= 2 * d * d {
    // One factor is made smaller, and then the other.
    mul_monotonic(2 * b * b, a * a, c * c)
    mul_monotonic(2 * d * d, c * c, 2 * b * b)
  }
}
