// The proof that a plan is within a span just when its two ends are.
part of scale

spec fn is_at_most(a: Reach, b: Reach) -> Bool {
  opaque

  not is_positive(a.whole - b.whole, a.roots - b.roots)
}

// Some vertex is at each end, and none is beyond either.
spec fn Extent.is_around(self, vertices: [Vertex], axis: Direction) -> Bool {
  (any vertex in vertices { vertex.at.exact().reach(axis) == @low.exact() })
    and (any vertex in vertices { vertex.at.exact().reach(axis) == @high.exact() })
    and every vertex in vertices {
      is_at_most(@low.exact(), vertex.at.exact().reach(axis))
        and is_at_most(vertex.at.exact().reach(axis), @high.exact())
    }
}

proof fn only_the_ends_matter(extent: Extent, vertices: [Vertex], axis: Direction, span: Int) {
  require extent.is_around(vertices, axis)
  claim every edge: Int {
    if edge > 0 {
      exceeds_along(vertices, axis, edge, span)
        == is_too_far(extent.low.exact(), extent.high.exact(), edge, span)
    }
  }

  prove every edge: Int, a: Reach, b: Reach {
    if edge > 0
        and is_at_most(extent.low.exact(), a)
        and is_at_most(b, extent.high.exact())
        and is_too_far(a, b, edge, span) {
      is_too_far(extent.low.exact(), extent.high.exact(), edge, span)
    }
  } by {
    wider_is_too_far(extent.low.exact(), a, b, extent.high.exact(), edge, span)
  }
}

proof fn wider_is_too_far(low: Reach, a: Reach, b: Reach, high: Reach, edge: Int, span: Int) {
  require edge > 0, is_at_most(low, a), is_at_most(b, high), is_too_far(a, b, edge, span)
  claim is_too_far(low, high, edge, span)

  whole = low.whole - a.whole + b.whole - high.whole
  roots = low.roots - a.roots + b.roots - high.roots
  a_sum_needs_a_positive(
    low.whole - a.whole,
    low.roots - a.roots,
    b.whole - high.whole,
    b.roots - high.roots,
  )
  a_sum_needs_a_positive(
    whole * edge,
    roots * edge,
    (high.whole - low.whole) * edge - 4 * span,
    (high.roots - low.roots) * edge,
  )
}

proof fn order_carries_over(a: Reach, b: Reach) {
  claim is_at_most(a, a) and (is_at_most(a, b) or is_at_most(b, a))
  claim is_at_most(b, a) == not is_positive(b.whole - a.whole, b.roots - a.roots)
  claim every c: Reach {
    if is_at_most(a, b) and is_at_most(b, c) { is_at_most(a, c) }
  } by {
    a_sum_needs_a_positive(
      a.whole - b.whole,
      a.roots - b.roots,
      b.whole - c.whole,
      b.roots - c.roots,
    )
  }

  claim every c: Reach {
    if is_at_most(c, a) and is_at_most(a, b) { is_at_most(c, b) }
  } by {
    a_sum_needs_a_positive(
      c.whole - a.whole,
      c.roots - a.roots,
      a.whole - b.whole,
      a.roots - b.roots,
    )
  }
}

// Of a + b√2 and c + d√2. With the negated sum, that's three numbers that add up to 0, and two of
// them have whole parts on the same side of 0.
proof fn a_sum_needs_a_positive(a: Int, b: Int, c: Int, d: Int) {
  claim if is_positive(a + c, b + d) { is_positive(a, b) or is_positive(c, d) }

  (e, f) = (-a - c, -b - d)
  alike_terms_add(a, b, c, d)
  alike_terms_add(a, b, e, f)
  alike_terms_add(c, d, e, f)
}

// When a and c are on the same side of 0, and a + b√2 and c + d√2 are at most 0, so is their sum.
// It's below 0 if either of them is.
proof fn alike_terms_add(a: Int, b: Int, c: Int, d: Int) {
  claim if (a > 0) == (c > 0) and not is_positive(a, b) and not is_positive(c, d) {
    not is_positive(a + c, b + d)
      and (is_positive(-a - c, -b - d) or not (is_positive(-a, -b) or is_positive(-c, -d)))
  }

  if a > 0 and c > 0 and not is_positive(a, b) and not is_positive(c, d) {
    products_keep_order(a, -b, c, -d)
  }

  if a <= 0 and c <= 0 and not is_positive(a, b) and not is_positive(c, d) {
    products_keep_order(-a, max(b, 0), -c, max(d, 0))
  }
}

proof fn products_keep_order(a: Int, b: Int, c: Int, d: Int) {
  require a >= 0, b >= 0, c >= 0, d >= 0
  claim if a * a <= 2 * b * b and c * c <= 2 * d * d { a * c <= 2 * b * d }
  claim if a * a >= 2 * b * b and c * c >= 2 * d * d { a * c >= 2 * b * d }

  mul_nonnegative(a, c)
  if a * a <= 2 * b * b and c * c <= 2 * d * d { mul_monotonic(c * c, 2 * d * d, 2 * b * b) }

  if a * a >= 2 * b * b and c * c >= 2 * d * d {
    // One factor is made smaller, and then the other.
    mul_monotonic(2 * b * b, a * a, c * c)
    mul_monotonic(2 * d * d, c * c, 2 * b * b)
  }
}
