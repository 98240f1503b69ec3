// The proof that a plan is within a span just when its two ends are.
part of scale

proof fn only_the_ends_matter(extent: Extent, vertices: [Vertex], axis: Direction, span: Int) {
  require extent.is_around(vertices.map(vertex => vertex.at), axis)
  claim every edge: Int {
    if edge > 0 {
      exceeds_along(vertices, axis, edge, span)
        == is_too_far(extent.low.exact(), extent.high.exact(), edge, span)
    }
  }

  prove every edge: Int, a: Reach, b: Reach {
    if edge > 0
        and is_at_most(extent.low.exact(), a)
        and is_at_most(b, extent.high.exact())
        and is_too_far(a, b, edge, span) {
      is_too_far(extent.low.exact(), extent.high.exact(), edge, span)
    }
  } by {
    wider_is_too_far(extent.low.exact(), a, b, extent.high.exact(), edge, span)
  }
}

proof fn wider_is_too_far(low: Reach, a: Reach, b: Reach, high: Reach, edge: Int, span: Int) {
  require edge > 0, is_at_most(low, a), is_at_most(b, high), is_too_far(a, b, edge, span)
  claim is_too_far(low, high, edge, span)

  whole = low.whole - a.whole + b.whole - high.whole
  roots = low.roots - a.roots + b.roots - high.roots
  a_sum_needs_a_positive(
    low.whole - a.whole,
    low.roots - a.roots,
    b.whole - high.whole,
    b.roots - high.roots,
  )
  a_sum_needs_a_positive(
    whole * edge,
    roots * edge,
    (high.whole - low.whole) * edge - 4 * span,
    (high.roots - low.roots) * edge,
  )
}
