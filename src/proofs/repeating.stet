// Terms for what's true partway through repeating a wedge.
part of plan

// `seen` has the sorted corners of just these cells.
spec fn is_noted(cells: [Cell], seen: Set<List<Int>>) -> Bool {
  every key: List<Int> {
    seen.has(key) == (key.is_sorted() and any cell in cells { is_permutation(cell.corners, key) })
  }
}

proof fn stay_different(cells: [Cell], reordered: [Cell]) {
  require are_different(cells), is_permutation(cells, reordered)
  claim are_different(reordered)
}

spec fn Plan.are_as_given(self, sides: Sides) -> Bool {
  every ends, edge in sides {
    ends == edge.ends() and edge.slope is none and @is_as_given(edge)
  }
}

spec fn surround(sides: Sides, corners: [Int; 4]) -> Bool {
  [a, b, c, d] = corners
  sides.has(unordered(a, b))
    and sides.has(unordered(b, c))
    and sides.has(unordered(c, d))
    and sides.has(unordered(d, a))
}

spec fn Plan.surround_copy(self, sides: Sides, original: wedge.Cell, motion: Motion) -> Bool {
  every corners: [Int; 4] {
    if @carries_cell(motion, original, corners) { surround(sides, corners) }
  }
}

spec fn Plan.has_only_marks(self) -> Bool {
  every edge in @edges { edge.slope is not none and @is_as_given(edge) }
}

// Each marking that has been seen is said by one of the edges.
spec fn are_meant(edges: [Edge], seen: Set<(Slope?, (Int, Int))>) -> Bool {
  every meaning in seen {
    any edge in edges { edge.meaning() == meaning }
  }
}
