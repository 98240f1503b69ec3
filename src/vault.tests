import ./ruler { place, shape_key }
import ./samples { grid, room, star }
import ./sketches
import ./stages { vault_of }

// The elevation of each named point, in the order that they were given.
fn elevations(vault: Vault) -> List<Elevation> {
  List.filled_by(vault.plan.wedge.points.size, point => {
    vault.elevation(vault.plan.find_vertex(point) else panic("every point is a corner"))
  })
}

test "unmarked edges climb toward the center, and only the base is fixed" {
  found = elevations(vault_of(star))
  expect found.map(elevation => elevation.height) == [1, 1, 1, 0, 0, 0]
  expect found.map(elevation => elevation.is_free()) == [true, true, true, true, true, false]
}

test "a height is inferred from markings that don't touch it" {
  // The square climbs two tiers from F to A by way of C, so it has to by way of D.
  lone = star.replace("symmetry 8", "symmetry 1")
  expect elevations(vault_of("{lone}rise F C A"))[4]
    == Elevation { height: 1, lowest: 1, highest: 1 }
}

test "a marking may make a point hang below the base" {
  expect elevations(vault_of("{grid}rise B F G\nrise B H G"))[0].height == -2
}

// The model knows the star by hand. Its points are on four rings, counted from the center.
const rings = [0, 1, 1, 2, 2, 3]

// The star's five kinds of edge, each from its outer end to its inner one.
table StarEdge | outer: Str | inner: Str | outer_ring: Int {
  spoke        | "A"        | "O"        | 1
  left_side    | "C"        | "B"        | 2
  right_side   | "C"        | "A"        | 2
  left_tip     | "F"        | "C"        | 3
  right_tip    | "F"        | "D"        | 3
}

table Marking | fewest: Int | most: Int {
  unmarked    | 0           | 1
  level       | 0           | 0
  inward      | 1           | 1
  outward     | -1          | -1
}

fn marked_star(markings: [Marking]) -> Text {
  lines = StarEdge.all.map(edge => match markings[Int(edge)] {
    :unmarked => "# {edge.name}"
    :level => "level {edge.outer} {edge.inner}"
    :inward => "rise {edge.outer} {edge.inner}"
    :outward => "rise {edge.inner} {edge.outer}"
  })

  star + lines.join("\n")
}

fn modeled_solutions(markings: [Marking]) -> List<[Int; 4]> {
  var found = List<[Int; 4]>()
  for i in 0..7 * 7 * 7 {
    by_ring = [i % 7 - 3, i / 7 % 7 - 3, i / 49 - 3, 0]
    is_solution = StarEdge.all.all(edge => {
      climb = by_ring[edge.outer_ring - 1] - by_ring[edge.outer_ring]
      markings[Int(edge)].fewest <= climb <= markings[Int(edge)].most
    })

    if is_solution { found.push(by_ring) }
  }

  found
}

test "every way to mark the star agrees with trying every height" {
  for combination in 0..1024 {
    markings = StarEdge.all.map(edge => Marking.all[combination / 4.pow(Int(edge)) % 4])
    text = marked_star(markings)
    solutions = modeled_solutions(markings)
    if solutions.is_empty() {
      expect vault_of(text) fails Refusal { .. }
      continue
    }

    found = elevations(vault_of(text))
    expect solutions.any(
      by_ring => rings.map(ring => by_ring[ring]) == found.map(each => each.height)
    )
    for point, ring in rings {
      expect found[point].lowest == solutions.map(by_ring => by_ring[ring]).min()
      expect found[point].highest == solutions.map(by_ring => by_ring[ring]).max()
    }
  }
}

fn codes(vault: Vault, cell: Cell) -> List<Text> {
  vault.parts(cell).map(part => "{part.kind.code()}/{part.tier}").sorted()
}

test "the star's cells get the parts that its markings call for" {
  vault = vault_of("{star}rise A O\nlevel A C B\nrise F C\nrise F D")
  expect codes(vault, vault.plan.cells[0]) == ["N45/2"]
  expect codes(vault, vault.plan.cells[1]) == ["B90/1"]
}

// Copies are found here from where the cells are, and not from the wedge's cell that they came
// from.
test "cells that the symmetry swaps have matching parts" (
  markings: [Marking; 5],
  is_mirrored: Bool,
) {
  text = marked_star(markings).replace("symmetry 8", "symmetry {each(4, 8)}")

  // Some markings contradict each other, and make no vault.
  vault = vault_of(if is_mirrored { "{text}\nmirror E" } else { text }) catch _ { return }
  plan = vault.plan
  for cell in plan.cells {
    expect vault.parts(cell).sum(part => part.kind.form.halves) == 2
    for motion in plan.wedge.symmetry.motions() {
      place = Set.of(plan.corner_points(cell).map(corner => motion.apply(corner)))
      image = plan.cells.first_where(other => Set.of(plan.corner_points(other)) == place)
        else panic("the plan is symmetrical")
      expected =
        codes(vault, cell).map(code => if motion.is_mirrored { mirror_code(code) } else { code })
      expect codes(vault, image) == expected
    }
  }
}

test "copies have equal heights and matching parts, for every symmetry, mirror line and center" {
  for sketch in sketches.every_layout().filter_map(sketches.solvable) {
    vault = vault_of(sketch.text())
    positions = vault.plan.vertices.map(vertex => vertex.at.position())
    for vertex, at in positions {
      for image in sketch.copies([at]) {
        other = positions.find_where(other => place(other) == place(image[0]))
          else panic("the plan is symmetrical")
        expect vault.elevation(other) == vault.elevation(vertex)
      }
    }

    by_shape = Map.of(vault.plan.cells, cell => {
      (shape_key(cell.corners.map(corner => positions[corner])), codes(vault, cell))
    })

    for cell in vault.plan.cells {
      own = codes(vault, cell)
      for image in sketch.copies(cell.corners.map(corner => positions[corner])) {
        is_mirrored = ruler.degrees_at(image, 0) < 0
        expect by_shape[shape_key(image)]
          == if is_mirrored { own.map(code => mirror_code(code)) } else { own }
      }
    }
  }
}

fn mirror_code(code: Str) -> Text {
  if code.starts_with("C45") { code.replace("C45", "C135") } else { code.replace("C135", "C45") }
}

// Marks edges of a real plan at random, and leaves out each marking that's refused. The result is
// judged by positions and heights alone, so this covers the repeating and the headings too.
test "every copy of a marking holds, and no other side drops toward the center" (
  picks: [(u8, u8, Bool); 8],
) {
  var text: Text = room
  given = wedge.parse(text)
  for (cell, side, is_rising) in picks {
    corners = given.cells[Int(cell) % given.cells.size].corners
    from = given.points[corners[side % 4]].name
    to = given.points[corners[(side % 4 + if side < 128 { 1 } else { 3 }) % 4]].name
    longer = "{text}{if is_rising { "rise" } else { "level" }} {from} {to}\n"
    _ = vault_of(longer) catch _ { continue }
    text = longer
  }

  vault = vault_of(text)
  plan = vault.plan
  var marked = Set<(Int, Int)>()
  for mark in plan.wedge.marks {
    for motion in plan.wedge.symmetry.motions() {
      from = plan.vertex_at[motion.apply(given.points[mark.from].at)]
      to = plan.vertex_at[motion.apply(given.points[mark.to].at)]
      expect climb(vault, from, to) == if mark.slope is :rising { 1 } else { 0 }
      marked.extend([(Int(from), Int(to)), (Int(to), Int(from))])
    }
  }

  for cell in plan.cells {
    for i in 0..4 {
      (from, to) = (cell.corners[i], cell.corners[(i + 1) % 4])
      nearing =
        plan.vertices[from].at.position().length() - plan.vertices[to].at.position().length()
      expect climb(vault, from, to).abs() <= 1
      expect marked.has((from, to)) or F64(climb(vault, from, to)) * nearing > -1e-9
    }
  }
}

fn climb(vault: Vault, from: Size, to: Size) -> Int {
  vault.elevation(to).height - vault.elevation(from).height
}
