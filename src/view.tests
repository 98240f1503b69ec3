import math { pi }
import ./lattice { Point }
import ./ruler { Position }
import ./samples { dome, grid, star }
import ./sketches { Recipe }
import ./stages { plan_of, vault_of }
import ./wedge { Tenths }

// How many times `ray` the eye is from the triangle, if it's in the way.
fn distance_to(triangle: [Location; 3], eye: Location, ray: Location) -> F64? {
  [a, b, c] = triangle
  normal = (b - a).cross(c - a)
  if normal.dot(ray).abs() < 1e-9 { return none }
  distance = normal.dot(a - eye) / normal.dot(ray)
  hit = eye + ray.scale(distance)
  is_inside = [(a, b), (b, c), (c, a)].all(((p, q)) => (q - p).cross(hit - p).dot(normal) > 1e-9)
  if is_inside { distance } else { none }
}

// Returns how many facets were painted.
fn check_painting_order(vault: Vault, tier_height: F64 = usual_tier_height) -> Int {
  corners = corners_of(vault, tier_height)
  eye = Camera.under(corners).eye
  patches = visible_patches(vault, corners, eye, tier_height)
  for i, near in patches {
    for later in patches[i + 1..] {
      [a, b, c, d] = later.facet.corners
      for triangle in [[a, b, c], [a, c, d]] {
        if distance_to(triangle, eye, near.facet.middle() - eye) is some(distance) {
          expect distance < 1
        }
      }
    }
  }

  patches.size
}

test "no facet is painted over one that is in front of it" {
  vault =
    vault_of(each("{star}", "{star}rise F C\nlevel C A\nrise O A", "{grid}rise B F G\nrise B H G"))
  expect check_painting_order(vault) > 30
}

test "a random vault is painted from back to front" (recipe: Recipe) {
  sketch = sketches.solvable(recipe) else return
  expect check_painting_order(vault_of(sketch.text())) > 0
}

test "a random vault is painted from back to front, whatever its proportions" (
  recipe: Recipe,
  edge: Tenths,
  tier: Tenths,
) {
  sketch = sketches.solvable(recipe) else return
  expect check_painting_order(vault_of(sketch.text()), F64(tier) / F64(edge)) > 0
}

test "the view has a size's proportions, and nothing else of it" {
  vault = vault_of("{star}rise F C\nlevel C A")
  usual = draw(vault, none).body.xml()
  expect draw(vault, Scale { edge: 200, tier: 270 }).body.xml() == usual
  expect draw(vault, Scale { edge: 270, tier: 200 }).body.xml() != usual
}

test "the facets reach the highest corner, whatever the proportions" {
  (vault, tier_height) = (vault_of("{star}rise F C\nlevel C A"), each(1e-4, 0.5, 1e4))
  corners = corners_of(vault, tier_height)
  patches = visible_patches(vault, corners, Camera.under(corners).eye, tier_height)
  heights = patches.flat_map(patch => patch.facet.corners.map(corner => corner.z))
  expect heights.max() == 2 * tier_height and corners.map(corner => corner.z).max() == heights.max()
  expect heights.all(height => height >= 0)
}

test "east is on the right and north at the top, and higher things are farther away" {
  camera = Camera.under([vec3(-1.0, -1.0, 0.0), vec3(1.0, 1.0, 0.0)])
  expect camera.project(vec3(0.0, 0.0, 0.0)).length() < 1e-9
  expect camera.project(vec3(0.0, 1.0, 0.0)).y < 0
  expect 0 < camera.project(vec3(1.0, 0.0, 1.0)).x < camera.project(vec3(1.0, 0.0, 0.0)).x
}

test "the whole star isn't turned, and a slice of it is" {
  expect facing_turn(vault_of(star).plan) == 0
  expect facing_turn(vault_of("{star.replace("symmetry 8", "symmetry 1")}mirror E").plan) == 6
}

// Writes out the whole dome with no symmetry, but for the cells whose middles are cut away.
fn dome_without(is_cut: fn(Position) -> Bool) -> Vault {
  whole = plan_of(dome)
  var text = "symmetry 1\n", names = List<Text>()
  for i, vertex in whole.vertices {
    names.push(if vertex.at == lattice.origin { "O" } else { "P{i}" })
    if names[i] != "O" { text.add("point {names[i]} = O {walk_to(vertex.at)}\n") }
  }

  for cell in whole.cells {
    [a, _, c, _] = whole.corner_points(cell)
    if is_cut(a.position().mix(c.position(), 0.5)) { continue }
    outline = if whole.first_angle(cell) == 2 { "square" } else { "rhombus" }
    text.add("{outline} {cell.corners.map(corner => names[corner]).join(" ")}\n")
  }

  vault_of(text)
}

fn walk_to(at: Point) -> Text {
  legs = [
    (at.east, "E ", "W "),
    (at.northeast, "NE ", "SW "),
    (at.north, "N ", "S "),
    (at.northwest, "NW ", "SE "),
  ]
  legs
    .map(((halves, on, back)) => (if halves > 0 { on } else { back }).repeat(halves.abs() / 2))
    .join("")
}

test "a dome with a doorway in its east side is seen as its plan is" {
  expect facing_turn(dome_without(at => at.x > 6.5 and at.y.abs() < 2).plan) == 0
}

// Looks out from the center just past each corner, which is where any gap would begin. Cells that
// touch the center are left out.
fn is_surrounded(cells: [List<Position>]) -> Bool {
  sides = cells
    .filter(cell => ruler.sides(cell).any(side => side[0].cross(side[1]) < -1e-9))
    .flat_map(cell => ruler.sides(cell))
  not sides.is_empty() and sides.all(side => {
    ray = side[0].rotate(vec2(1.0, 1e-6))
    sides.any(([from, to]) => from.cross(to) > 0 and from.cross(ray) > 0 and ray.cross(to) > 0)
  })
}

fn expect_right_way_up(vault: Vault) {
  positions = vault.plan.vertices.map(vertex => vertex.at.position())
  shown = corners_of(vault, usual_tier_height).map(corner => corner.xy())
  if is_surrounded(vault.plan.cells.map(cell => cell.corners.map(corner => positions[corner]))) {
    expect shown == positions
  } else {
    // It's turned by whole eighths, so it can be off by a sixteenth, whose tangent is 0.414.
    expect shown.sum(at => at.x).abs() <= -0.415 * shown.sum(at => at.y) + 1e-6
  }
}

test "a vault is turned to face the eye just when it doesn't go all the way around" (
  recipe: Recipe,
) {
  sketch = sketches.solvable(recipe) else return
  expect_right_way_up(vault_of(sketch.text()))
}

type Spread = Int where 1 <= it <= 6
type Radius = Int where 0 <= it <= 8

// Few sketches are both lopsided and whole, so this cuts anything from a doorway to three quarters
// out of the dome. The cut's bearing and its spread to each side are in sixteenths of a turn.
test "a cut dome is turned just when the cut leaves a direction open" (
  bearing: sketches.Sixteenths,
  spread: Spread,
  kept: Radius,
) {
  angle = F64(bearing) * pi / 8
  expect_right_way_up(dome_without(at => {
    at.length() > F64(kept)
      and at.dot(vec2(angle.cos(), angle.sin())) > at.length() * (F64(spread) * pi / 8).cos()
  }))
}

test "half a dome faces the eye, even if its crown is whole" {
  kept = each(0.0, 1.0)
  expect facing_turn(dome_without(at => at.y < 0 and at.length() > kept).plan) == 4
}

test "the same part is lighter on the side that faces the sun" {
  part = Part { kind: niches.Kind { form: :cove, angle: 2 }, tier: 1, corner: 0 }
  square = [vec2(0.0, 0.0), vec2(1.0, 0.0), vec2(1.0, 1.0), vec2(0.0, 1.0)]
  facing_west = surface.facets(Part { ..part, corner: 1 }, square, usual_tier_height)[0]
  facing_east = surface.facets(Part { ..part, corner: 3 }, square, usual_tier_height)[0]
  expect color_of(part, facing_west).g > 2 * color_of(part, facing_east).g
}

test "from far below, the facets fill the whole plan" (recipe: Recipe) {
  sketch = sketches.solvable(recipe) else return
  vault = vault_of(sketch.text())
  corners = corners_of(vault, usual_tier_height)
  patches = visible_patches(vault, corners, vec3(0.0, 0.0, -1e6), usual_tier_height)
  seen = patches.sum(patch => area(patch.facet.corners.map(corner => corner.xy())))
  expect (seen - sketch.tiles.values().sum(tile => area(tile))).abs() < 1e-6
}

fn area(corners: [Vec2<F64>]) -> F64 {
  (corners[2] - corners[0]).cross(corners[3] - corners[1]) / 2
}
