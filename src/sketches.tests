// Makes up wedges at random, and keeps a record of what each one means. Like the ruler, it shares
// no code with the program, so tests can judge the program by it.
import math { pi }
import random { Rng }
import vectors { vec2 }
import ./ruler { Place, Position, place, shape_key }

const compass = "E ENE NE NNE N NNW NW WNW W WSW SW SSW S SSE SE ESE"
const no_limit = Int.max_value()

// The center is halfway along this walk from O.
pub table Center | walk: Str {
  origin         | ""
  other_corner   | "E E"
  in_edge        | "E"
  in_square      | "E N"
  in_rhombus     | "E NE"
  in_octagon     | "E NE N NW"
}

pub type Folds = Int where it is 1 | 2 | 4 | 8
pub type Sixteenths = Int where 0 <= it < 16

pub data Recipe { folds: Folds, mirror: Sixteenths?, center: Center, seed: u32 }

// One recipe for each symmetry, with each mirror line or none, around each center.
pub fn every_layout() -> List<Recipe> {
  var recipes = List<Recipe>()
  for folds in [Folds(1), 2, 4, 8] {
    for center in Center.all {
      for line in 0..=8 {
        mirror: Sixteenths? = if line < 8 { line + 8 * (recipes.size % 2) } else { none }
        recipes.push(Recipe { folds, mirror, center, seed: u32(recipes.size) })
      }
    }
  }

  recipes
}

pub data WrittenCell { line: Int, names: List<Text> }
pub data WrittenMark { line: Int, from: Text, to: Text, climb: Int }
pub data WrittenHeight { line: Int, name: Text, height: Int }

pub data Sketch {
  recipe: Recipe,
  lines: List<Text> = [],
  points: Map<Text, Position> = Map(),
  cells: List<WrittenCell> = [],
  marks: List<WrittenMark> = [],
  heights: List<WrittenHeight> = [],
  tiles: Map<List<Place>, List<Position>> = Map(),  // The whole plan's cells, counterclockwise.
}

// A wedge whose copies fit together, with nothing marked. Returns none if the recipe's symmetry
// can't have that center, as eight copies can't be put around the middle of a square.
fn unmarked(recipe: Recipe) -> Sketch? {
  var sketch = blank(recipe), rng = random.new(recipe.seed)
  for _ in 0..=rng.below(12) { sketch.grow(edit rng) }
  if sketch.cells.is_empty() { none } else { sketch }
}

// The same wedge with some markings that can all hold.
pub fn solvable(recipe: Recipe) -> Sketch? {
  var sketch = try unmarked(recipe), rng = random.new(~recipe.seed)
  for _ in 0..rng.below(12) {
    var longer = copy sketch
    longer.mark_path(edit rng)
    if longer.climbs().can_hold() { sketch = longer }
  }

  sketch
}

// That with a few more, which may make a contradiction.
pub fn marked(recipe: Recipe) -> Sketch? {
  var sketch = try solvable(recipe), rng = random.new(Int(recipe.seed) + 1)
  for _ in 0..rng.below(4) { sketch.mark_path(edit rng) }
  sketch
}

// The solvable wedge, with some heights that can all hold.
pub fn pinned(recipe: Recipe) -> Sketch? {
  var sketch = try solvable(recipe), rng = random.new(Int(recipe.seed) + 2)
  for _ in 0..=rng.below(3) { sketch.give_height(sketch.climbs(), edit rng) }
  sketch
}

// Here each height is picked without regard to the others, so two may clash.
pub fn carelessly_pinned(recipe: Recipe) -> Sketch? {
  var sketch = try solvable(recipe), rng = random.new(Int(recipe.seed) + 2)
  climbs = sketch.climbs()
  for _ in 0..rng.between(2, 5) { sketch.give_height(climbs, edit rng) }
  sketch
}

// Every side gets just one marking, which makes for longer contradictions.
pub fn fully_marked(recipe: Recipe) -> Sketch? {
  var sketch = try unmarked(recipe), rng = random.new(~recipe.seed)
  for cell in copy sketch.cells {
    for i in 0..4 {
      var ends = [cell.names[i], cell.names[(i + 1) % 4]]
      if sketch.marked_sides().has(shape_key(ends.map(name => sketch.points[name]))) { continue }
      rng.shuffle(edit ends)
      sketch.mark(ends, min(rng.below(3), 1))
    }
  }

  sketch
}

// A crooked grid of cells with some left out, whose every side is marked so that a few points hang
// down. It has far more openings, loose pieces and cells that only touch than the others do.
pub fn rugged(seed: u32) -> Sketch? {
  var sketch = blank(Recipe { folds: 1, mirror: none, center: :origin, seed })
  var rng = random.new(seed), heights = Map<Text, Int>()
  tips = List.filled_by(3, _ => Tip {
    x: rng.below(7),
    y: rng.below(7),
    height: rng.below(3),
    is_square: rng.below(2) == 0,
  })

  columns = List.filled_by(6, _ => 14 + 2 * rng.below(2))
  var row: List<Text> = ["O"]
  for x, u in columns { row.push(sketch.step(row[x], u)) }
  for y in 0..=6 {
    for x, name in row { heights[name] = height_among(tips, x, y) }
    v = 18 + 2 * rng.below(2)
    for x, u in columns {
      if y < 6 and rng.below(9) > 0 { sketch.add_cell(row[x], u, v, edit rng) }
    }

    row = row.map(name => sketch.step(name, v))
  }

  for cell in copy sketch.cells {
    for i in 0..4 {
      ends = [cell.names[i], cell.names[(i + 1) % 4]].sorted_by(name => heights[name])
      sketch.mark(ends, heights[ends[1]] - heights[ends[0]])
    }
  }

  if sketch.cells.is_empty() or not is_one_piece(sketch.tiles.keys()) { none } else { sketch }
}

// A hanging point of the grid. The tiers around it are squares or diamonds.
data Tip { x: Int, y: Int, height: Int, is_square: Bool }

fn height_among(tips: [Tip], x: Int, y: Int) -> Int {
  var height = 4
  for tip in tips {
    (across, along) = ((x - tip.x).abs(), (y - tip.y).abs())
    height =
      min(height, tip.height + if tip.is_square { max(across, along) } else { across + along })
  }

  height
}

// One of either kind.
pub fn varied(recipe: Recipe) -> Sketch? {
  if recipe.seed % 2 == 0 { rugged(recipe.seed) } else { solvable(recipe) }
}

pub table Fault | words: Str {
  overlap       | " overlaps "
  partial_edge  | " partway along an edge"
  in_pieces     | "nothing joins "
}

// The unmarked wedge, with one more cell put down nearby whether or not it fits.
pub fn careless(recipe: Recipe) -> (Sketch, List<Fault>)? {
  var sketch = try unmarked(recipe), rng = random.new(~recipe.seed)
  var start = rng.choice(sketch.points.keys()) else panic("it has points")
  for _ in 0..rng.below(5) { start = sketch.step(start, 2 * rng.below(8)) }
  u = 2 * rng.below(8)
  v = u + 2 * rng.between(1, 3)
  faults = sketch.faults_of(cell_at(sketch.points[start], u, v))
  sketch.add_cell(start, u, v, edit rng)
  (sketch, faults)
}

pub fn Sketch.text(self) -> Text { @lines.join("\n") }

// The same wedge, with a few more of its plan's cells written out.
pub fn Sketch.with_copies(self) -> Sketch {
  var sketch = copy self, rng = random.new(Int(@recipe.seed) + 3)
  for _ in 0..=rng.below(8) { sketch.write_copy(edit rng) }
  sketch
}

// The text, with a blank line for each cell that's a copy of one on an earlier line.
pub fn Sketch.text_without_copies(self) -> Text {
  var lines = copy @lines
  for cell in @cells {
    if @is_repeat(cell) { lines[cell.line - 1] = "" }
  }

  lines.join("\n")
}

pub fn Sketch.is_repeat(self, cell: WrittenCell) -> Bool {
  images = @copies(@outline(cell)).map(image => shape_key(image))
  @cells.any(other => other.line < cell.line and images.has(shape_key(@outline(other))))
}

// Every turn of these positions, and of their reflection.
pub fn Sketch.copies(self, shape: [Position]) -> List<List<Position>> {
  var shapes: List<List<Position>> = [copy shape]
  if @recipe.mirror is some(sixteenths) {
    along = unit(sixteenths)
    shapes.push(shape.map(at => along.scale(2 * at.dot(along)) - at))
  }

  shapes.flat_map(start => List.filled_by(@recipe.folds, fold => {
    start.map(at => at.rotate(unit(16 * fold / @recipe.folds)))
  }))
}

pub fn Sketch.are_copies(self, a: Position, b: Position) -> Bool {
  @copies([a]).any(image => place(image[0]) == place(b))
}

pub fn Sketch.outline(self, cell: WrittenCell) -> List<Position> {
  cell.names.map(name => @points[name])
}

// The corner that's farthest from the center, or of those, the first that a cell mentions.
pub fn Sketch.outermost(self) -> Text {
  @cells.flat_map(cell => cell.names).min_by(name => -(@points[name].length() * 1e6).round())
    else panic("it has cells")
}

pub fn Sketch.corners(self) -> Set<Place> { Set.of(@tiles.keys().flat_map(places => places)) }

pub fn Sketch.sides(self) -> Set<List<Place>> {
  Set.of(@tiles.values().flat_map(tile => ruler.sides(tile).map(side => shape_key(side))))
}

// Every copy of every marking: where it starts, where it ends and how far it climbs.
pub fn Sketch.marked_climbs(self) -> Set<(Place, Place, Int)> {
  var climbs = Set<(Place, Place, Int)>()
  for mark in @marks {
    for ends in @copies([@points[mark.from], @points[mark.to]]) {
      (from, to) = (place(ends[0]), place(ends[1]))
      climbs.extend([(from, to, mark.climb), (to, from, -mark.climb)])
    }
  }

  climbs
}

pub fn Sketch.marked_sides(self) -> Set<List<Place>> {
  Set.of(@marked_climbs().map(((from, to, _)) => [from, to].sorted()))
}

// The most that the plan may climb from each named corner to each other one.
pub data Climbs { names: List<Text>, most: List<List<Int>> }

pub fn Climbs.can_hold(self) -> Bool {
  every i in 0..@names.size { @most[i][i] >= 0 }
}

// The least and the most that one corner may be above another.
pub fn Climbs.range(self, name: Str, base: Str) -> (Int, Int) {
  from = @names.find(base) else panic("it's a corner")
  to = @names.find(name) else panic("it's a corner")
  (-@most[to][from], @most[from][to])
}

// Every vertex is a copy of a named one, so it's enough to try all the ways between those.
pub fn Sketch.climbs(self, only_marked: Bool = false) -> Climbs {
  (corners, marked_sides) = (@corners(), @marked_sides())
  (marked_climbs, sides) = (@marked_climbs(), @sides())
  names = @points.keys().filter(name => corners.has(place(@points[name])))
  positions = names.map(name => @points[name])
  var most = positions.map(from => positions.map(to => {
    var limit = if @are_copies(from, to) { 0 } else { no_limit }
    for climb in -1..=1 {
      if marked_climbs.has((place(from), place(to), climb)) { limit = min(limit, climb) }
    }

    side = shape_key([from, to])
    if only_marked or marked_sides.has(side) or not sides.has(side) { return limit }
    min(limit, if to.length() > from.length() + 1e-9 { 0 } else { 1 })
  }))

  for given in @heights {
    base = names.find(@outermost()) else panic("it's a corner")
    point = names.find(given.name) else panic("it's a corner")
    most[base][point] = min(most[base][point], given.height)
    most[point][base] = min(most[point][base], -given.height)
  }

  for via in 0..names.size {
    for from in 0..names.size {
      for to in 0..names.size {
        if most[from][via] == no_limit or most[via][to] == no_limit { continue }
        most[from][to] = min(most[from][to], most[from][via] + most[via][to])
        if from == to and most[from][to] < 0 { return Climbs { names, most } }
      }
    }
  }

  Climbs { names, most }
}

fn unit(sixteenths: Int) -> Position {
  angle = F64(sixteenths) * pi / 8
  vec2(angle.cos(), angle.sin())
}

fn word(sixteenths: Int) -> Text {
  compass.words().get(sixteenths % 16) else panic("there are 16")
}

fn blank(recipe: Recipe) -> Sketch {
  var sketch = Sketch { recipe, lines: ["symmetry {recipe.folds}"] }, half = vec2(0.0, 0.0)
  if recipe.mirror is some(sixteenths) { sketch.lines.push("mirror {word(sixteenths)}") }
  for step in recipe.center.walk.words() {
    half += unit(compass.words().list().find(step) else panic("it's a direction")).scale(0.5)
  }

  sketch.points["O"] = half.scale(-1)
  if recipe.center != :origin {
    sketch.points["Z"] = half
    sketch.lines.append(["point Z = O {recipe.center.walk}", "center O Z"])
  }

  sketch
}

// Tries the shapes in a random order at one of the wedge's corners, and adds the first that fits.
fn Sketch.grow(edit self, edit rng: Rng) {
  start = rng.choice(@cells.flat_map(cell => cell.names)) else "O"
  at = @points[start]
  var untried = cell_shapes()
  rng.shuffle(edit untried)
  for (u, v) in untried {
    cell = cell_at(at, u, v)
    if @faults_of(cell).is_empty() {
      @add_cell(start, u, v, edit rng)
      return
    }
  }
}

// Writes out any of the plan's cells that has a named corner.
fn Sketch.write_copy(edit self, edit rng: Rng) {
  var choices = List<(Text, Int, Int)>()
  for name, at in @points {
    for (u, v) in cell_shapes() {
      if @tiles.has(shape_key(cell_at(at, u, v))) { choices.push((name, u, v)) }
    }
  }

  (start, u, v) = rng.choice(choices) else panic("it has cells")
  @add_cell(start, u, v, edit rng)
}

// Each way that a cell's two sides can leave a corner, in sixteenths of a turn.
fn cell_shapes() -> List<(Int, Int)> {
  List.filled_by(24, i => (2 * (i % 8), 2 * (i % 8 + 1 + i / 8)))
}

fn cell_at(at: Position, u: Int, v: Int) -> List<Position> {
  [at, at + unit(u), at + unit(u) + unit(v), at + unit(v)]
}

// Writes the cell from any corner, and either way around. Its sides leave `start` by `u` and `v`.
fn Sketch.add_cell(edit self, start: Str, u: Int, v: Int, edit rng: Rng) {
  @tiles = @tiles_with(cell_at(@points[start], u, v))
  next = @step(start, u)
  around: List<Text> = [start, next, @step(next, v), @step(start, v)]
  (first, way) = (rng.below(4), 1 + 2 * rng.below(2))
  names = List.filled_by(4, i => around[(first + way * i) % 4])
  @lines.push("{if v - u == 4 { "square" } else { "rhombus" }} {names.join(" ")}")
  @cells.push(WrittenCell { line: @lines.size, names })
}

fn Sketch.tiles_with(self, cell: [Position]) -> Map<List<Place>, List<Position>> {
  var tiles = copy @tiles
  for image in @copies(cell) {
    tiles[shape_key(image)] = if ruler.degrees_at(image, 0) < 0 { image.reversed() } else { image }
  }

  tiles
}

// What would be wrong with adding the cell. The plan is symmetrical, so if it fits, its copies do.
fn Sketch.faults_of(self, cell: [Position]) -> List<Fault> {
  (tiles, own) = (@tiles_with(cell), shape_key(cell))
  var faults = List<Fault>()
  for places, tile in tiles {
    if places == own { continue }
    if ruler.do_overlap(tile, cell) {
      faults.push(:overlap)
    } else if ruler.meet_partway(tile, cell) {
      faults.push(:partial_edge)
    }
  }

  if faults.is_empty() and not is_one_piece(tiles.keys()) { faults.push(:in_pieces) }
  faults
}

fn is_one_piece(cells: [List<Place>]) -> Bool {
  var reached = Set.of(cells[0]), before = 0
  while reached.size > before {
    before = reached.size
    for cell in cells {
      if cell.any(corner => reached.has(corner)) { reached.extend(cell) }
    }
  }

  cells.all(cell => reached.has(cell[0]))
}

// Returns the name of the point that's one edge away, and adds it if it's new.
fn Sketch.step(edit self, from: Str, sixteenths: Int) -> Text {
  at = @points[from] + unit(sixteenths)
  for name, other in @points {
    if place(other) == place(at) { return name }
  }

  name = "P{@points.size}"
  @lines.push("point {name} = {from} {word(sixteenths)}")
  @points[name] = at
  name
}

// Marks up to three edges in a row. They may be sides of the wedge's cells, or of their copies.
fn Sketch.mark_path(edit self, edit rng: Rng) {
  sides = @sides()
  start = rng.choice(@cells.flat_map(cell => cell.names)) else panic("it has cells")
  var path: List<Text> = [start]
  for i in 0..=rng.below(3) {
    onward = @points.keys().filter(name => {
      not path.has(name) and sides.has(shape_key([@points[path[i]], @points[name]]))
    })

    path.push(rng.choice(onward) else break)
  }

  @mark(path, min(rng.below(3), 1))
}

fn Sketch.mark(edit self, path: [Text], climb: Int) {
  @lines.push("{if climb == 1 { "rise" } else { "level" }} {path.join(" ")}")
  for i in 1..path.size {
    @marks.push(WrittenMark { line: @lines.size, from: path[i - 1], to: path[i], climb })
  }
}

// Gives one of the corners a height that these climbs allow it.
fn Sketch.give_height(edit self, climbs: Climbs, edit rng: Rng) {
  name = rng.choice(climbs.names) else panic("it has corners")
  (lowest, highest) = climbs.range(name, @outermost())
  height = rng.between(lowest, highest)
  @lines.push("height {name} {height}")
  @heights.push(WrittenHeight { line: @lines.size, name, height })
}
