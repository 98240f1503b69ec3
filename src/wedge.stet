// Reads the model maker's file, which describes one wedge of the plan. README.md gives the format.
import ./lattice { Direction, Point }
import ./symmetry { Axis, Folds, Symmetry }

// Why a wedge can't be built, in words for the person who wrote it.
pub data Refusal { message: Text }

pub data NamedPoint { name: Text, at: Point }

// The corners are indexes of points, and run counterclockwise however they were written.
pub data Cell { line: Int, corners: [Int; 4], was_clockwise: Bool = false }

pub fn Cell.as_written(self) -> List<Int> {
  [a, b, c, d] = @corners
  if @was_clockwise { [a, d, c, b] } else { [a, b, c, d] }
}

pub type Slope = rising | level

// `from` and `to` are indexes of points. A rising edge is higher at `to`.
pub data Mark { line: Int, slope: Slope, from: Int, to: Int }

// `point` is an index of a point. `tiers` is none if it's too large for an Int, and so for any
// range. That's refused later, when there's a range to name.
pub data GivenHeight { line: Int, point: Int, tiers: Int? }

// A length from 1 to 10,000 mm, in tenths of a millimeter.
pub type Tenths = Int where 10 <= it <= 100_000

pub type Measure = edge | span

// `length` is that of an edge or of the span, and `tier` is a tier's height.
pub data Sizing { line: Int, measure: Measure, length: Tenths, tier: Tenths }

// The points are measured from the center of the plan.
pub type Wedge {
  pub readonly symmetry: Symmetry,
  pub readonly points: List<NamedPoint>,
  pub readonly cells: List<Cell>,
  pub readonly marks: List<Mark>,
  pub readonly heights: List<GivenHeight>,
  pub readonly sizing: Sizing?,
}
  claim every cell in @cells { is_well_shaped(cell, @points) }

// Whether it's a square or a rhombus, whose sides are one edge long and run counterclockwise.
spec fn is_well_shaped(cell: Cell, points: [NamedPoint]) -> Bool {
  a = points.get(cell.corners[0]) else return false
  b = points.get(cell.corners[1]) else return false
  c = points.get(cell.corners[2]) else return false
  d = points.get(cell.corners[3]) else return false
  any angle in 1..4 {
    lattice.is_cell(a.at.exact(), b.at.exact(), c.at.exact(), d.at.exact(), angle)
  }
}

pub fn Wedge.describe(self, cell: Cell) -> Text {
  names = cell.corners.map(corner => @points[corner].name).join(" ")
  "cell {names} (line {cell.line})"
}

type CellShape = square | rhombus

// What the lines so far have said.
type Draft {
  line: Int = 0,
  folds: Folds? = none,
  mirror: Axis? = none,
  center: Point? = none,
  sizing: Sizing? = none,
  points: List<NamedPoint> = [],
  by_name: Map<Text, Int> = Map(),
  by_place: Map<Point, Int> = Map(),
  cells: List<Cell> = [],
  marks: List<Mark> = [],
  heights: List<GivenHeight> = [],
}
  claim every i, point in @points { @by_place.get(point.at) == i }
  claim every cell in @cells { is_well_shaped(cell, @points) }

pub fn parse(text: Str) -> Wedge {
  var draft = Draft {}
  draft.add_point("O", lattice.origin)
  for index, line in text.trim_prefix("\u{feff}").lines() {
    draft.line = index + 1
    words = line.cut('#').0.words().list()
    if not words.is_empty() { draft.read_statement(words[0], words[1..]) }
  }

  folds = draft.folds else fail Refusal { message: "add a line such as \"symmetry 8\"" }
  if draft.cells.is_empty() { fail Refusal { message: "there is no square or rhombus" } }
  center = draft.center else lattice.origin
  Wedge {
    symmetry: Symmetry { folds, mirror: draft.mirror },
    points: draft.points.map(point => NamedPoint { name: point.name, at: point.at.minus(center) }),
    cells: draft.cells,
    marks: draft.marks,
    heights: draft.heights,
    sizing: draft.sizing,
  }
}

fn Draft.refusal(self, message: Str) -> Refusal { Refusal { message: "line {@line}: {message}" } }

fn Draft.read_statement(edit self, keyword: Str, words: [Str]) {
  match keyword {
    "symmetry" => @read_symmetry(words)
    "mirror" => @read_mirror(words)
    "center" => @read_center(words)
    "point" => @read_point(words)
    "square" => @read_cell(:square, words)
    "rhombus" => @read_cell(:rhombus, words)
    "rise" => @read_marks(:rising, words)
    "level" => @read_marks(:level, words)
    "height" => @read_height(words)
    "size" => @read_size(words)
    else => fail @refusal(
      "\"{keyword}\" isn't symmetry, mirror, center, point, square, rhombus, rise, level, height or size"
    )
  }
}

fn Draft.read_symmetry(edit self, words: [Str]) {
  if @folds is not none { fail @refusal("the symmetry is already given") }
  if words is [word] and word.to_int() is some(number) { @folds = Folds.of(number) }
  if @folds is none { fail @refusal("the symmetry has to be 1, 2, 4 or 8") }
}

fn Draft.read_mirror(edit self, words: [Str]) {
  if @mirror is not none { fail @refusal("the mirror is already given") }
  if words is [word] {
    @mirror = Axis.all.first_where(axis => axis.word == word or axis.opposite == word)
  }

  if @mirror is none {
    fail @refusal("a mirror takes one direction, such as E, ENE or NE")
  }
}

fn Draft.read_center(edit self, words: [Str]) {
  if @center is not none { fail @refusal("the center is already given") }
  [first, second] = words else fail @refusal("name the two points that the center is between")
  @center = @points[@find(first)].at.halfway_to(@points[@find(second)].at)
}

fn Draft.read_size(edit self, words: [Str]) {
  if @sizing is not none { fail @refusal("the size is already given") }
  usage = "write a size like \"size edge 30 tier 40\" or \"size span 400 tier 40\""
  [word, length, "tier", tier] = words else fail @refusal(usage)
  measure = Measure.from_name(word) else fail @refusal(usage)
  @sizing = Sizing { line: @line, measure, length: @tenths(length), tier: @tenths(tier) }
}

fn Draft.tenths(self, word: Str) -> Tenths {
  parse_tenths(word)
    else fail @refusal("\"{word}\" isn't a number from 1 to 10000, with one decimal at most")
}

fn parse_tenths(word: Str) -> Tenths? {
  (whole, fraction) = word.cut('.')
  tenth = fraction else "0"
  if tenth.size != 1 { return none }
  Tenths.of(try "{whole}{tenth}".parse_digits(10))
}

fn Draft.read_point(edit self, words: [Str]) {
  [name, "=", start, _, ..] = words else fail @refusal("write a point like \"point A = O E NE\"")
  if not name.bytes.all(byte => byte.is_letter() or byte.is_digit() or byte == '_') {
    fail @refusal("a point's name can only have the letters A to Z and a to z, digits and _")
  }

  var at = @points[@find(start)].at
  for word in words[3..] {
    direction = Direction.all.first_where(direction => direction.word == word)
      else fail @refusal("\"{word}\" isn't E, NE, N, NW, W, SW, S or SE")
    at = at.plus(direction.step())
  }

  @add_point(name, at)
}

fn Draft.add_point(edit self, name: Str, at: Point) {
  if @by_name.has(name) { fail @refusal("there is already a point {name}") }
  if @by_place.get(at) is some(other) {
    fail @refusal("{name} is in the same place as {@points[other].name}")
  }

  @by_name[name] = @points.size
  @by_place[at] = @points.size
  @points.push(NamedPoint { name, at })
}

fn Draft.find(self, name: Str) -> Int {
  @by_name.get(name) else fail @refusal("no earlier line gives a point {name}")
}

fn Draft.direction(self, from: Int, to: Int) -> Direction {
  @points[from].at.direction_to(@points[to].at)
    else fail @refusal("{@points[from].name} and {@points[to].name} aren't one edge apart")
}

fn Draft.read_cell(edit self, shape: CellShape, words: [Str]) {
  if words.size != 4 {
    fail @refusal("a {shape.name} takes four corners, in order around it")
  }

  (a, b, c, d) = (@find(words[0]), @find(words[1]), @find(words[2]), @find(words[3]))

  // Four equal sides always make a rhombus, unless they fold back on themselves.
  sides = [@direction(a, b), @direction(b, c), @direction(c, d), @direction(d, a)]
  if a == c or b == d { fail @refusal("a {shape.name} takes four different corners") }

  turn = (Int(sides[1]) - Int(sides[0])).floor_mod(8)
  actual: CellShape = if turn is 2 | 6 { :square } else { :rhombus }
  if actual != shape { fail @refusal("these corners make a {actual.name}") }

  spec places = @points.map(point => point.at.exact())
  proof lattice.four_edges_make_a_cell(places[a], places[b], places[c], places[d], sides)
  was_clockwise = turn > 4
  corners = if was_clockwise { [a, d, c, b] } else { [a, b, c, d] }
  @cells.push(Cell { line: @line, corners, was_clockwise })
}

fn Draft.read_marks(edit self, slope: Slope, words: [Str]) {
  if words.size < 2 {
    fail @refusal("name two or more points, each one edge from the last")
  }

  for i in 1..words.size {
    (from, to) = (@find(words[i - 1]), @find(words[i]))
    _ = @direction(from, to)
    @marks.push(Mark { line: @line, slope, from, to })
  }
}

fn Draft.read_height(edit self, words: [Str]) {
  [name, number] = words else fail @refusal("write a height like \"height O 4\"")
  point = @find(name)
  digits = number.trim_prefix("-")
  if digits.is_empty() or not digits.bytes.all(byte => byte.is_digit()) {
    fail @refusal("\"{number}\" isn't a whole number of tiers, such as 4 or -1")
  }

  @heights.push(GivenHeight { line: @line, point, tiers: number.to_int() })
}
