import ./stages { verdict }

// Five lines, so that a sixth can try something.
const start = """
  symmetry 8  # A comment.
  point A = O E
  point B = O NE
  point C = A NE
  rhombus O A C B

  """

test "a wedge has its symmetry, points, cells and marks" {
  wedge = parse("\u{feff}{start}\r\nmirror WSW\r\nrise C A O\n\tlevel B C")
  expect wedge.symmetry == Symmetry { folds: 8, mirror: :ene }
  expect wedge.points[3] == NamedPoint { name: "C", at: Point { east: 2, northeast: 2 } }
  expect wedge.cells == [Cell { line: 5, corners: [0, 1, 3, 2] }]
  expect wedge.marks == [
    Mark { line: 8, slope: :rising, from: 3, to: 1 },
    Mark { line: 8, slope: :rising, from: 1, to: 0 },
    Mark { line: 9, slope: :level, from: 2, to: 3 },
  ]
}

test "corners that are given clockwise are put counterclockwise" {
  wedge = parse("{start}rhombus O B C A")
  expect wedge.describe(wedge.cells[1]) == "cell O A C B (line 6)"
}

test "points are measured from the center" {
  wedge = parse("{start}center O C")
  expect wedge.points[0].at == Point { east: -1, northeast: -1 }
  expect wedge.points[1].at == Point { east: 1, northeast: -1 }
}

test "a mistake is refused with its line" {
  (line, message) = each(
    (
      "arch A",
      "\"arch\" isn't symmetry, mirror, center, point, square, rhombus, rise, level, height or size",
    ),
    ("symmetry 4", "the symmetry is already given"),
    ("mirror up", "a mirror takes one direction, such as E, ENE or NE"),
    ("center O", "name the two points that the center is between"),
    ("point D = O", "write a point like \"point A = O E NE\""),
    ("point <D> = O N", "a point's name can only have the letters A to Z and a to z, digits and _"),
    ("point D = Z N", "no earlier line gives a point Z"),
    ("point D = O NNE", "\"NNE\" isn't E, NE, N, NW, W, SW, S or SE"),
    ("point A = O N", "there is already a point A"),
    ("point D = B E", "D is in the same place as C"),
    ("square O A C", "a square takes four corners, in order around it"),
    ("square O A C B", "these corners make a rhombus"),
    ("rhombus O A B C", "A and B aren't one edge apart"),
    ("rhombus O A O B", "a rhombus takes four different corners"),
    ("rhombus O A C A", "a rhombus takes four different corners"),
    ("rise A", "name two or more points, each one edge from the last"),
    ("level O C", "O and C aren't one edge apart"),
    ("rise A A", "A and A aren't one edge apart"),
  )
  expect verdict("{start}{line}") == "line 6: {message}"
}

test "a height is read with its line and its point" {
  expect parse("{start}height C 04\nheight O -12  # It hangs.\nheight C -0").heights == [
    GivenHeight { line: 6, point: 3, tiers: 4 },
    GivenHeight { line: 7, point: 0, tiers: -12 },
    GivenHeight { line: 8, point: 3, tiers: 0 },
  ]
}

test "a height takes one point from an earlier line, and one number" {
  expect verdict("{start}height {each("", "O", "4", "O A 4", "O = 4", "O - 4", "O 4 tiers")}")
    == `line 6: write a height like "height O 4"`
  expect verdict("{start}height D 1\npoint D = O N") == "line 6: no earlier line gives a point D"
}

test "a height's number is plain digits, with an optional minus sign" {
  bad = each("+4", "4.0", "1.5", "4.", "-", "--4", "4-", "1e1", "0x4", "1_0", "four", "−4", "٤")
  expect verdict("{start}height O {bad}")
    == "line 6: \"{bad}\" isn't a whole number of tiers, such as 4 or -1"
}

test "a size is read in tenths of a millimeter" {
  expect parse(start).sizing is none
  expect parse("{start}size edge 30 tier 12.5").sizing
    == Sizing { line: 6, measure: :edge, length: 300, tier: 125 }
  expect parse("size span 10000.0 tier 1  # The limits.\n{start}").sizing
    == Sizing { line: 1, measure: :span, length: 100_000, tier: 10 }
}

test "a size in any other form is refused" {
  words = each(
    "",
    "edge 30",
    "tier 40 edge 30",
    "width 30 tier 40",
    "edge 30 height 40",
    "edge 30 tier 40 mm",
  )
  expect verdict("{start}size {words}")
    == `line 6: write a size like "size edge 30 tier 40" or "size span 400 tier 40"`
}

test "a size's numbers are plain, in range, and have one decimal at most" {
  bad = each(
    "0.9",
    "10000.1",
    "99999999999999999999",
    "30.25",
    "30.00",
    "30.",
    ".5",
    "3.0.0",
    "+30",
    "-30",
    "3e1",
    "1,000",
    "1_000",
    "30mm",
    "30.x",
  )
  words = each("edge {bad} tier 40", "span {bad} tier 40", "edge 30 tier {bad}")
  expect verdict("{start}size {words}")
    == "line 6: \"{bad}\" isn't a number from 1 to 10000, with one decimal at most"
}

expect verdict("") == "add a line such as \"symmetry 8\""
expect verdict("symmetry 4") == "there is no square or rhombus"
expect verdict("symmetry 6") == "line 1: the symmetry has to be 1, 2, 4 or 8"
expect verdict("mirror E\nmirror N") == "line 2: the mirror is already given"
expect verdict("center O O\ncenter O O") == "line 2: the center is already given"
expect verdict("size edge 3 tier 4\nsize edge 3 tier 4") == "line 2: the size is already given"
