import ./model_parts
import ./sketches { Recipe }
import ./stages { vault_of }

test "the printed heights suit the sketch, and have the model's ranges" (recipe: Recipe) {
  sketch = each(sketches.solvable(recipe), sketches.pinned(recipe)) else return
  sketches.Climbs { names, most } = sketch.climbs()
  lines = heights_section(vault_of(sketch.text())).lines()
  rim = sketch.points[sketch.outermost()]
  base = names.find_where(name => sketch.are_copies(sketch.points[name], rim))
    else panic("a point is a copy of itself")
  expect lines[0] == "Heights, in tiers above {names[base]}"

  rows = lines[1..].map(line => line.words().list())
  expect rows.map(row => "{row[0]}") == names
  printed = rows.map(row => row[1].to_int() else panic("a height is a whole number"))
  expect printed[base] == 0
  for given in sketch.heights {
    expect rows.any(row => row.join(" ") == "{given.name} {given.height} fixed")
  }

  for i, row in rows {
    (lowest, highest) = (-most[i][base], most[base][i])
    note: Text = if lowest < highest {
      "chosen freely, from {lowest} to {highest}"
    } else {
      "fixed"
    }

    expect row[2..].join(" ") == note
    expect printed[i] >= 0 or printed[i] == highest
    for j in 0..names.size { expect printed[j] - printed[i] <= most[i][j] }
  }
}

test "of two corners that are equally far out, heights are measured from the one written first" {
  points = "symmetry 1\npoint A = O E\npoint B = A NW\npoint C = O NW\n"
  (cell, base) = each(("rhombus O A B C", "A"), ("rhombus O C B A", "C"))
  expect heights_section(vault_of("{points}{cell}")).lines()[0] == "Heights, in tiers above {base}"
}

test "the printed counts are of the parts that the printed heights call for" (recipe: Recipe) {
  sketch = each(sketches.solvable(recipe), sketches.pinned(recipe)) else return
  built = vault_of(sketch.text())
  [first_line, counts, key, heights] = write(built, built.tally(), none)
      .split_text("\n\n")
      .map(text => "{text}")
    else panic("a report has four sections")
  by_name = Map.of(rows_in(heights), row => (row[0], row[1].to_int() else panic("it's a height")))
  expected = model_parts.of_plan(sketch, model_parts.spread(sketch, by_name))

  tiers = Set.of(expected.map(part => part.tier)).keys().sorted().reversed()
  expect first_line.words().filter_map(word => word.to_int())[..2]
    == [sketch.tiles.size, tiers.size]

  rows = rows_in(counts)
  codes = Set.of(expected.map(part => part.code)).keys()
  expect rows[0][1..].sorted() == codes.sorted() + ["all"]
  expect rows[1..].map(row => row[0]) == tiers.map(tier => "{tier}") + ["all"]
  for row in rows[1..] {
    in_row = expected.filter(part => row[0] == "all" or row[0] == "{part.tier}")
    expect row[1..] == rows[0][1..].map(code => {
      count = in_row.count(part => code == "all" or code == part.code)
      if count == 0 { "-" } else { "{count}" }
    })
  }

  expect Set.of(key.lines().map(line => "{line.cut(' ').0}"))
    == Set.of(codes.map(code => "{code.trim_chars(digits)}"))
}

const digits = ascii_set("0123456789")

// The words on each line below a section's heading.
fn rows_in(section: Str) -> List<List<Text>> {
  section.lines()[1..].map(line => line.words().map(word => "{word}"))
}

// The words on each line of the heights, which begin with a name and a height.
pub fn printed_heights(vault: Vault) -> List<List<Text>> { rows_in(heights_section(vault)) }
