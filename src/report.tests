import ./plan
import ./sketches { Recipe, Sketch }
import ./wedge

fn vault_of(text: Str) -> Vault { vault.raise(plan.repeat(wedge.parse(text))) }

// The corner that's farthest from the center, or of those, the first that a cell mentions.
fn outermost(sketch: Sketch) -> Text {
  sketch.cells
      .flat_map(cell => cell.names)
      .min_by(name => -(sketch.points[name].length() * 1e6).round())
    else panic("it has cells")
}

test "the printed heights suit the sketch, and have the model's ranges" (recipe: Recipe) {
  sketch = sketches.solvable(recipe) else return
  sketches.Climbs { names, most } = sketch.climbs()
  lines = heights_section(vault_of(sketch.text())).lines()
  rim = sketch.points[outermost(sketch)]
  base = names.find_where(name => sketch.are_copies(sketch.points[name], rim))
    else panic("a point is a copy of itself")
  expect lines[0] == "Heights, in tiers above {names[base]}"

  rows = lines[1..].map(line => line.words().list())
  expect rows.map(row => "{row[0]}") == names
  printed = rows.map(row => row[1].to_int() else panic("a height is a whole number"))
  expect printed[base] == 0
  for i, row in rows {
    (lowest, highest) = (-most[i][base], most[base][i])
    note: Text = if lowest < highest {
      "chosen freely, from {lowest} to {highest}"
    } else {
      "fixed"
    }

    expect row[2..].join(" ") == note
    for j in 0..names.size { expect printed[j] - printed[i] <= most[i][j] }
  }
}

test "of two corners that are equally far out, heights are measured from the one written first" {
  points = "symmetry 1\npoint A = O E\npoint B = A NW\npoint C = O NW\n"
  (cell, base) = each(("rhombus O A B C", "A"), ("rhombus O C B A", "C"))
  expect heights_section(vault_of("{points}{cell}")).lines()[0] == "Heights, in tiers above {base}"
}
