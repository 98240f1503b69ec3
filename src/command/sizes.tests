// What a size adds, and what it leaves as it was.
import decimal
import server/scenarios { CommandResult, read_file, run_command, write_file }
import ../main { with_wedge }
import ../printouts { Printout }
import ../report
import ../samples { dome, example_star, pendant, room, sized_star, skylight, star, usual_size }
import ../sketches { Recipe }
import ../stages { vault_of }
import ../wedge { Tenths }

// A size only adds the plates to the end of the report.
fn expect_plates(text: Str, size: Str, plates: Str) {
  with_wedge(text, () => {
    stdout = "{run_command("in out").stdout}\n{plates}\n"
    write_file("in", "{text}{size}")
    expect run_command("in out") == CommandResult { stdout }
  })
}

test "a size adds the plates to the report" with scenarios {
  plates = """
    Plates, in mm: edge 30.0, tier 40.0, board 164.9 by 164.9
    plate  level    cut  loose
        2   80.0    0.0      0
        1   40.0  480.0      0
        0    0.0  480.0      0
    """
  expect_plates(example_star, usual_size, plates)
}

const sized_example: Str = embed "../../examples/sized_star.wedge"

test "README.md's example is the sized star, and saves the files that it lists" with scenarios {
  with_wedge(sized_star, () => {
    write_file("example", sized_example)
    expect run_command("example out/star") == run_command("in other")
    for name in ["plan", "view", "plate0", "plate1", "plate2", "templates"] {
      expect read_file("out/star/{name}.svg") is not none
    }
  })
}

test "the dome's plates are reported for a span" with scenarios {
  plates = """
    Plates, in mm: edge 24.2, tier 25.5, board 418.9 by 418.9
    plate  level     cut  loose
        6  153.0     0.0      0
        5  127.5   387.2      0
        4  102.0   387.2      0
        3   76.5   718.3      0
        2   51.0  1161.6      0
        1   25.5  1140.3      0
        0    0.0  1548.8      0
    """
  expect_plates(dome, "size span 400 tier 25.5", plates)
}

test "the room's plates are reported for a span" with scenarios {
  plates = """
    Plates, in mm: edge 25.7, tier 28.0, board 319.6 by 319.6
    plate  level     cut  loose
        5  140.0     0.0      0
        4  112.0   411.2      0
        3   84.0   822.4      0
        2   56.0  1233.6      0
        1   28.0  1439.2      0
        0    0.0  1439.2      0
    """
  expect_plates(room, "size span 300 tier 28", plates)
}

test "a hanging center has a plate below 0, and a loose piece" with scenarios {
  plates = """
    Plates, in mm: edge 20.0, tier 12.5, board 100.0 by 100.0
    plate  level    cut  loose
        1   25.0    0.0      0
        0   12.5  433.1      1
       -1    0.0  320.0      0
    """
  expect_plates(pendant, "size edge 20 tier 12.5", plates)
}

test "a skylight is cut out of every plate" with scenarios {
  plates = """
    Plates, in mm: edge 25.1, tier 30.0, board 120.4 by 95.3
    plate  level    cut  loose
        2   60.0  150.6      0
        1   30.0  292.6      0
        0    0.0  351.4      0
    """
  expect_plates(skylight, "size span 100.4 tier 30", plates)
}

test "a size saves the plates and the templates" with scenarios {
  with_wedge("{pendant}size edge 20 tier 12.5", () => {
    expect run_command("in out").exit_code == 0
    for plate in -1..=1 {
      svg = read_file("out/plate{plate}.svg") else panic("it was saved")
      expect svg.contains(">plate {plate}<") and svg.contains(`width="100mm" height="100mm"`)
    }

    expect read_file("out/plate2.svg") is none and read_file("out/plate-2.svg") is none
    expect read_file("out/templates.svg")?.contains(">HB90 x 4<") == true
  })
}

test "the dome's templates go on as many sheets of paper as they need" with scenarios {
  with_wedge("{dome}size edge 50 tier 40", () => {
    expect run_command("in out").exit_code == 0 and read_file("out/templates3.svg") is none
    for i, name in ["templates.svg", "templates2.svg"] {
      page = Printout(read_file("out/{name}") else panic("it was saved"))
      expect page.size.x <= 190 and page.size.y <= 260
      expect page.svg.contains(">page {i + 1} of 2<") and page.svg.contains(">50 mm<")
    }
  })
}

test "a size changes the view, and not the plan" with scenarios {
  with_wedge(star, () => {
    write_file("sized", "{star}size edge 30 tier 10")
    expect run_command("in a").exit_code == 0 and run_command("sized b").exit_code == 0
    expect read_file("a/plan.svg") == read_file("b/plan.svg")
    expect read_file("a/view.svg") != read_file("b/view.svg")
  })
}

test "a size changes no height and no part" (recipe: Recipe, edge: Tenths, tier: Tenths) {
  sketch = each(sketches.solvable(recipe), sketches.pinned(recipe)) else return
  plain = vault_of(sketch.text())
  sized =
    vault_of("{sketch.text()}\nsize edge {decimal.text(edge, 1)} tier {decimal.text(tier, 1)}")
  expect sized.plan.cells.map(cell => sized.parts(cell))
    == plain.plan.cells.map(cell => plain.parts(cell))
  expect report.write(sized, sized.tally(), none) == report.write(plain, plain.tally(), none)
}

test "a bad size is refused with its line, and nothing is saved" with scenarios {
  with_wedge("# A star.\nsize {each("span 4.8", "edge 30.25")} tier 40\n{star}", () => {
    outcome = run_command("in out")
    expect outcome.exit_code == 1 and outcome.stdout == ""
    expect outcome.stderr.starts_with("honeycomb: line 2: ") and read_file("out/plan.svg") is none
  })
}
