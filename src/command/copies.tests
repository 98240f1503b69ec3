// A cell that's a copy of one on an earlier line changes nothing.
import server/scenarios { CommandResult, run_command }
import ../main { with_wedge }
import ../samples { dome, dome_plates, dome_report, room, room_report, usual_size }
import ../sketches { Recipe }
import ../stages { vault_of, work_for }

test "writing out a copy of one of the dome's cells only adds its point" with scenarios {
  with_wedge("{dome}{usual_size}point G3 = B N\nsquare B D G G3", () => {
    stdout = "{dome_report}G3  5  chosen freely, from 0 to 7\n{dome_plates}"
    expect run_command("in out") == CommandResult { stdout }
  })
}

test "writing out a copy of one of the room's cells only adds its points" with scenarios {
  lines = "point H3 = F2 NW\npoint L3 = H3 N\npoint K3 = F2 N\nrhombus F2 H3 L3 K3"
  with_wedge("{room}{usual_size}{lines}", () => {
    ending = """
      H3  1  chosen freely, from -1 to 3
      L3  1  chosen freely, from -1 to 2
      K3  1  chosen freely, from 0 to 2

      Plates, in mm: edge 30.0, tier 40.0, board 369.7 by 369.7
      plate  level     cut  loose
          5  200.0     0.0      0
          4  160.0   480.0      0
          3  120.0   960.0      0
          2   80.0  1440.0      0
          1   40.0  1680.0      0
          0    0.0  1680.0      0

      """
    expect run_command("in out") == CommandResult { stdout: "{room_report}{ending}" }
  })
}

test "a cell that's a copy of an earlier one changes no height, range, part or plate" (
  recipe: Recipe,
) {
  sketch = each(sketches.solvable(recipe), sketches.pinned(recipe))?.with_copies() else return
  (written, left_out) =
    (work_for(vault_of(sketch.text())), work_for(vault_of(sketch.text_without_copies())))
  expect written.0 == left_out.0
  expect written.1 == left_out.1
}
