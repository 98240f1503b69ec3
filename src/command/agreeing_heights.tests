// `height` lines that all agree with the vault you'd get without them only narrow its ranges.
import random
import server/scenarios { CommandResult, run_command }
import ../main { with_wedge }
import ../report { printed_heights }
import ../samples { dome, dome_plates, dome_report, room, usual_size }
import ../sketches { Recipe }
import ../stages { vault_of, work_for }

// The dome's report with `height O 6`. Only the ranges differ from its usual one.
const narrowed_report = """
  {dome_report.cut_text("\nHeights").0}
  Heights, in tiers above L2
  O   6  fixed
  A   5  fixed
  B   5  fixed
  C   5  fixed
  D   5  fixed
  F   4  chosen freely, from 4 to 5
  G   4  chosen freely, from 4 to 5
  H   4  chosen freely, from 3 to 5
  J   4  chosen freely, from 3 to 5
  K   3  chosen freely, from 2 to 4
  L   3  chosen freely, from 2 to 4
  M   3  chosen freely, from 2 to 4
  P   3  chosen freely, from 2 to 4
  Q   2  chosen freely, from 1 to 3
  R   2  chosen freely, from 1 to 3
  T   2  chosen freely, from 1 to 3
  U   2  chosen freely, from 0 to 2
  V   2  chosen freely, from 0 to 2
  X   2  chosen freely, from 0 to 2
  Y   1  chosen freely, from 0 to 2
  Z   1  chosen freely, from 0 to 1
  A2  1  chosen freely, from 0 to 1
  B2  0  chosen freely, from 0 to 1
  C2  1  chosen freely, from 0 to 1
  D2  0  fixed
  F2  0  fixed
  G2  0  fixed
  H2  0  fixed
  J2  0  fixed
  K2  0  fixed
  L2  0  fixed

  """

test "the dome keeps its parts if its center is given the height that it had" with scenarios {
  with_wedge("{dome}{usual_size}height O 6", () => {
    expect run_command("in out") == CommandResult { stdout: "{narrowed_report}{dome_plates}" }
  })
}

test "the dome keeps its parts if two points are given the heights that they had" with scenarios {
  stdout = narrowed_report
    .replace("F   4  chosen freely, from 4 to 5", "F   4  fixed")
    .replace("G   4  chosen freely, from 4 to 5", "G   4  fixed")
    .replace("H   4  chosen freely, from 3 to 5", "H   4  chosen freely, from 3 to 4")
    .replace("J   4  chosen freely, from 3 to 5", "J   4  chosen freely, from 3 to 4")
  with_wedge("{dome}height O 6\nheight G 4", () => {
    expect run_command("in out") == CommandResult { stdout }
  })
}

// Gives a few points the heights that were printed for them.
fn expect_agreeing_heights_change_nothing(text: Str, seed: u32) {
  plain = vault_of(text)
  var rows = printed_heights(plain), rng = random.new(seed)
  rng.shuffle(edit rows)
  lines = rows.first_items(rng.between(1, 4)).map(row => "\nheight {row[0]} {row[1]}")
  pinned = vault_of("{text}{lines.join("")}")
  expect pinned.chosen == plain.chosen
  expect pinned.tally().rows() == plain.tally().rows() and work_for(pinned).1 == work_for(plain).1
}

test "height lines that agree with a vault change no height, part or plate" (recipe: Recipe) {
  sketch = sketches.solvable(recipe) else return
  expect_agreeing_heights_change_nothing(sketch.text(), recipe.seed)
}

// These leave far more choice than the sketches do. The last has points that have to be lifted.
test "height lines that agree with a large vault change nothing either" (seed: u32) {
  (example, ending) = each((dome, ""), (room, ""), (room, "rise A2 F2 M2"))
  expect_agreeing_heights_change_nothing("{example}{ending}", seed)
}
