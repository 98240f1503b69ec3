// A point that's given a height has it, and the rest of the vault follows.
import server/scenarios { CommandResult, read_file, run_command, write_file }
import ../main { with_wedge }
import ../samples { dome, example_star, star, usual_size }

test "a point that's given a height has it, and is reported as fixed" with scenarios {
  with_wedge("{example_star}height O 1", () => {
    stdout = """
      16 cells in 1 tier

      Parts by tier
      tier  B90  P45  all
         1    8    8   16
       all    8    8   16

      B  bracket: a fan that spreads from one low corner
      P  panel: a flat ceiling

      Heights, in tiers above F
      O  1  fixed
      A  1  fixed
      B  1  fixed
      C  1  fixed
      D  1  fixed
      F  0  fixed

      """
    expect run_command("in out") == CommandResult { stdout }
  })
}

test "the other points, the parts and the plates follow a given height" with scenarios {
  with_wedge("{star}height O 3\n{usual_size}", () => {
    stdout = """
      16 cells in 3 tiers

      Parts by tier
      tier  HN45  HN90  HB45  HB90  all
         3     8     -     -     -    8
         2     -     8     8     -   16
         1     -     -     -     8    8
       all     8     8     8     8   32

      HN  half niche: a niche cut off at the cell's diagonal
      HB  half bracket: a bracket cut off at the cell's diagonal

      Heights, in tiers above F
      O  3  fixed
      A  2  fixed
      B  2  fixed
      C  1  fixed
      D  1  fixed
      F  0  fixed

      Plates, in mm: edge 30.0, tier 40.0, board 164.9 by 164.9
      plate  level    cut  loose
          3  120.0    0.0      0
          2   80.0  183.7      0
          1   40.0  339.4      0
          0    0.0  480.0      0

      """
    expect run_command("in out") == CommandResult { stdout }
  })
}

test "several points can be given heights" with scenarios {
  with_wedge("{star}height B 0\nheight O 1\nheight F 0", () => {
    stdout = """
      16 cells in 2 tiers

      Parts by tier
      tier  N45  P90  all
         1    8    -    8
         0    -    8    8
       all    8    8   16

      N  niche: a hood that closes at one high corner
      P  panel: a flat ceiling

      Heights, in tiers above F
      O  1  fixed
      A  0  fixed
      B  0  fixed
      C  0  fixed
      D  0  fixed
      F  0  fixed

      """
    expect run_command("in out") == CommandResult { stdout }
  })
}

test "a point can be given a height below the base" with scenarios {
  with_wedge("{star}rise C F\nrise D F\nheight O -1", () => {
    stdout = """
      16 cells in 2 tiers

      Parts by tier
      tier  N90  P45  all
         0    8    -    8
        -1    -    8    8
       all    8    8   16

      N  niche: a hood that closes at one high corner
      P  panel: a flat ceiling

      Heights, in tiers above F
      O  -1  fixed
      A  -1  fixed
      B  -1  fixed
      C  -1  fixed
      D  -1  fixed
      F   0  fixed

      """
    expect run_command("in out") == CommandResult { stdout }
  })
}

test "a given height is measured from the first of two corners that tie" with scenarios {
  text = """
    symmetry 1
    point A = O E
    point B = O N
    point C = A N
    point D = O W
    point F = D N
    square O B F D
    square O A C B
    rise C B
    level F B
    height O 1
    """
  with_wedge(text, () => {
    stdout = """
      2 cells in 2 tiers

      Parts by tier
      tier  N90  HN90  HB90  all
         1    1     1     -    2
         0    -     -     1    1
       all    1     1     1    3

      N   niche: a hood that closes at one high corner
      HN  half niche: a niche cut off at the cell's diagonal
      HB  half bracket: a bracket cut off at the cell's diagonal

      Heights, in tiers above F
      O   1  fixed
      A   0  fixed
      B   0  fixed
      C  -1  fixed
      D   0  chosen freely, from 0 to 1
      F   0  fixed

      """
    expect run_command("in out") == CommandResult { stdout }
  })
}

test "the dome fits in four tiers if its center is given that height" with scenarios {
  with_wedge("{dome}height O 4", () => {
    stdout = run_command("in out").stdout
    expect stdout.starts_with("224 cells in 4 tiers\n")
    expect stdout.contains("above L2\nO   4  fixed\nA   3  fixed\n")
  })
}

test "a height gives the same view as marking a path up to its point" with scenarios {
  with_wedge("{star}height O 3", () => {
    write_file("marked", "{star}rise F C A O")
    expect run_command("in a").exit_code == 0 and run_command("marked b").exit_code == 0
    expect read_file("a/view.svg") == read_file("b/view.svg")
  })
}

test "a bad height is refused with its line, and nothing is saved" with scenarios {
  (ending, message) = each(
    ("height O 3", "line 11: O can only have a height from 1 to 2"),
    ("height O 1.5", "line 11: \"1.5\" isn't a whole number of tiers, such as 4 or -1"),
    ("point G = F E\nheight G 0", "line 12: G isn't a corner of any cell"),
  )
  with_wedge("{example_star}{ending}", () => {
    expect run_command("in out") == CommandResult { exit_code: 1, stderr: "honeycomb: {message}\n" }
    expect read_file("out/plan.svg") is none
  })
}
