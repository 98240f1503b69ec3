// No point is below 0 unless it has to be, and then it's as high as it can be.
import server/scenarios { CommandResult, run_command }
import ../main { with_wedge }
import ../samples { room, usual_size }

test "the room doesn't hang below its rim when it needn't" with scenarios {
  with_wedge("{room}{usual_size}rise K2 P2\nheight O 4", () => {
    stdout = run_command("in out").stdout
    expect stdout.starts_with("156 cells in 4 tiers\n") and stdout.contains("\n    4  160.0 ")
    expect stdout.contains("\nK2  0  chosen freely") and stdout.contains("\nL2  0  chosen freely")
  })
}

test "a point whose range ends at 0 is put there, with a height line" with scenarios {
  text = """
    symmetry 2
    point A = O SE
    point B = O E
    point C = B SE
    point D = B NW
    point F = O NW
    point G = F N
    point H = D N
    rhombus A O B C
    square D F G H
    rhombus O F D B
    rise G H
    level B O
    height O 0
    """
  with_wedge(text, () => {
    stdout = """
      6 cells in 2 tiers

      Parts by tier
      tier  N135  C90  P45  all
         1     2    2    -    4
         0     -    -    2    2
       all     2    2    2    6

      N  niche: a hood that closes at one high corner
      C  cove: a curve from one low edge to one high edge
      P  panel: a flat ceiling

      Heights, in tiers above C
      O  0  fixed
      A  0  fixed
      B  0  fixed
      C  0  fixed
      D  1  chosen freely, from 0 to 1
      F  0  fixed
      G  0  chosen freely, from -1 to 0
      H  1  chosen freely, from 0 to 1

      """
    expect run_command("in out") == CommandResult { stdout }
  })
}

test "a point whose range ends at 0 is put there, with no height line" with scenarios {
  text = """
    symmetry 1
    point A = O E SW
    point B = A N
    point C = B SE
    point D = A SE
    point G = O E N
    point F = G NW
    point H = B NW
    rhombus A B C D
    square F G B H
    rise F H B
    size edge 30 tier 40
    """
  with_wedge(text, () => {
    stdout = """
      2 cells in 2 tiers

      Parts by tier
      tier  HN45  HN90  HB45  HB90  all
         2     1     1     -     -    2
         1     -     -     1     1    2
       all     1     1     1     1    4

      HN  half niche: a niche cut off at the cell's diagonal
      HB  half bracket: a bracket cut off at the cell's diagonal

      Heights, in tiers above D
      A  1  chosen freely, from 0 to 1
      B  2  chosen freely, from 0 to 2
      C  1  chosen freely, from 0 to 1
      D  0  fixed
      G  1  chosen freely, from -1 to 1
      F  0  chosen freely, from -2 to 0
      H  1  chosen freely, from -1 to 1

      Plates, in mm: edge 30.0, tier 40.0, board 62.4 by 113.6
      plate  level    cut  loose
          2   80.0    0.0      0
          1   40.0  185.4      0
          0    0.0  240.0      0

      """
    expect run_command("in out") == CommandResult { stdout }
  })
}

test "a free point whose whole range is below 0 gets the top of it" with scenarios {
  text = """
    symmetry 1
    point A = O E
    point B = O N
    point C = A N
    point D = A E
    point F = C E
    point P = O W
    point Q = B W
    square O A C B
    square A D F C
    square P O B Q
    rise C F
    rise B C
    rise O A
    """
  with_wedge(text, () => {
    stdout = """
      3 cells in 2 tiers

      Parts by tier
      tier  B90  HN90  HB90  C90  all
         0    1     1     -    -    2
        -1    -     -     1    1    2
       all    1     1     1    1    4

      B   bracket: a fan that spreads from one low corner
      HN  half niche: a niche cut off at the cell's diagonal
      HB  half bracket: a bracket cut off at the cell's diagonal
      C   cove: a curve from one low edge to one high edge

      Heights, in tiers above F
      O  -1  fixed
      A   0  fixed
      B  -2  fixed
      C  -1  fixed
      D   0  fixed
      F   0  fixed
      P  -1  chosen freely, from -2 to -1
      Q  -2  chosen freely, from -3 to -2

      """
    expect run_command("in out") == CommandResult { stdout }
  })
}
