// Wedges that several modules' tests share. Each ends with a newline, so lines can be added.

// Eight rhombuses around the center, and a square in each notch between them, in eight lines. B is
// a copy of A, and D is a copy of C.
pub const star = """
  symmetry 8
  point A = O E
  point B = O NE
  point C = A NE
  point D = A SE
  point F = C SE
  rhombus O A C B
  square A D F C

  """

// As examples/star.wedge marks it, in ten lines. Only its center is still free.
pub const example_star = "{star}rise F C\nlevel C A\n"

pub const usual_size = "size edge 30 tier 40\n"
pub const sized_star = "{example_star}{usual_size}"

// Three squares by three, in twelve lines. The center is the middle of a square.
pub const grid = """
  symmetry 4
  point A = O E
  point B = A N
  point C = O N
  point D = A E
  point F = B E
  point G = F N
  point H = B N
  center O B
  square A D F B
  square B F G H
  square O A B C

  """

// Four squares by four, whose center hangs one tier below the rim.
pub const pendant = """
  symmetry 4
  mirror E
  point A = O E
  point B = O N
  point C = A N
  point D = A E
  point F = C E
  point G = C N
  point H = F N
  square O A C B
  square A D F C
  square C F H G
  rise O A C
  level A D F H

  """

// Ten squares around a skylight of 2 by 1.
pub const skylight = """
  symmetry 2
  mirror E
  point A = O E
  point B = A N
  point C = B E
  point D = A E
  point F = B N
  point G = C N
  point H = O N
  point J = H N
  point K = O W
  center K B
  square A D C B
  square B C G F
  square H B F J
  rise G C B
  rise G F B
  level F J
  level C D
  level H B A

  """

pub const dome: Str = embed "../examples/dome.wedge"
pub const room: Str = embed "../examples/room.wedge"

// What the command prints for those two. A maker may have cut parts from these reports.
pub const dome_report = """
  224 cells in 6 tiers

  Parts by tier
  tier  N45  N90  N135  B45  B90  B135  HN45  HN90  HB45  HB90  all
     6    8    -     -    -    -     -     -     -     -     -    8
     5    -    -     8    -    8     -     -     -     -     -   16
     4    -    -     -    -   16     -    24     8     -     -   48
     3   16   16     -    -    -     -     -     -    24     8   64
     2    -    -     -    8    -    16    32    16     -     -   72
     1   24   24     -    -    -     -     -     -    32    16   96
   all   48   40     8    8   24    16    56    24    56    24  304

  N   niche: a hood that closes at one high corner
  B   bracket: a fan that spreads from one low corner
  HN  half niche: a niche cut off at the cell's diagonal
  HB  half bracket: a bracket cut off at the cell's diagonal

  Heights, in tiers above L2
  O   6  chosen freely, from 1 to 8
  A   5  chosen freely, from 0 to 7
  B   5  chosen freely, from 0 to 7
  C   5  chosen freely, from 0 to 7
  D   5  chosen freely, from 0 to 7
  F   4  chosen freely, from 0 to 6
  G   4  chosen freely, from 0 to 6
  H   4  chosen freely, from 0 to 5
  J   4  chosen freely, from 0 to 5
  K   3  chosen freely, from 0 to 4
  L   3  chosen freely, from 0 to 4
  M   3  chosen freely, from 0 to 4
  P   3  chosen freely, from 0 to 4
  Q   2  chosen freely, from 0 to 3
  R   2  chosen freely, from 0 to 3
  T   2  chosen freely, from 0 to 3
  U   2  chosen freely, from 0 to 2
  V   2  chosen freely, from 0 to 2
  X   2  chosen freely, from 0 to 2
  Y   1  chosen freely, from 0 to 2
  Z   1  chosen freely, from 0 to 1
  A2  1  chosen freely, from 0 to 1
  B2  0  chosen freely, from 0 to 1
  C2  1  chosen freely, from 0 to 1
  D2  0  fixed
  F2  0  fixed
  G2  0  fixed
  H2  0  fixed
  J2  0  fixed
  K2  0  fixed
  L2  0  fixed

  """

// What the usual size adds to the dome's report.
pub const dome_plates = """

  Plates, in mm: edge 30.0, tier 40.0, board 514.6 by 514.6
  plate  level     cut  loose
      6  240.0     0.0      0
      5  200.0   480.0      0
      4  160.0   480.0      0
      3  120.0   890.5      0
      2   80.0  1440.0      0
      1   40.0  1413.6      0
      0    0.0  1920.0      0

  """

pub const room_report = """
  156 cells in 5 tiers

  Parts by tier
  tier  N45  N90  B45  B90  B135  P90  all
     5    8    -    -    -     -    -    8
     4    -   16    -    -     8    8   32
     3   16   16   24    8     -    -   64
     2   16    8    8    -    16    -   48
     1    -    -    -    4     -    -    4
   all   40   40   32   12    24    8  156

  N  niche: a hood that closes at one high corner
  B  bracket: a fan that spreads from one low corner
  P  panel: a flat ceiling

  Heights, in tiers above R2
  O   5  chosen freely, from 1 to 9
  A   4  chosen freely, from 0 to 8
  B   4  chosen freely, from 0 to 8
  C   4  chosen freely, from 0 to 8
  D   4  chosen freely, from 0 to 8
  F   4  chosen freely, from 0 to 8
  G   4  chosen freely, from -1 to 8
  H   4  chosen freely, from 0 to 7
  J   3  chosen freely, from -1 to 7
  K   3  chosen freely, from -1 to 7
  L   3  chosen freely, from 0 to 6
  M   3  chosen freely, from -1 to 6
  P   3  chosen freely, from -1 to 6
  Q   3  chosen freely, from -1 to 6
  R   3  chosen freely, from -1 to 6
  T   3  chosen freely, from 0 to 5
  U   3  chosen freely, from 0 to 5
  V   2  chosen freely, from -1 to 5
  X   2  chosen freely, from -2 to 6
  Y   2  chosen freely, from 0 to 4
  Z   2  chosen freely, from -1 to 5
  A2  2  chosen freely, from 0 to 4
  B2  2  chosen freely, from -1 to 4
  C2  2  chosen freely, from -1 to 4
  D2  2  chosen freely, from -2 to 5
  F2  2  chosen freely, from 0 to 3
  G2  1  chosen freely, from -2 to 4
  H2  1  chosen freely, from -1 to 3
  J2  1  chosen freely, from -1 to 3
  K2  1  chosen freely, from 0 to 2
  L2  1  chosen freely, from -1 to 2
  M2  1  chosen freely, from 0 to 2
  P2  1  chosen freely, from 0 to 1
  Q2  1  chosen freely, from 0 to 1
  R2  0  fixed

  """
