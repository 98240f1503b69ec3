// Small wedges that several modules' tests share. Each ends with a newline, so lines can be added.

// Eight rhombuses around the center, and a square in each notch between them, in eight lines. B is
// a copy of A, and D is a copy of C.
pub const star = """
  symmetry 8
  point A = O E
  point B = O NE
  point C = A NE
  point D = A SE
  point F = C SE
  rhombus O A C B
  square A D F C

  """

// Three squares by three, in twelve lines. The center is the middle of a square.
pub const grid = """
  symmetry 4
  point A = O E
  point B = A N
  point C = O N
  point D = A E
  point F = B E
  point G = F N
  point H = B N
  center O B
  square A D F B
  square B F G H
  square O A B C

  """

// Four squares by four, whose center hangs one tier below the rim.
pub const pendant = """
  symmetry 4
  mirror E
  point A = O E
  point B = O N
  point C = A N
  point D = A E
  point F = C E
  point G = C N
  point H = F N
  square O A C B
  square A D F C
  square C F H G
  rise O A C
  level A D F H

  """

// Ten squares around a skylight of 2 by 1.
pub const skylight = """
  symmetry 2
  mirror E
  point A = O E
  point B = A N
  point C = B E
  point D = A E
  point F = B N
  point G = C N
  point H = O N
  point J = H N
  point K = O W
  center K B
  square A D C B
  square B C G F
  square H B F J
  rise G C B
  rise G F B
  level F J
  level C D
  level H B A

  """
