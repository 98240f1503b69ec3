# This is refused. A and B are copies of each other, so they must be equally high.
symmetry 8

point A = O E
point B = O NE
point C = A NE
point D = A SE
point F = C SE

rhombus O A C B
square A D F C

rise A O
level B O
