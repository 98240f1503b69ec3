# The star, with a size, so that it gets plates and templates.
symmetry 8

point A = O E
point B = O NE
point C = A NE
point D = A SE
point F = C SE

rhombus O A C B
square A D F C

rise F C
level C A

size edge 30 tier 40
