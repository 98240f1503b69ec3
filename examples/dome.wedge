# A round dome of 224 cells. The wedge is a sixteenth of it.
symmetry 8
mirror E

point A = O E
point B = O NE
point C = A SE
point D = B E
point F = C NE
point G = D N
point H = F N
point J = F E
point K = H E
point L = H NE
point M = J SE
point P = J NE
point Q = L E
point R = M NE
point T = P E
point U = Q E
point V = Q NE
point X = R E
point Y = X N
point Z = V E
point A2 = X NE
point B2 = Y NE
point C2 = X E
point D2 = Z E
point F2 = Z NE
point G2 = C2 SE
point H2 = A2 E
point J2 = B2 E
point K2 = F2 E
point L2 = G2 NE

rhombus O A D B
square A C F D
rhombus D F H G
square F J K H
rhombus H K Q L
rhombus J P Q K
square J M R P
square P T U Q
rhombus P R X T
rhombus Q U Z V
rhombus T X Y U
square U Y B2 Z
rhombus X A2 B2 Y
rhombus X C2 H2 A2
rhombus Z B2 J2 D2
square A2 H2 J2 B2
rhombus Z D2 K2 F2
square C2 G2 L2 H2

# Crown it with a star of eight niches, and start the rim at one level.
rise A O
level A D B
level K2 D2 J2 H2 L2
