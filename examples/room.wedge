# A vault over a square room, which springs from the four corners.
symmetry 4
mirror E

point A = O E
point B = O NE
point C = A SE
point D = B E
point F = B N
point G = C NE
point H = F E
point J = G N
point K = G E
point L = H NE
point M = J E
point P = J NE
point Q = K SE
point R = K NE
point T = L E
point U = L N
point V = P E
point X = Q NE
point Y = U E
point Z = R E
point A2 = T NE
point B2 = V E
point C2 = V NE
point D2 = X E
point F2 = Y NE
point G2 = D2 N
point H2 = C2 N
point J2 = C2 E
point K2 = F2 E
point L2 = H2 E
point M2 = F2 NE
point P2 = M2 E
point Q2 = M2 N
point R2 = Q2 E

rhombus O A D B
square B D H F
square A C G D
rhombus D G J H
square G K M J
square H J P L
rhombus J M V P
rhombus K R V M
rhombus L P V T
square K Q X R
square L T Y U
square R Z B2 V
square T V C2 A2
rhombus R X D2 Z
rhombus T A2 F2 Y
rhombus V B2 J2 C2
rhombus Z D2 G2 B2
rhombus A2 C2 H2 F2
square C2 J2 L2 H2
rhombus F2 H2 L2 K2
rhombus F2 K2 P2 M2
square M2 P2 R2 Q2

# Crown it with a star of eight niches.
rise A O
rise B O
level A D B
