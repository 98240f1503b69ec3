# Reviews

## 2027-01-08, after `height` lines (fad5f41)
**No bug found.**

### What was tried
- About 5,700 random wedges through the built program, against a separate model in floats. They had every symmetry and mirror line, moved centers, openings, markings, heights and sizes. About 2,000 were built, and agreed on ranges, parts, openings, and each plate's cuts, wood and loose pieces. The rest were rightly refused, and each clash of two heights added up.
- Every height in every free range of the star, the dome and the room. Each was kept, and reported as fixed.
- 860 wedges without a `height` line, before and after the ticket. The reports and files are the same, byte for byte.
- Odd `height` and `size` lines: signs, huge numbers, leading zeros, other digits, tabs, CRLF, comments, repeats, and a point that's given later.
- A wedge that's named as a drawing or a plate, piped in, empty or not UTF-8. A drawing given as the wedge, links and folders where plates go, and a full output. The wedge was never harmed.
- Plans of 20,000 cells, round and square, in order and shuffled, with one height, with all and with clashes. The slowest took 11 seconds.
- The dome's plan, view, a plate and templates, and a quarter of the room's view, by eye.

### For the owner to decide
NOTES.md allows each of these, but they could cost a model maker some wood or time.

1. **`height O 4` can give a vault that's 5 tiers tall, where 4 would do.** Add `rise K2 P2`, `height O 4` and `size edge 30 tier 40` to examples/room.wedge. K2 and L2 are chosen freely at -1, so the report has 5 tiers and the stack is 200 mm tall. Adding `height K2 0` and `height L2 0` gives 4 tiers and 160 mm. The ticket's reason was a case with room for 4. Should free heights stay at 0 or above when they can?
2. **Reordering the cells can change what a `height` means,** if two corners that aren't copies tie for farthest. This has 1 tier, measured from C. With its two squares swapped it has 2, measured from F, and C is at -1. The report does name the corner.

       symmetry 1
       point A = O E
       point B = O N
       point C = A N
       point D = O W
       point F = D N
       square O A C B
       square O B F D
       rise C B
       level F B
       height O 1

3. **Fixing a point at the height that it already had can change the parts.** The dome chooses 6 for O and has 304 parts. With `height O 6` it has 296, so parts that are already made may no longer fit.
4. **A save that fails leaves two vaults' plates in one folder.** Build the dome with a size, put a folder in place of `plate1.svg`, and build the star with a size there. It exits with 2 and names that file, but doesn't say that `plate2.svg` is now the star's while `plate0.svg` is still the dome's.
5. **Two heights that are each in range can be refused together,** as `height O 4` and `height A 5` are in the dome. That's the open question in NOTES.md. No vault could keep both, so the refusal looks right.

## 2027-01-08, a second look (d20cf07)
**One bug found.**

### Bug: writing out a cell's copy changes the heights, parts and plates
Add this to the end of examples/dome.wedge. The square is the file's own `square A C F D` turned by an eighth, so the plan already has it.

    size edge 30 tier 40
    point G3 = B N
    square B D G G3

- **The right answer** is the vault that it gives without the last line: 224 cells in 6 tiers, with 304 parts and the top plate at 240 mm. NOTES.md says that a cell "that's given twice, or that's a copy of another, counts once". It lets free heights change if cells are reordered or a height is given, and neither happened here.
- **The program** exits with 0 and gives 224 cells in **5 tiers, with 272 parts and the top plate at 200 mm**.

The room gets taller in the same way. With the same size, this copy of its `rhombus F2 H2 L2 K2` takes it from 5 tiers, 156 parts and 200 mm to **7 tiers, 176 parts and 280 mm**:

    point H3 = F2 NW
    point L3 = H3 N
    point K3 = F2 N
    rhombus F2 H3 L3 K3

Added one at a time, 101 of the dome's 270 turned or mirrored cells change the table of parts, as do 54 of the room's 154 and none of the star's 14. Repeating a cell's very line changes no part. Writing either copy above in place of its original leaves the totals as they were. The heights that moved are reported as free, but a maker who writes the cells on both borders of a wedge gets another vault for the same plan and markings.

### What was tried
- The same content twice, in the star, the dome and the room: every cell and marking repeated, every copy of every cell, and each fixed point given its own height.
- The views of 300 lopsided vaults, some with skylights or random rises, with tiers from 1/6 to 4 edges tall, against a separate depth-buffered rendering. No facet that faces the eye was missing or painted out of order. A cornice, a half vault, the room and long names were checked by eye.
- 3,000 examples with words swapped, lines moved or dropped, points named as keywords, and other centers and symmetries. None panicked. A byte-order mark is read, and bare CRs, a no-break space and UTF-16 are refused.
- Output folders reached by a link or by `..`, with odd names, and one inside another. Plates that link to each other or to another vault's, and two runs at once. No wedge was harmed, nor any other folder's plates.
- A corridor, a ring, a cornice, a row of 4,000 cells, an irregular disc of 13,632 and a checkerboard with 4,802 openings, each plain, sized and contradicted. The row took 6 seconds at most, and the rest under one.

### For the owner to decide
1. **The templates soon outgrow a sheet of paper.** The dome with `size edge 50 tier 40` gives a page 325 mm long, and with `height O 4` too, 427 mm. A4 is 297. README.md only promises the width. The 50 mm bar comes last, so it's among the first things to be cut off.
2. **Two runs at once into one folder can mix their files, and both exit with 0.** That happened 5 times in 100, with the dome at `edge 30` and at `edge 31`. NOTES.md says that files are saved one at a time.
3. **The backs of parts are see-through in the view.** Where the eye would meet a part from behind, it sees what's beyond. That showed in 196 of the 300 views, over 6% of the vault at worst. It changes nothing that's cut.
