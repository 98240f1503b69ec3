# Reviews

## 2027-01-08, after `height` lines (fad5f41)
**No bug found.**

### What was tried
- About 5,700 random wedges through the built program, against a separate model in floats. They had every symmetry and mirror line, moved centers, openings, markings, heights and sizes. About 2,000 were built, and agreed on ranges, parts, openings, and each plate's cuts, wood and loose pieces. The rest were rightly refused, and each clash of two heights added up.
- Every height in every free range of the star, the dome and the room. Each was kept, and reported as fixed.
- 860 wedges without a `height` line, before and after the ticket. The reports and files are the same, byte for byte.
- Odd `height` and `size` lines: signs, huge numbers, leading zeros, other digits, tabs, CRLF, comments, repeats, and a point that's given later.
- A wedge that's named as a drawing or a plate, piped in, empty or not UTF-8. A drawing given as the wedge, links and folders where plates go, and a full output. The wedge was never harmed.
- Plans of 20,000 cells, round and square, in order and shuffled, with one height, with all and with clashes. The slowest took 11 seconds.
- The dome's plan, view, a plate and templates, and a quarter of the room's view, by eye.

### For the owner to decide
NOTES.md allows each of these, but they could cost a model maker some wood or time.

1. **`height O 4` can give a vault that's 5 tiers tall, where 4 would do.** Add `rise K2 P2`, `height O 4` and `size edge 30 tier 40` to examples/room.wedge. K2 and L2 are chosen freely at -1, so the report has 5 tiers and the stack is 200 mm tall. Adding `height K2 0` and `height L2 0` gives 4 tiers and 160 mm. The ticket's reason was a case with room for 4. Should free heights stay at 0 or above when they can?
2. **Reordering the cells can change what a `height` means,** if two corners that aren't copies tie for farthest. This has 1 tier, measured from C. With its two squares swapped it has 2, measured from F, and C is at -1. The report does name the corner.

       symmetry 1
       point A = O E
       point B = O N
       point C = A N
       point D = O W
       point F = D N
       square O A C B
       square O B F D
       rise C B
       level F B
       height O 1

3. **Fixing a point at the height that it already had can change the parts.** The dome chooses 6 for O and has 304 parts. With `height O 6` it has 296, so parts that are already made may no longer fit.
4. **A save that fails leaves two vaults' plates in one folder.** Build the dome with a size, put a folder in place of `plate1.svg`, and build the star with a size there. It exits with 2 and names that file, but doesn't say that `plate2.svg` is now the star's while `plate0.svg` is still the dome's.
5. **Two heights that are each in range can be refused together,** as `height O 4` and `height A 5` are in the dome. That's the open question in NOTES.md. No vault could keep both, so the refusal looks right.
