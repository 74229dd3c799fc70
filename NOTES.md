# Notes

## Open questions
SPEC.md and the tickets leave these open. Each has the answer that the program gives today.

- **Is a share a part of the ground, or of the number of plants?** Of the planted ground, by
  full-grown spread. By number, one shrub would count for no more than one seedling.
- **How is the allowed overlap measured?** As a percentage of the smaller plant's spread, along the
  line between the two stems. It's 0% unless the plan allows more.
- **Is a tall plant "in" a sight line by its stem or by its leaves?** By its leaves, which is safer.
  A plant that's exactly at the height limit may go in.
- **May a plant hang over the edge of the bed?** No, since what lies outside may be a path.
- **What gives way when the shares or the order of heights can't be met?** They do, and the program
  warns. The rules below never give way.
- **What counts as a gap among shorter plants?** Ground whose nearest plant, in the same bay, is clearly
  shorter, where the mix has a shorter plant that's also wider. It has to be within about 50 cm of that
  plant's spread, or else close to ground that its kind could use in the empty bed. So an empty bay, or
  an arm that's too narrow for the shorter plant, gets the taller one, even at the front.
- **Does a plant's own share count as spare ground?** No. A tall plant with a large share of a shallow
  bed can still come near the viewing edge, and more so if a low one has had to take ground behind it.

## Rules that must always hold
1. No plant's full-grown spread crosses a path, corners included, leaves the bed or covers a sprinkler.
2. No plant crowds a neighbor beyond the allowed overlap.
3. No plant above the height limit reaches into a driveway's sight line.
4. The drawing, the planting list and the order agree plant for plant.
5. The order is in whole trays, never leaves us short, and shows the spares separately.
6. Every reading, taken from the pegs that it names, leads to its plant's spot on the drawing, and to
   no other.
7. Every sight line, path and sprinkler that misses its bed is warned of, and every view line that's over
   1 m from it, and no other.
8. No reading is longer than the tape.
9. Each plant is in just one section, and that section's list and drawing agree plant for plant.
10. Each clump is in one section, whose pair reaches all its plants and is the best for at least one.
11. A substitution never moves a plant or changes a reading.
12. Whatever the seed, no bay or stretch of ground is left bare beyond the limits in README.md.
13. Spare ground at the front never goes to a clearly taller plant where a shorter one fits.
14. Beds are planted in clumps.

## Other rules that a user would notice
- A spread may touch an edge, a path, a clearance or a sight line exactly. At a path's corner it keeps
  up to 5 mm away.
- Whether a path reaches its bed goes by its true corners, without those 5 mm. A corner that's within a
  millionth of a millimeter counts as touching.
- A drawing is one page that shows its pegs, so the numbers get too small to print when the bed or the
  section, with its pegs, spans more than about 50 of its smallest plants. They can still be zoomed on
  a screen.
- A section's drawing shows only its own two pegs. Its key has every plant of the mix, even with a count
  of 0, while the list names only those to carry there. An empty section isn't on the list.
- A pair's pegs may be farther apart than the tape is long, with no warning.
- Reach, and which pair is best, go by the true distance to the stem, and not by the rounded reading.
- Where a drift of one plant runs on beyond its pair's reach, the rest joins a clump of its kind that it
  touches, or is listed as a new one. So there may be clumps of one or two plants there.
- Unreached ground that's too small for a 10 cm circle may or may not be warned of. Ground under a path
  counts. Unreached ground also counts as part of the bed in the warning about a third of it.
- Stems go only where whole centimeters on the tape lead, and never within 10 cm of any peg. So a
  plant needs a few millimeters to spare, and an exact fit may get fewer plants, or none.
- Where the tapes cross within 20 degrees of a straight line, the list also gives an offset from the
  pegs' line, and that's the one to use. There's a warning if most of a bed's plants need one, each
  by its own pair.
- On the drawing, a peg's letter is on the peg, unless it would hide something. Then a ring marks the
  peg, and a line leads to the letter.
- Without a `clump` line, a clump is about 15 plants for a spread under 30 cm, 9 under 45 cm, 6 under
  75 cm, 3 under 1.5 m, and otherwise 1. Sizes vary, and more so where room is short.
- Plants whose heights are within a quarter of each other mingle.
- A small hole is left bare only behind plants of over twice the height, and never in a sight line.
- Where there's room for only one or two plants, they usually join a clump of their kind that they touch.
  Otherwise they're a clump of their own.
- A gap or a bay with less than 5 cm to spare may or may not be planted.
- There's a warning for a plant with no room, a share that's off by over 5 points, a clearly taller
  plant that's nearer on average than a shorter one, both by their stems and by the far sides of their
  spreads, and plants whose spreads add up to less than a third of the outline. The sheets are still
  written, and the exit code is 0.
- A plan's substitutions are judged together, so a narrower substitute can make room for a wider one.
  Only the first misfit that's found is reported. Where two plants would crowd each other, the line
  that's blamed is that of a substitute that's wider than its original.
- A substitute's row comes where the first of the plants that it stands for, or itself, is in the mix.
- Where an original found no room, its substitute gets no spots either, and the warning names the
  substitute.
- Spares are worked out for each plant over all the beds, and rounded up.
- The same plan gives the same sheets. Each sheet has a code that's made from the plan's text and from
  where its plants went, so sheets that disagree have different codes, even after the program changes.
- A folder that has a nursery order has all its sheets. Files with other names are left alone.
- Names match whatever their case. A line that isn't understood is refused, and never skipped.
- Lines end with LF or CR LF. Any other kind of line break within a line is refused, even in a comment.
- Lengths and points are whole millimeters, up to 100 km, and a tray or a clump is at most a billion
  plants. These limits only keep the arithmetic exact.
