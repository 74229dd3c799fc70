# Notes

## Rules that must always hold
1. No plant's full-grown spread crosses a path, corners included, or covers a sprinkler. Nor does it
   hang over the edge of the bed, since what lies outside may be a path.
2. No plant crowds a neighbor beyond the allowed overlap. That's a percentage of the smaller plant's
   spread, measured along the line between the two stems, and it's 0% unless the plan allows more.
3. No plant above the height limit reaches into a driveway's sight line, even with its leaves. One
   that's exactly at the limit may go in.
4. The drawing, the planting list and the order agree plant for plant, and so do each section's list
   and drawing.
5. The order is in whole trays, never leaves us short, and shows the spares separately.
6. Every reading, taken from the pegs that it names, leads to its plant's spot on the drawing and to no
   other. None is longer than the tape.
7. Beds are planted in clumps. Each plant is in just one section, with the rest of its clump. That
   section's pair reaches all of the clump's plants, and is the best for at least one.
8. A substitution never moves a plant or changes a reading.
9. Whatever the seed, no bay or stretch of ground is left bare beyond the limits in README.md, and
   spare ground at the front never goes to a clearly taller plant where a shorter one fits.
10. Every sight line, path and sprinkler that misses its bed is warned of, and every view line that's
    over 1 m from it, and no other.

## Other rules that a user would notice

### Shares, heights and clumps
- A share is a part of the planted ground by full-grown spread, and not of the number of plants. By
  number, one shrub would count for no more than one seedling.
- When the shares or the order of heights can't be met, they give way, and the program warns. The rules
  above never give way.
- Plants whose heights are within a quarter of each other mingle.
- Without a `clump` line, a clump is about 15 plants for a spread under 30 cm, 9 under 45 cm, 6 under
  75 cm, 3 under 1.5 m, and otherwise 1. Sizes vary, and more so where room is short.
- Where there's room for only one or two plants, or a drift of one plant runs on beyond its pair's
  reach, those plants usually join a clump of their kind that they touch. Otherwise they're listed as a
  new clump, even of one or two.

### Spare ground
- A plant's own share isn't spare ground. So a tall plant with a large share of a shallow bed can still
  come near the viewing edge, and more so if a low one has had to take ground behind it.
- A gap among shorter plants is ground whose nearest plant, in the same bay, is clearly shorter, where
  the mix has a shorter plant that's also wider. It has to be within about 50 cm of that plant's spread,
  or else close to ground that its kind could use in the empty bed. So an empty bay, or an arm that's too
  narrow for the shorter plant, gets the taller one, even at the front.
- A small hole is left bare only behind plants of over twice the height, and never in a sight line.
- A gap or a bay with less than 5 cm to spare may or may not be planted.

### Edges, pegs and tapes
- A spread may touch an edge, a path, a clearance or a sight line exactly. At a path's corner it keeps
  up to 5 mm away.
- Stems go only where whole centimeters on the tape lead. So a plant needs a few millimeters to spare,
  and an exact fit may get fewer plants, or none.
- Reach, and which pair is best, go by the true distance to the stem, and not by the rounded reading.
- A pair's pegs may be farther apart than the tape is long.

### Substitutes
- A plan's substitutions are judged together, so a narrower substitute can make room for a wider one.
  Only the first misfit that's found is reported. Where two plants would crowd each other, the line
  that's blamed is that of a substitute that's wider than its original.
- A substitute's row comes where the first of the plants that it stands for, or itself, is in the mix.

### The sheets
- A drawing is one page that shows its pegs, so the numbers get too small to print when the bed or the
  section, with its pegs, spans more than about 50 of its smallest plants. They can still be zoomed on
  a screen.
- A peg's letter is on the peg, unless it would hide something. Then a ring marks the peg, and a line
  leads to the letter. In a bed with one pair, a letter can be pushed off the map if the pegs are almost
  together, or among many sprinklers.
- A section's drawing shows only its own two pegs. Its key has every plant of the mix, even with a count
  of 0, while the list names only those to carry there. An empty section isn't on the list.
- Spares are worked out for each plant over all the beds, and rounded up.
- The plan code is made from the plan's text and from where its plants went, so sheets that disagree have
  different codes, even after the program changes. The same plan gives the same sheets.
- A folder that has a nursery order has all its sheets. Files with other names are left alone.

### Reading a plan
- Names match whatever their case. A line that isn't understood is refused, and never skipped.
- Lines end with LF or CR LF. Any other kind of line break within a line is refused, even in a comment.
- Lengths and points are whole millimeters, up to 100 km, and a tray or a clump is at most a billion
  plants. These limits only keep the arithmetic exact.
