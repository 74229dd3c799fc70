# bedsheets

bedsheets is for gardeners who set out odd-shaped planting beds with a tape and two fixed pegs. You
describe each bed and its mix of plants in a text file, which is called the plan. The program fills the
bed with natural-looking clumps, with the taller plants farther from the viewing edge. It then writes
the sheets: a drawing and a planting list for each bed, and one nursery order in whole trays.

## An example
The plan in examples/gate.txt has a 5 m border of agapanthus and gazania, with two pegs 2 m in front of
it. From the top of this project, build the program and run it on that plan:

    stet release -o out/bedsheets
    out/bedsheets examples/gate.txt --out tmp/sheets

The program prints:

    Bed 1, Gate: 63 plants in 11 clumps
    Wrote 3 files to tmp/sheets

The gardener takes tmp/sheets/bed-1-planting.txt to the bed. These are some of its lines:

    PLANTING LIST: Gate
    Plan code 588d01. Use only with sheets that have the same code.

    All lengths are in meters. Peg A is at (0,-2) and peg B at (5,-2), 5.00 apart.

    Clump 1: 4 x Agapanthus
      Plant    From A  From B  Side
      1.1        3.73    5.42  left
      1.2        4.28    5.59  left
      1.3        3.94    5.04  left
      1.4        4.12    5.96  left

To place plant 1.1, hook a tape on each peg, and dig where 3.73 m from A meets 5.42 m from B. The tapes
meet in two places, so stand at A, face B, and take the one on your left. That plant is the middle of
its clump. Work down the list, which goes from the back of the bed to the front. The drawing,
tmp/sheets/bed-1-drawing.svg, shows the same plants with their numbers.

The order to send to the nursery is tmp/sheets/nursery-order.txt:

    Plant       Trays  Per tray  Ordered  To plant  Spares
    Agapanthus      4         6       24        19       5
    Gazania         2        24       48        44       4
    Total           6                 72        63       9

    Spares are 5% extra, plus the rest of the last tray. They aren't on the drawings.

To lay out a bed of your own, copy that plan and change it. The one in examples/office-park.txt has two
beds, with a path, sprinklers and a driveway's sight line.

## What a run writes
| File | What it holds |
|-|-|
| `bed-1-drawing.svg`, … | The drawing shows every plant at its full-grown spread, with its clump and number. Open or print it from a browser. |
| `bed-1-section-2-drawing.svg`, … | Each section of a long bed also has a drawing of its own, at a larger scale. |
| `bed-1-planting.txt`, … | The list gives each plant's reading, which is its distances from two pegs and its side of the pegs' line. |
| `nursery-order.txt` | The order gives the trays of each plant, with the number to plant and the spares in separate columns. |

Where the tapes would cross within 20 degrees of a straight line, a reading also has an offset, and
that's the one to use. It gives a length along the pegs' line, and one out from it at a right angle.

A run replaces the sheets that are already in the folder, and may print [warnings](#warnings). It exits
with 1 for a mistake in the plan, 2 for a wrong option or a plan that can't be read, and 3 if the sheets
couldn't be saved. A bed of 20,000 plants takes about 2 seconds.

## The plan
A plan is a text file with any number of plants and beds. Lengths need a unit, `cm` or `m`. Points are
`x,y` in meters from any origin that suits the bed, with x to the right and y up the page, as seen from
above.

    overlap 10%        # of the smaller of two neighbors' spreads, up to 50%; 0% if left out
    spares 5%          # to order on top of what's planted, up to 100%; 0% if left out
    tape 30m           # optional: the tapes' length, in whole centimeters

    plant Agapanthus
      spread 55cm      # full-grown width
      height 80cm
      tray 6           # plants in a nursery tray

    plant Gazania
      spread 30cm
      height 20cm
      tray 24
      clump 7          # optional: the usual number in a clump

    bed Gate
      outline 0,0 8,0 9,3 4,4 0,3   # the corners in order; more outline lines carry on the list
      view 0,0 8,0                  # the edge that it's seen from; add a line for each other edge
      pegs 1,-2 7,-2                # A and B; best wide apart, and a little outside the bed
      path 90cm 5,0 5.5,2 5,4       # the width, and then the center line
      sprinkler 20cm 2,2 7.5,1.5    # the radius to keep clear, and then each head
      sightline 60cm 0,0 3,0 0,2    # the height limit, and then the area's corners
      mix 60% Agapanthus            # shares of the planted ground, which add up to 100%
      mix 40% Gazania
      seed 2                        # optional: another number gives another arrangement

A bed may have any number of `path`, `sprinkler` and `sightline` lines, or none. They apply to that bed
alone, so repeat a sight line under each bed that it crosses, measured from that bed's origin. Beds
aren't checked against each other, so **a forgotten sight line can't be noticed.**

A path includes the outer corner of each bend. Its two outer edges run on until they meet, but each by
at most half the path's width, and if they haven't met by then, a straight line joins their ends. So a
path that doubles straight back is squared off. A `path` line that ends on its first point has a bend
there too, and a point that's repeated straight after itself counts once. Separate `path` lines aren't
joined, and a path's ends are round.

## Spare ground
Each plant first gets its share, from the back of the bed to the front. The ground that's left goes to
the shortest plant that fits, even just one or two, and even if the shares then give way. Whatever the
seed:
- Every bay that paths, sprinklers or the outline cut off is planted, if a plant fits there with **5 cm to
  spare** all round.
- Wherever a plant of the mix would still fit with 5 cm to spare, its stem there is **within 50 cm** of
  another plant's spread. That's the limit of a small hole, which may be left behind much taller plants.
- The only exception is a gap among shorter plants that only a clearly taller one fits, which stays bare.
  Clearly taller means by over a quarter.

## Long beds
A bed that's too long for one pair of pegs may have several `pegs` lines, each with one pair. Each makes
a section, numbered from 1. The pegs are lettered as they first appear, up to 26 in a bed, and a point
that comes again keeps its letter. This is from examples/driveway.txt:

    tape 30m

    bed Driveway
      outline 0,0 40,0 40,3 0,3
      view 0,0 40,0
      pegs 0,-3 8,-3     # section 1: A and B
      pegs 8,-3 16,-3    # section 2: B and C
      pegs 16,-3 24,-3
      pegs 24,-3 32,-3
      pegs 32,-3 40,-3
      …

The report has a line for each section:

    Bed 1, Driveway: 639 plants in 100 clumps
      Section 1, pegs A and B: 141 plants in 18 clumps
      Section 2, pegs B and C: 118 plants in 19 clumps
      …

A pair reaches a spot if neither peg is farther away than the tape is long. Without a `tape` line, it
reaches everywhere. No stem goes where no pair reaches. Of the pairs that reach a spot, the best is one
that needs no offset there, then the one whose farther peg is nearest, then the earliest. Each clump is
in one section, whose pair reaches all its plants and is the best for at least one. The bed is still
filled as one, and shares, heights and the order go by the whole bed.

The list goes section by section, and from back to front in each, with clump numbers that run on through
the bed. Sides and offsets go from a line's first peg, facing its second. A section with plants starts
like this:

    Section 2: pegs B (8,-3) and C (16,-3), 8.00 apart
    Carry here:
      8 x Bird of paradise
      27 x Agapanthus
      83 x Gazania

It also gets its own drawing, where other sections' plants are pale and unnumbered. The bed's drawing
has every plant, every peg and each pair's line.

## Substitutes
If the nursery runs out of a plant after its holes are dug, another can take its place. A plant may have
one `substitute` line, which names another plant, defined anywhere in the plan. This is from
examples/island.txt:

    plant Canna
      spread 60cm
      height 1.5m
      tray 6
      substitute Dahlia

    plant Dahlia
      spread 55cm
      height 1.2m
      tray 5

Leave the `mix` lines as they are. Every bed is laid out just as it would be without the line, and then
Dahlia takes Canna's spots, with the same labels, readings, clumps and sections. The drawings, the lists
and the order show Dahlia with its own spread, height and tray, and Canna is on none of them. The shares
obtained and the warnings describe the bed as it will now be planted, and the sheets have a new code.

Several plants may share a substitute, and it may already be in a mix. It then has one row in each
summary, key, count to carry and order. The shares asked for are added up, spares go by the combined
count, and clumps stay separate.

After the beds, the report has a line for each `substitute` line, in the plan's order. It counts over all
the beds, even if that's 0:

    Bed 1, Island: 161 plants in 20 clumps
    Substituted 16 x Dahlia for Canna

A substitution that can't be made is a mistake in the plan, and no sheet is written or removed. That
includes an unknown name, and a substitute that has a `substitute` line itself. It also includes **a
substitute that's too wide or too tall for any one of its spots,** so that it would leave the bed, cross a
path, cover a sprinkler, block a sight line or crowd a neighbor beyond the allowed overlap. If the dahlias
above were 70 cm wide:

    bedsheets: island.txt:11: 'Dahlia' can't replace 'Canna' in Island: plant 1.4 would crowd plant 1.1 (Dahlia)

## Warnings
A warning points to a likely slip in the plan, or to a layout that falls short of it. The sheets are still
written, and the exit code is 0. Warnings go to standard error, bed by bed, and each names its bed:

    warning: Gate: the sightline on line 17 doesn't reach the bed

A bed's warnings come in the order of this table, except that the first two kinds are mixed, in the
order of the plan's lines.

| The warning | When it's given |
|-|-|
| the path on line 15 doesn't reach the bed | A path with its width and corners, a sight line's area, or a sprinkler head with its clearance has no point in common with the bed. Touching the outline counts as reaching it, and so does surrounding the bed. A line's heads are counted from 1, as in "sprinkler 2 on line 19". |
| the view on line 14 is over 1 m from the bed | The line's nearest point is over 1 m from the ground inside the outline. The line still counts as a viewing edge. |
| the plants cover less than a third of the bed | The bed has plants, but their spreads add up to less than a third of its outline. Ground beyond the tape counts as part of the bed. |
| no room was found for Canna | A plant of the mix got no spot. If it has a substitute, that gets none of its spots either, and is the one that's named. |
| Canna got 10% of the planted ground, not 20% | A share is off by over 5 points. This and the last kind come together, in the order of the mix. |
| Salvia is, on average, nearer to the viewing edge than the shorter Lavender | A clearly taller plant is nearer on average, both by the stems and by the far sides of the spreads. Each `mix` line's spots are judged separately, at the size that will be planted. A substitute is named with its original, as in "Salvia (for Gazania)". |
| the tapes cross too flatly for most plants; set the pegs wide apart, and back from the bed | Over half of the bed's plants need an offset, each from its own pair. |
| part of the bed is beyond the tape | Ground that no pair reaches could hold a circle 10 cm across, even under a path. A smaller piece may or may not be warned of. |
| the pegs on line 12 measure no plant | The bed has several sections, and this one is empty. |

Whether a path reaches its bed goes by its true corners, without the 5 mm that plants keep away from
them. A corner that's within a millionth of a millimeter counts as touching.

## What's proved, and what's only tested
**It's proved that no plant leaves its bed, crosses a path, covers a sprinkler, blocks a sight line or
crowds a neighbor.** That's because every plant is checked as it's placed, and the check is proved right.
It's also proved that each plant's reading leads to its spot, that the drawings, the lists and the order
are made from the same plants, and that the order is never short.

**Reading the plan, the shape of a path's corners, how well a bed is filled, the warnings and what's
printed on the sheets are only tested.** The proofs start once the plan has been read, and stop before its
plants and numbers are turned into drawings and text. They say nothing about a run that crashes or never
ends.

The rest of this part gives the details, and `stet prove --list-claims` lists the claims themselves.

### Checked for each plant as it's placed
A search chooses the spots, and nothing is proved about how much of the bed it fills. It's proved that
every plant is checked, a substitute at its own size, and that one which passes keeps these rules:
- All the ground under its full-grown spread is in the bed, off every path and sprinkler's clearance,
  and outside any sight line that it's too tall for. Working out the shape of a path's corners is only
  tested.
- It overlaps no other plant in its bed by more than is allowed, and shares a hole with none.
- Its stem is at least 10 cm from every peg of the bed.
- The two lengths that the gardener is to use are each right to a millimeter, from its section's pegs.
  No other plant in the section has the same reading.
- Its section's pair reaches it, and no length in its reading is longer than the tape.
- It's in the same section as the rest of its clump, and that pair is the best for at least one of them.
  That the list keeps those plants together, as one clump, is only tested.

### Proved
- A reading gives the right side of the pegs' line. It has an offset wherever the tapes cross within 20
  degrees of a straight line (to a hundredth of a degree). The distances that are then given only as a
  check are right to the nearest centimeter.
- A peg's letter stands for no other peg of its bed.
- A bed's drawings and list are made from the same plants, each with a label of its own. They're given
  the same outline, paths, sprinklers, sight lines and pegs that those plants were checked against.
- Each plant is in just one clump and one section, and each clump is of one kind of plant. The counts
  for the list's summary are of those same plants.
- The order counts those plants exactly, over all the beds, with each kind once. It has the fewest whole
  trays that cover them and the plan's spares. What's ordered is what's planted plus the spares.
- Once the beds are laid out, substitution changes no plant's label, spot, clump, section or reading. Each
  of an original's spots gets its substitute, and every other plant stays what it was. A plan with no
  substitutes keeps its beds just as they were laid out.
- A substitute is refused for its size only if some plant would then leave the bed, cross a path, cover
  a sprinkler, block a sight line or crowd a neighbor.
- No sheet is saved or removed if the plan is refused, for that or any other mistake.
- A run that makes sheets and exits with 0 has saved them all in the folder that was named: each bed's
  drawing and list, a drawing for each planted section of a bed with several, and the order. It saves no
  other file, and removes only files that are named like sheets.

### Only tested
- The plan is read rightly, and an outline that crosses or touches itself is refused.
- A path's bends are all found, and each one's shape holds its whole corner and under 5 mm more.
- Each warning is given just when it should be. The scripts in test/ work out every bed's warnings for
  themselves, and test/sheets.py tries over 10,000 sight lines, paths, sprinklers and views.
- The program can tell which file names are those of sheets, joins each name to the folder rightly, and
  never replaces the plan itself.
- The sheets show the plants, readings and order that were worked out. test/sheets.py reads the files
  back for over 100 odd beds, follows the tapes, and checks the rules above and that the sheets agree
  plant for plant. It compares each drawing's outline, pegs, paths and their corners, sprinklers, sight
  lines, viewing edges, scale bar, numbers and colors with the plan, and checks that no filled shape
  hides a number, a peg's letter or a sprinkler. It doesn't render the drawing, so it only estimates how
  wide a text is.
- The sections have the right headings, letters, order, counts and drawings, and so does the report.
  test/sections.py reads those back for over 50 beds, and follows each reading from the pegs that it
  names.
- `substitute` lines don't affect how a bed is first laid out. The sheets show the merged rows and shares
  and never the original, the report counts each line, and a refusal names the right line and plant.
  test/substitutes.py runs over 80 plans with and without those lines, and compares their files.
- No seam between sections is left bare.
- The two tapes meet within a millimeter of the spot on the drawing.
- The rules for spare ground hold. src/cover.tests draws odd beds and mixes, and tries every point of a
  4 cm lattice for room that was missed. It also looks for empty bays, and for tall plants in gaps at the
  front.
- Beds are well filled, in clumps, close to their shares and with the taller plants behind. These are
  aims, and a bed's shape can defeat them.
- The old sheets are all removed, and a crash, a failing disk or two runs at once never leave sheets of
  two plans in the folder.

## For the next programmer
A run goes through these modules of src/, in this order:
1. plan.stet reads the text into a `Plan`.
2. fill.stet searches for each bed's `Layout`. Only layout.stet can add a plant to one, and it holds the
   proved rules.
3. planting.stet labels the plants, which makes a `Planting`, and substitution.stet puts in any
   substitutes.
4. sheets.stet makes each `Sheet`, by drawing.stet, planting_list.stet and order.stet, and folder.stet
   saves them.
5. advice.stet works out the warnings.

Most modules have their tests beside them, and src/runs has tests of whole runs. The scripts in test/ try
the built program, with the checks in test/checks, which share no code with it. To check a change, run
`stet prove --thorough` and then `stet test --thorough --scripts`. NOTES.md has the rules that must always
hold.
