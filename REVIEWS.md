# Reviews

## 2027-01-09, at d8d06f1
One bug was found. No plant broke a rule about paths, overlap or sight lines, and no sheets disagreed.

### Bug: a large part of a bed is left bare, with no warning

    plant Frangipani
      spread 4m
      height 5m
      tray 1
    plant Gazania
      spread 30cm
      height 20cm
      tray 24
    bed Border
      outline 0,0 21,0 21,11 0,11
      view 0,0 21,0
      pegs 0,-5 21,-5
      path 1m 0,7.5 21,7.5
      mix 60% Frangipani
      mix 40% Gazania

**The right answer.** The 3 m strip behind the path is too narrow for Frangipani, so it should have
Gazania. SPEC.md says that the program fills the bed. NOTES.md says that ground which a plant can't use
goes to the shortest plants that fit, and excepts only "a small hole" behind much taller ones. If the
shares then can't be met, it says that they give way, with a warning.

**What it did.** It reported 710 plants, warned of nothing and exited with 0. Behind the path there's no
plant from x = 1.5 to 19.1, though both ends are planted. That's 17.6 m by 3 m, or nearly a quarter of
the bed, right beside the path. With `height 40cm` for Frangipani the whole strip is planted, with 585
gazanias in place of 85. Seeds 1 to 10 all leave a bare stretch, of 5.9 to 18.9 m.

Ordinary shrubs do it too. Take Hibiscus (`spread 1.2m`, `height 1.8m`) and the same Gazania at 50% each,
with `outline 0,0 20,0 20,5 0,5`, `view 0,0 20,0`, `pegs 0,-5 20,-5` and `path 60cm 0,3.7 20,3.7`. The 1 m
strip behind the path is bare for 9.2 m at a stretch, or 14.9 m with `seed 5`, again with no warning.

### For the owner to decide
These follow README.md and NOTES.md, but could hurt. Each bed is a rectangle, seen from a long side.

- **Should a tall substitute at the front be warned of?** A 10 by 5 m bed has 50% Salvia (1.5 m tall),
  30% Lavender (50 cm) and 20% Gazania (20 cm), all 40 cm wide. With `substitute Salvia` under Gazania,
  54 salvias line the viewing edge and hide the lavender. There's no warning, since it goes by the
  average of all the salvias.
- **Should a sight line that no plant is low enough for be warned of?** In a 12 by 5 m bed of that
  Hibiscus and Gazania, `sightline 10cm 0,0 8,0 0,5` leaves a third of the bed bare, with no warning.
- **Should a `view` line that's far from its bed be warned of,** as a stray path is? Under an 8 by 3 m
  bed at 0,0, `view 20,30 28,30` silently puts the tall plants along y = 0, where the front was meant.
- **Is "no room was found for Lobelia" clear enough when it's the original that didn't fit?** A 6 by 2 m
  bed of 3 m trees, with 20 cm Lobelia as their substitute, stays empty and gets that warning.
- **Should a slightly wider substitute be refused?** A 61 cm Dahlia can't replace a 60 cm Canna in a
  6 by 4 m bed. This is the last open question in NOTES.md.

### What was tried
- 2,500 random plans with bent paths, sprinklers, sight lines, tapes, sections and substitutes, some
  100 km from the origin. None crashed, and 532 were refused as mistakes. A separate checker read the
  files of the other 1,968. It checked each plant against the site and its neighbors, followed each
  reading, and compared the drawings, lists and order. It found nothing wrong.
- 471 plain beds of trees, shrubs and ground cover, looking for bare holes and plants with no room.
- Names with markup, accents, emoji, `#` and odd spaces. A plan that's empty, doubled, not UTF-8, piped
  in or reached by a link, and a sheet given as the plan.
- A linked folder, a sheet that's a link or a folder, a refused substitute over old sheets, and 12 runs
  at once into one folder. No plan was lost, and no folder mixed two plans. A sheet that links out of
  its folder stops the run with exit code 3.
- Speed, with 26,000 plants, 50 species, 325 pairs of pegs and 500 beds, each in under 25 s. Two unlikely
  beds of under 9,000 plants were slow: one with 2,400 sprinklers took 81 s, and one whose outline and
  view had 2,000 points took 46 s. With 360 points it took 7 s.
- Not tried: a browser or a printer, a full disk, or a crash while saving.

## 2027-01-09, second review, at bc474c8
Two more bugs were found, both in how a bed is filled. The code is the same as in the review above.

### Bug: clumps of the tallest plant stand on the viewing edge, with no warning

    plant Verbena
      spread 30cm
      height 1.5m
      tray 6
    plant Lavender
      spread 45cm
      height 50cm
      tray 6
    plant Juniper
      spread 90cm
      height 30cm
      tray 6
    bed Border
      outline 0,0 20,0 20,8 0,8
      view 0,0 20,0
      pegs 0,-6 20,-6
      mix 40% Verbena
      mix 30% Lavender
      mix 30% Juniper

**The right answer.** No Verbena at the front of this plain bed. SPEC.md puts taller plants farther from
the viewing edge. NOTES.md gives spare ground to the shortest plants that fit, and leaves a gap among
shorter plants bare if only a clearly taller one would fit. Here Juniper and Lavender each fit both
gaps, for instance at 7.9,0.46 and 11.2,0.46.

**What it did.** It reported 828 plants, warned of nothing and exited with 0. Clumps 109 and 111 are 31
verbenas, 1.5 m tall, right on the viewing edge from x = 7.2 to 8.8 and from 10.5 to 12.5. They hide the
junipers and lavender behind them. Every other verbena is at least 4.7 m back. Seeds 2, 3, 4 and 9 do it
too. With other spreads, shares and rectangles for these three plants, 308 of 4,860 runs put the tallest
within 1 m of the viewing edge and gave no warning.

### Bug: a part of a bed that has room for only one or two plants is left empty

    plant Hibiscus
      spread 1.2m
      height 1.8m
      tray 1
    bed Hedge
      outline 0,0 24,0 24,1.5 0,1.5
      view 0,0 24,0
      pegs 0,-8 24,-8
      path 1m 3,0 3,1.5
      path 1m 6.5,0 6.5,1.5
      mix 100% Hibiscus

**The right answer.** The two bays that the paths cut off are each 2.5 by 1.5 m, and hold two shrubs, so
they should be planted. SPEC.md says that the program fills the bed. NOTES.md lets clump sizes vary where
room is short, and leaves ground bare only behind taller plants or among shorter ones. This bed has one
kind of plant, so it isn't the first review's bug.

**What it did.** It planted 12 shrubs, none in the first 7 m, warned of nothing and exited with 0. Of
seeds 1 to 10, only seed 3 plants both bays, and seven plant neither.

The same shrub does worse in these beds. The only warning there is that the plants cover less than a
third of the bed.
- A 30 by 1.5 m hedge, with `pegs 0,-10 30,-10` and a 20 cm sprinkler every 2.5 m along its middle, has
  12 bays. It gets **4 shrubs,** or just 2 with seven of the ten seeds. With `clump 1` each bay gets one.
- A 5 by 5 m bed with `path 1m 2.5,0 2.5,5` and `path 1m 0,2.5 5,2.5` has four equal 2 m squares. It gets
  **one shrub** with every seed tried, and three squares stay empty. With half the mix as Gazania, it
  still gets one, and Hibiscus has 12% of the ground.

### For the owner to decide
- **Should a failed save keep the old sheets?** They're all removed first, as README.md says. With a limit
  on file size in place of a full disk, the run exited with 3 and left the folder empty. If the plan has
  been edited since the holes were dug, it no longer gives those sheets.
- **Should a plan that stops in the middle of a line be warned of?** With `sightline 60cm 0,0 4,0 4,3 0,3`
  as the last line, losing the last corner leaves a valid triangle. In an 8 by 3 m bed, plants 1.5 m tall
  then went in the other half, with no warning. Only the missing line break shows that it was cut.
- **Should a huge bed be questioned?** An 8 by 3 m outline that's typed in centimeters, as
  `0,0 800,0 800,300 0,300`, takes 44 s and replaces the sheets with ones for 2.3 million plants.

### What was tried
- 1,200 random rectangles with two to six kinds of plant and their own `clump` lines, measured for tall
  plants in front and for bare ground. None crashed. Then beds cut up by paths and sprinklers.
- 300 of those plans through the program as it was before substitutes (9d6d89d). Every sheet was the
  same, byte for byte.
- 400 runs that were killed at random over another plan's sheets, 315 of them while saving. No folder
  mixed two plans, or had an order without all its sheets. A kill can leave a hidden temporary file.
- A full or closed standard output, odd folder names, a dangling link named like a sheet, a UTF-16 plan,
  and a plan read from a sheet's file through standard input. No plan was lost.
- Lengths and points with commas, signs, exponents and other units. Each was read rightly or refused.
- Speed, with 15 m trees over 10 cm plants, `clump 1` and `clump 1000000000`, 50% overlap, 500 m verges
  that only just fit, round paths, and pegs 1 mm or 200 km apart. Each took 4 s or less.
- Still not tried: a browser or a printer, since there was neither. The layouts were looked at by
  plotting the drawings' circles.
