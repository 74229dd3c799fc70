# Reviews

## 2027-01-09, at d8d06f1
One bug was found. No plant broke a rule about paths, overlap or sight lines, and no sheets disagreed.

### Bug: a large part of a bed is left bare, with no warning

    plant Frangipani
      spread 4m
      height 5m
      tray 1
    plant Gazania
      spread 30cm
      height 20cm
      tray 24
    bed Border
      outline 0,0 21,0 21,11 0,11
      view 0,0 21,0
      pegs 0,-5 21,-5
      path 1m 0,7.5 21,7.5
      mix 60% Frangipani
      mix 40% Gazania

**The right answer.** The 3 m strip behind the path is too narrow for Frangipani, so it should have
Gazania. SPEC.md says that the program fills the bed. NOTES.md says that ground which a plant can't use
goes to the shortest plants that fit, and excepts only "a small hole" behind much taller ones. If the
shares then can't be met, it says that they give way, with a warning.

**What it did.** It reported 710 plants, warned of nothing and exited with 0. Behind the path there's no
plant from x = 1.5 to 19.1, though both ends are planted. That's 17.6 m by 3 m, or nearly a quarter of
the bed, right beside the path. With `height 40cm` for Frangipani the whole strip is planted, with 585
gazanias in place of 85. Seeds 1 to 10 all leave a bare stretch, of 5.9 to 18.9 m.

Ordinary shrubs do it too. Take Hibiscus (`spread 1.2m`, `height 1.8m`) and the same Gazania at 50% each,
with `outline 0,0 20,0 20,5 0,5`, `view 0,0 20,0`, `pegs 0,-5 20,-5` and `path 60cm 0,3.7 20,3.7`. The 1 m
strip behind the path is bare for 9.2 m at a stretch, or 14.9 m with `seed 5`, again with no warning.

### For the owner to decide
These follow README.md and NOTES.md, but could hurt. Each bed is a rectangle, seen from a long side.

- **Should a tall substitute at the front be warned of?** A 10 by 5 m bed has 50% Salvia (1.5 m tall),
  30% Lavender (50 cm) and 20% Gazania (20 cm), all 40 cm wide. With `substitute Salvia` under Gazania,
  54 salvias line the viewing edge and hide the lavender. There's no warning, since it goes by the
  average of all the salvias.
- **Should a sight line that no plant is low enough for be warned of?** In a 12 by 5 m bed of that
  Hibiscus and Gazania, `sightline 10cm 0,0 8,0 0,5` leaves a third of the bed bare, with no warning.
- **Should a `view` line that's far from its bed be warned of,** as a stray path is? Under an 8 by 3 m
  bed at 0,0, `view 20,30 28,30` silently puts the tall plants along y = 0, where the front was meant.
- **Is "no room was found for Lobelia" clear enough when it's the original that didn't fit?** A 6 by 2 m
  bed of 3 m trees, with 20 cm Lobelia as their substitute, stays empty and gets that warning.
- **Should a slightly wider substitute be refused?** A 61 cm Dahlia can't replace a 60 cm Canna in a
  6 by 4 m bed. This is the last open question in NOTES.md.

### What was tried
- 2,500 random plans with bent paths, sprinklers, sight lines, tapes, sections and substitutes, some
  100 km from the origin. None crashed, and 532 were refused as mistakes. A separate checker read the
  files of the other 1,968. It checked each plant against the site and its neighbors, followed each
  reading, and compared the drawings, lists and order. It found nothing wrong.
- 471 plain beds of trees, shrubs and ground cover, looking for bare holes and plants with no room.
- Names with markup, accents, emoji, `#` and odd spaces. A plan that's empty, doubled, not UTF-8, piped
  in or reached by a link, and a sheet given as the plan.
- A linked folder, a sheet that's a link or a folder, a refused substitute over old sheets, and 12 runs
  at once into one folder. No plan was lost, and no folder mixed two plans. A sheet that links out of
  its folder stops the run with exit code 3.
- Speed, with 26,000 plants, 50 species, 325 pairs of pegs and 500 beds, each in under 25 s. Two unlikely
  beds of under 9,000 plants were slow: one with 2,400 sprinklers took 81 s, and one whose outline and
  view had 2,000 points took 46 s. With 360 points it took 7 s.
- Not tried: a browser or a printer, a full disk, or a crash while saving.
