# Notes

## Open questions
SPEC.md leaves these open. Each has the answer that the program gives today.

- **Is a share a part of the ground, or of the number of plants?** Of the planted ground, by
  full-grown spread. By number, one shrub would count for no more than one seedling.
- **How is the allowed overlap measured?** As a percentage of the smaller plant's spread, along the
  line between the two stems. It's 0% unless the plan allows more.
- **Is a tall plant "in" a sight line by its stem or by its leaves?** By its leaves, which is safer.
  A plant that's exactly at the height limit may go in.
- **May a plant hang over the edge of the bed?** No, since what lies outside may be a path.
- **What gives way when the shares or the order of heights can't be met?** They do, and the program
  warns. The rules below never give way.

## Rules that must always hold
1. No plant's full-grown spread crosses a path, leaves the bed or covers a sprinkler.
2. No plant crowds a neighbor beyond the allowed overlap.
3. No plant above the height limit reaches into a driveway's sight line.
4. The drawing, the planting list and the order agree plant for plant.
5. The order is in whole trays, never leaves us short, and shows the spares separately.
6. The tape measurements lead to the spot on the drawing, and to no other.
