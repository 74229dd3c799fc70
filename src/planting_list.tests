import ./helpers { long_planting, small_planting }

test "clumps are listed from the back, each from its middle outward" {
  expect text(small_planting(), "Plan 1") == """
    PLANTING LIST: Test
    Plan 1

    Plant           Spread  Height  To plant  Share  Asked for
    Sage & <thyme>     0.4     0.3         1    18%        20%
    Aloe               0.5     0.8         3    82%        80%
    Total                                  4

    All lengths are in meters. Peg A is at (0,0) and peg B at (8,0), 8.00 apart.

    {instructions('A', 'B')}

    Clump 1: 3 x Aloe
      Plant    From A  From B  Side
      1.1        5.00    5.00  left
      1.2        4.61    5.41  left
      1.3        5.49    4.53  left

    Clump 2: 1 x Sage & <thyme>
      Plant    From A  From B  Side
      2.1        4.00    4.00  left     along 4.00, out 0.20

    """
}

test "sections are listed in turn, each with what to carry there and with its own letters" {
  expect text(long_planting(), "Plan 1") == """
    PLANTING LIST: Test
    Plan 1

    Plant           Spread  Height  To plant  Share  Asked for
    Sage & <thyme>     0.4     0.3         1    18%        20%
    Aloe               0.5     0.8         3    82%        80%
    Total                                  4

    All lengths are in meters.

    Section 1: pegs A (0,0) and B (8,0), 8.00 apart
    Carry here:
      1 x Sage & <thyme>
      1 x Aloe

    {instructions('A', 'B')}

    Clump 1: 1 x Aloe
      Plant    From A  From B  Side
      1.1        4.47    4.47  left

    Clump 2: 1 x Sage & <thyme>
      Plant    From A  From B  Side
      2.1        4.00    4.00  left     along 4.00, out 0.20

    Section 3: pegs D (16,0) and B (8,0), 8.00 apart
    Carry here:
      2 x Aloe

    {instructions('D', 'B')}

    Clump 3: 2 x Aloe
      Plant    From D  From B  Side
      3.1        5.00    5.00  right
      3.2        4.61    5.41  right

    """
}

test "the instructions start from the line's first peg" {
  expect instructions('D', 'B')
    .contains(each("stand at D, face B,", "from D toward B (or back behind D,"))
}
