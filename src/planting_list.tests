import ./helpers { small_sheet }

test "clumps are listed from the back, each from its middle outward" {
  expect text(small_sheet(), "Plan 1") == """
    PLANTING LIST: Test
    Plan 1

    Plant           Spread  Height  To plant  Share  Asked for
    Sage & <thyme>     0.4     0.3         1    18%        20%
    Aloe               0.5     0.8         3    82%        80%
    Total                                  4

    All lengths are in meters. Peg A is at (0,0) and peg B at (8,0), 8.00 apart.

    {instructions}

    Clump 1: 3 x Aloe
      Plant    From A  From B  Side
      1.1        5.00    5.00  left
      1.2        4.61    5.41  left
      1.3        5.49    4.53  left

    Clump 2: 1 x Sage & <thyme>
      Plant    From A  From B  Side
      2.1        4.00    4.00  left     along 4.00, out 0.20

    """
}
