import ./model_file
import ./samples { section }

test "a cross-section shows what each method digs" {
  model = section(["-2 -2 -2 -2 -2 X -1 -1 -1 -1", "0 5 5 -1 0 9 0 3 3 0", "0 0 2 0 0 0 0 0 0 0"])
  expect draw(Comparison.of(model)) == """
    Level  Old pit     New pit     Difference
        1  #####X....  ####.X####  ====-.++++
        2  .$$#.o.oo.  .$$..o.$$.  .==-...++.
        3  ..$.......  ..o.......  ..-.......

    {legend(model)}

    """
}

test "levels of several rows are drawn apart" {
  model = model_file.parse("""
    size 4 3 2
    slope five
    -1 -1 -1 X
    -1 -1 -1 -1
    1 -1 -1 -1
    0 0 0 0
    0 4.5 4.5 0
    0 0 0 0
    """)

  expect draw(Comparison.of(model)) == """
    Level  Old pit  New pit  Difference
        1  ...X     .##X     .++.
           ....     ####     ++++
           $...     $##.     =++.

        2  ....     ....     ....
           .oo.     .$$.     .++.
           ....     ....     ....

    {legend(model)}

    """
}
