# The Pit Worth Digging

Finds the most valuable outline for an open pit, by minimum cut. It also runs the survey office's old C module, which judges each cone of rock alone, and prints both pits level by level with their values and differences.

## Running it
Build it with `stet build -o tmp/pit`, which needs a C compiler. Keep the folder tmp/pit.foreign beside the program.

    $ tmp/pit examples/section.txt
    Level  Old pit       New pit       Difference
        1  #####X......  ####.X.####.  ====-..++++.
        2  .$$#.o..oo..  .$$..o..$$..  .==-....++..
        3  ..$.........  ..o.........  ..-.........

    Pits:        $ ore dug   # waste dug   o ore left   . waste left   X protected
    Difference:  + new only  - old only    = both       . neither

    Level  Old blocks  Old value  New blocks  New value  Added  Dropped  Difference
        1           5     -10.00           8     -12.00      4        1       -2.00
        2           3       9.00           4      16.00      2        1       +7.00
        3           1       2.00           0       0.00      0        1       -2.00
    Total           9       1.00          12       4.00      6        3       +3.00

    The new pit is worth 4.00, which is 3.00 more than the old pit.

"Added" counts the blocks that only the new pit digs, and "Dropped" those that only the old one does. examples/road.txt is a model in three dimensions. `--no-maps` prints only the figures. With no file, or with `-`, the model is read from standard input.

| Exit code | Meaning |
|-|-|
| 1 | There's a mistake in the model. |
| 2 | An option is wrong, or the file can't be read. |
| 3 | Output was lost. |
| 4 | The old module's pit isn't safe. |
| 101 | The C code crashed, the minimum cut didn't pass its check, or the program met another bug of its own. Standard error says which. |
| 102 | Memory ran out. If that happens in the C code, it counts as a crash. |

With 1, 2, 4 or 101, nothing is written to standard output.

Two million blocks take about 250 MB. They take a second or so if the ore lies in a few bodies, and 10 to 30 seconds if it's a wide seam or scattered at random.

## The model

    # A cross-section. On the left, the old method digs too much. On the right, it digs nothing,
    # because neither ore block pays for the rock above it alone.
    size 12 1 3  # columns, rows, levels
    slope three

    -2 -2 -2 -2 -2  X -1 -1 -1 -1 -1 -1
    -2  5  5 -1 -2  9 -1 -1  3  3 -1 -1
    -3 -3  2 -3 -3 -3 -3 -3 -3 -3 -3 -3

After the size and the slope, there's a line for each row of blocks: all the rows of the top level, then those of the next, and so on. Blank lines and anything after a `#` are ignored.

A block is a profit or, if it's negative, a cost, with at most two decimal places. `X` or `x` is protected ground. Write air as `0`, which counts as a block of waste. The profits and costs together, without their signs, can't be more than 92,233,720,368,547,758.07.

| Slope | A block requires, on the level above |
|-|-|
| `three` | the block over it, and that block's two neighbors in the row. Use it for a cross-section. |
| `five` | the block over it, and the four that share a side with that one |
| `nine` | the block over it, and all eight around that one |

A block that requires ground outside the model is never dug, so leave room around the ore.

## What's proved
The C code and the minimum cut only propose pits. Their answers are **checked on every run**, and it's proved that two pits which pass those checks keep these rules, for any model:

- In either pit, no block is dug unless every block required above it is dug too.
- Neither pit touches protected ground, or digs directly beneath it.
- Each pit's total value is the exact sum of its blocks.
- No pit that keeps the slope and leaves protected ground alone is worth more than the new pit.
- The new pit is never worth less than the old pit, or less than zero.

If a check fails, the program stops without printing a pit.

## What's only tested
- That the minimum cut finishes, passes its check, and picks the smallest of equally good pits. It's compared with trying every pit, and with another flow algorithm.
- That the C code digs just the cones that pay. It's compared with a plain version.
- Reading the model, counting blocks, dividing the values among the levels, and printing the maps and figures.
