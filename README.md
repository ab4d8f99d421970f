# The Pit Worth Digging

This program helps a mine's survey office decide what to dig. It reads a model of the ground as blocks, each with a profit or a cost, and finds the most valuable open pit whose walls keep to a given slope. It does that by a minimum cut. It also runs the office's old C module, which judges each cone of rock alone, and prints both pits level by level with their values and differences.

## A first model
This model is a cross-section, with one line for each of its three levels. Each number is a block's profit or cost, and `X` is protected ground. `slope three` says that a block can only be dug once the three above it are gone.

    $ cat examples/section.txt
    # A cross-section. On the left, the old method digs too much. On the right, it digs nothing,
    # because neither ore block pays for the rock above it alone.
    size 12 1 3  # columns, rows, levels
    slope three

    -2 -2 -2 -2 -2  X -1 -1 -1 -1 -1 -1
    -2  5  5 -1 -2  9 -1 -1  3  3 -1 -1
    -3 -3  2 -3 -3 -3 -3 -3 -3 -3 -3 -3

## Running it
Build the program with `stet build -o tmp/pit`, which needs a C compiler. Keep the folder tmp/pit.foreign beside the program. Then give it a model's file:

    $ tmp/pit examples/section.txt
    Level  Old pit       New pit       Difference
        1  #####X......  ####.X.####.  ====-..++++.
        2  .$$#.o..oo..  .$$..o..$$..  .==-....++..
        3  ..$.........  ..o.........  ..-.........

    Pits:        $ ore dug   # waste dug   o ore left   . waste left   X protected
    Difference:  + new only  - old only    = both       . neither

    Level  Old blocks  Old value  New blocks  New value  Added  Dropped  Difference
        1           5     -10.00           8     -12.00      4        1       -2.00
        2           3       9.00           4      16.00      2        1       +7.00
        3           1       2.00           0       0.00      0        1       -2.00
    Total           9       1.00          12       4.00      6        3       +3.00

    The new pit is worth 4.00, which is 3.00 more than the old pit.

"Added" counts the blocks that only the new pit digs, and "Dropped" those that only the old one does. `--no-maps` prints only the figures. With no file, or with `-`, the model is read from standard input. For a model in three dimensions, try examples/road.txt.

| Exit code | Meaning |
|-|-|
| 1 | There's a mistake in the model. |
| 2 | An option is wrong, the file can't be read, or the folder pit.foreign is missing. |
| 3 | The report couldn't be written in full. |
| 4 | The old module's pit isn't safe. |
| 101 | The C code crashed, the minimum cut didn't pass its check, or the program met another bug of its own. Standard error says which. |
| 102 | Memory ran out. If that happens in the C code, it counts as a crash. |

With 1, 2, 4 or 101, nothing is written to standard output.

## Writing a model
A model starts with `size` and its numbers of columns, rows and levels. Next comes its slope, which is a pattern or [angles](#wall-angles). After that, there's a line for each row of blocks: all the rows of the top level, then those of the next, and so on. Blank lines and anything after a `#` are ignored.

A block is a profit or, if it's negative, a cost, in whole cents. A point is always a decimal point, so `12.000` is twelve, and `12.345` and `12,000` are refused. `X` or `x` is protected ground. A pit may dig right beside it, even straight down if the blocks are flat enough, so a margin beside protected ground has to be marked `X` too. `~` is [air](#air). The profits and costs together, without their signs, can't be more than 92,233,720,368,547,758.07.

A file that's cut inside its last number isn't noticed: a last block of `1250.75`, cut to `12`, is read as 12.00. So check that a copied file is whole.

| Pattern | A block requires, on the level above |
|-|-|
| `three` | the block over it, and that block's two neighbors in the row. Use it for a cross-section. |
| `five` | the block over it, and the four that share a side with that one |
| `nine` | the block over it, and all eight around that one |

A pattern counts blocks, whatever their size, so its walls are steeper when the blocks are taller. Along a row, they're at 45 degrees on cubes, but 72 on blocks 10 metres wide and 30 high. To keep to an angle, give [angles](#wall-angles).

A block that requires ground outside the model is never dug, so leave room around the ore. Under `five` or `nine`, that rules out everything below the surface of a model with fewer than three rows.

**`three` is for one row.** It requires nothing to the north or south, so with several rows, each is dug as if the others weren't there. The wall between two rows can then be vertical at any depth, and the pit's value can be too high. For such a model, use [angles](#wall-angles), `five` or `nine`. Under `three` it still gets its pits and exit code 0, but whatever is dug, with or without `--no-maps`, this line follows the sentence under the table:

    $ printf 'size 1 2 1\nslope three\n5\n5\n' | tmp/pit | tail -n 1
    Warning: slope three is for one row, so the north and south walls here can be vertical.

## Air
Write a block of air as `~`, on its own, with a pattern or with angles. Air is open already: it's worth nothing, neither pit digs it, and it doesn't have to be dug to get at the rock below. So it's never counted in "Old blocks", "New blocks", "Added" or "Dropped". `0` is rock that costs nothing, and is counted when it's dug.

Both pits' maps show air as `~`, and the map of differences shows it as `.`. The legend's first line ends with `~ air` if the model has some. A level that's all air keeps its number, its maps and its line of figures.

    $ cat examples/hillside.txt
    # A hillside that falls to the east. The air above it is never dug or counted.
    size 9 1 4
    slope three

    -1 -1  ~  ~  ~  ~  ~  ~  ~
    -1 -1 -1 -1 -1  ~  ~  ~  ~
    -1 -1 -1 -1 -1 -1 -1 -1 -1
    -2 -2 -2 -2  9 -2 -2 -2 -2

    $ tmp/pit examples/hillside.txt | head -n 8
    Level  Old pit    New pit    Difference
        1  .#~~~~~~~  .#~~~~~~~  .=.......
        2  ..###~~~~  ..###~~~~  ..===....
        3  ...###...  ...###...  ...===...
        4  ....$....  ....$....  ....=....

    Pits:        $ ore dug   # waste dug   o ore left   . waste left   X protected   ~ air
    Difference:  + new only  - old only    = both       . neither

**The slope carries on through air, up to level 1.** So changing `0` to `~` only takes that block out of the pits. Their other blocks, their values and any warnings stay the same. A cliff or a cave's roof in a block's cone still has to come off, and protected ground there still holds the block back. Levels of air count toward the room that ore needs at the sides. So top levels which are all air can be left out, to need less room. If you do that, lower the number after each `from` to match.

## Wall angles
In place of a pattern, a model may give the size of its blocks and the angles of its walls:

    $ cat examples/angles.txt
    # A cross-section, with flatter walls in the weathered rock of the top level.
    size 9 1 5
    block 10 10 15  # metres from west to east, from north to south, and high
    slope 35
    slope 65 from 2

    -1 -1 -1 -1 -1 -1 -1 -1 -1
    -1 -1 -1 -1 -1 -1 -1 -1 -1
    -1 -1 -1 -1 -1 -1 -1 -1 -1
    -1 -1  4 -1 -1 -1 -1 -1 -1
    -1 -1 -1 -1 30 -1 -1 -1 -1

- `block` comes directly after `size`, and gives a block's length from west to east, its length from north to south, and its height. Each length is from 1 to 100 metres, with at most three decimal places. Angles need this line. With a pattern it's allowed, and changes nothing.
- A `slope` line has one angle for every direction, or four for the north, east, south and west, as in `slope 50 42 48 45`. Each is from 10 to 85 degrees above the horizontal, with at most one decimal place. The first row is the northernmost, and the first column the westernmost.
- The first `slope` line starts at level 1. Each later one ends with `from` and a deeper level of the model, and holds until the next one starts. One that starts on the last level changes nothing, since a block's reach comes from the levels above it.
- A pattern can't be mixed with angles, or have `from`.

A level's *setback* in each direction is the block height divided by the tangent of that level's angle, to the nearest millimetre. A block's *reach* on a higher level is the sum of the setbacks from that level down to the one just above the block. The four reaches, measured from straight above the block's centre, are joined by quarter ellipses. On every higher level, the block requires each block whose centre is inside that outline, or exactly on it. The old method's cone is all that a block requires, directly or through other blocks.

A model of one row is a cross-section, and requires nothing to the north or south.

**Leave room around the ore.** On each side, divide the block's reach on level 1 by a block's length in that direction, and round down. That many blocks have to lie between it and that side. For example, take blocks of 10 by 10 by 15 metres, under `slope 35` and `slope 50 42 48 45 from 5`. The setback is 21.422 m on levels 1 to 4, and 16.659 m to the east below them. So ore on level 10 reaches 4 × 21.422 + 5 × 16.659 = 168.983 m east, and needs 16 blocks on that side. It needs 14 to the north, 15 to the south and 16 to the west.

## When the model is too narrow
If the side of the model keeps ore out of reach, the report ends with one more line, with or without `--no-maps`. The exit code is still 0.

    $ tmp/pit examples/angles.txt | tail -n 2
    The new pit is worth 12.00, which is the same as the old pit.
    Warning: the model is too narrow to reach 1 ore block, worth 4.00.

An ore block is one that's worth more than zero. It counts toward the warning if, of all the ground that it requires up to the surface, some is outside the model and none is protected. Ore that protected ground holds back doesn't count, since a wider model wouldn't free it.

The pit's value may then be too low. **Widen the model, or use `slope three` for a cross-section.** A block on level 10 needs 9 blocks between it and each side, or under `three`, each end of its row. With angles, leave the room that's worked out above, and widen a cross-section only along its row, since with a second row it's no longer a cross-section.

The amount is the sum of those ore blocks alone, whether or not they'd pay for their cover. So widening the model with waste can gain no more than that, and may gain nothing.

## Time and memory
Two million blocks take about 220 MB. These times are for that many, with a pattern or with angles of 30 degrees or more, and were measured by hand.

| The model | Seconds |
|-|-|
| Its ore lies in one body or a few. | usually 2 to 7, and up to 15 |
| It has angles and a wide seam or scattered ore, in 200 by 200 by 50 blocks of 10 by 10 by 10 or 15 metres. | up to 10 for a seam and 12 for scattered ore, but 18 for a thick seam of which only half pays |
| Its ore is scattered on hundreds or thousands of thin levels. | 5 to 15 |
| It's a cross-section of 2,000 columns under `slope three`, at any depth. | a few |
| It has any other seam or scattered ore, or a low-grade body that fills much of it. | up to about 30 |

A very long seam that pays for its cover by a few cents can take longer, since the time grows with the square of its length: on two levels, 100,000 columns take 7 seconds, and 200,000 take 20. No time is promised for flatter angles, or for blocks as extreme as 1 metre wide and 100 high. Both work, but can take far longer.

## What's proved
The C code and the minimum cut only propose pits. Their answers are **checked on every run**, and if either fails, there's no report. It's proved that two pits which pass keep these rules, for any model, with a pattern or with angles:

- In either pit, no block is dug unless every block required above it, directly or through other blocks, is dug too or is air. With angles, that's every block whose centre is in its outline, on every level above it. So a wall keeps to its angles to within a block, and a single step of it can be steeper.
- Neither pit digs protected ground, or directly beneath it, even with air between. A pit may dig right beside it.
- Neither pit digs air, so it's never counted or marked as dug.
- Each pit's total value is the exact sum of its blocks.
- No pit that keeps those rules is worth more than the new pit, unless it requires ground outside the model.
- Of the pits that tie for that value, the new pit is the smallest, so nothing is dug for no gain.
- The new pit is never worth less than the old pit, or less than zero. If it's worth zero, it's empty.
- Widening the model with waste or air, on any of its sides, can't raise the new pit's value by more than the amount in the warning that it's too narrow, or at all if there's no such warning.
- Flattening any angles, on any levels, never raises the new pit's value.

With angles, the proofs take each setback as given. Working it out from the angle and the block's height is only tested.

These are proved of the code around those checks:

| Part | What's proved | Where the proof stops |
|-|-|-|
| Reading | If a file is accepted, each value, `X` and `~` lands on the block where it's written, and no word is left over. | Skipping comments, and reading the `size`, `block` and `slope` lines, are only tested. That includes which angle goes to which side and level. So is which files are accepted. |
| The limit on money | No model is over it, however the model was made. The C code is only given amounts within it, and lists that match the size. | Nothing is proved about the C code itself, or that the later sums fit. With angles, its sums rely on no cone listing a block twice, which is only tested. Outside C, an overflow is caught at run time, and exits with 101. |
| The old pit | The C code is given the model's own size, values and protected ground, with air as rock worth zero, and its pattern or the cones that were worked out from its angles. The old pit is its answer, less the air, and is refused only if it's unsafe. | It doesn't say that those cones have the right shape, or that the C code dug the right ones. |
| The figures | For each level and for the total, both values, both counts of blocks, "Added" and "Dropped" are exact. The levels' values add up to the total. | It ends at the numbers, before they're put in the table. The "Difference" column and the sentence under the table come after it. |
| The maps | In a row of the maps, each mark says truly whether its block is dug, is ore, is protected or is air, and which pits dig it. | It ends before the rows are put in order and labeled, and doesn't cover the legend. |
| The warnings | The report ends with the warning that the model is too narrow exactly when some block counts, and the line gives the exact count and sum of those blocks. Between that and the sentence under the table is the warning about vertical walls, exactly when the pattern is `three` and there's more than one row. | It takes the library's way of writing an amount as given. |
| Printing | The report is written once, only after both pits have passed their checks, and is made from the pits of the model that was read. A run that fails doesn't exit with 0. | Apart from the warnings, it doesn't say what the report looks like. |

## What's only tested
These have tests but no proof. `stet prove --thorough` checks the proofs, and `stet test --thorough --scripts` runs the tests.

- The minimum cut finishes and passes its check. It's compared with trying every pit, and with another flow algorithm, whether it searches from the ore, from the waste or from each in turn.
- A setback is right to the nearest millimetre. Every height and every angle is compared with a calculation to 24 digits.
- The old method's cones have the right shape under angles. They're compared with following each block's outlines up to the surface.
- The C code digs just the cones that pay. It's compared with a plain version.
- Both methods are quick. The scripts in test/ set a time limit on long, shallow seams, and on up to two million blocks of deep seams, thick layers, scattered ore and wide cones. Where the answer is known, they check it. On smaller models, at many prices, the minimum cut's work is compared with that of a plain search.
- A valid file is accepted, with its comments, its size and its pattern or angles, and a bad one is refused with its line's number. Random models are written out untidily and read back.
- The printed page is true. On random models, with and without air, a test reads the maps back as a surveyor would. Both pits have to keep the slope, leave protected ground alone, and add up to every printed figure. The legend has to list air just when there is some. The warnings have to agree with the slope rule, and with following each ore block's cover up to the surface.
- Amounts at the limit on money pass through the C code, the minimum cut and the report to the cent.
- The program exits with 1 to 4 when it should, and with 101 when the C code dies, for which a script gives it too little memory. Bad cuts are tested against the check, but no test sends one through the whole program. None tests exit code 102, or how much memory is used.
