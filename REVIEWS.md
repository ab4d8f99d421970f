# Reviews

## 2027-01-09, of commit da1d788
I found no wrong answer and no crash. I found three kinds of model that take far longer than NOTES.md allows.

### What I tried
- About 68,000 small random models, against a separate program that I wrote from README.md's rules. They had every pattern, angles by side and by depth, uneven blocks, hills, caves, protected ground, ties and huge amounts. Every map, figure and warning matched.
- About 110 models of up to two million blocks, in many shapes, for time and memory. One of twenty million took 17 seconds and 1.7 GB.
- Odd amounts, the limit on money, bad and huge headers, a byte order mark, CR LF, stray bytes, the same model twice, the report piped back in, links, a folder, a full disk and a missing pit.foreign.

### Bugs
NOTES.md says that models of up to about two million blocks, with no side longer than 2,000, have to be solved in about the times that README.md gives. None of these is one of its exceptions. Each was timed alone, with `--no-maps`, and exited with 0.

**1. A seam under low-grade ore takes over two minutes, if its richest block is in the south-east.**

    awk 'BEGIN { print "size 200 200 50"; print "slope nine"
      for (l = 1; l <= 50; l++) for (r = 1; r <= 200; r++) {
        for (c = 1; c <= 200; c++)
          printf "%d ", (l < 50 ? ((l + r + c) % 4 ? -1 : 1) : r == 151 && c == 151 ? 200000 : 2000)
        print "" } }' > model

- Right: at most about 30 seconds, which README.md gives for a wide seam or scattered ore.
- Seen: 132 seconds. With the rich block at `r == 50 && c == 50`, the totals are the same, and it takes 8. A similar model at 45 degrees took 55, with three other runs going.

**2. A deep cross-section with a flat seam takes one to two minutes under `slope three`.**

    awk 'BEGIN { print "size 2000 1 700"; print "slope three"
      for (l = 1; l <= 700; l++) {
        for (c = 1; c <= 2000; c++) printf "%d ", (l < 700 ? -1 : 2100)
        print "" } }' > model

- Right: at most about 30 seconds. This isn't the very long seam that barely pays: it has 2,000 columns, and its pit has 1,264,200 of ore for 910,098 of waste.
- Seen: 84 seconds, for 1.4 million blocks. With `block 10 10 10` and `slope 45`, the totals are the same, and it takes 4. With three other runs going, 1,000 levels took 119 to 135 seconds, or 82 if the lower half was all ore worth 2.

**3. With angles, a thick seam takes three or four times as long as README.md says.**

    awk 'BEGIN { print "size 200 200 50"; print "block 10 10 10"
      print "slope 35"; print "slope 50 42 48 45 from 5"
      for (l = 1; l <= 50; l++) for (r = 1; r <= 200; r++) {
        for (c = 1; c <= 200; c++) printf "%d ", (l > 25 ? 2 : -1)
        print "" } }' > model

- Right: about 10 seconds, which README.md gives for a wide seam in this very shape. A seam one level thick does take 8 here.
- Seen: 42 seconds, or 28 with just `slope 45`. With three other runs going, a dipping seam took up to 33, and one large, even body took 14, where README.md gives 2 to 7.

### For the owner to decide
These follow README.md or NOTES.md as written, but could hurt a user. In the models, `/` separates lines.

1. **Air at the side of the model keeps bare ore out of reach.** `size 3 1 1 / slope three / 5 5 5` is worth 15.00. With two levels of `~ ~ ~` on top, it's "No pit is worth digging.", with the warning. So a valley near a side loses ore, and a model that's exported with spare levels of air is worth less. Should the ground outside count as air where the model's edge is air?
2. **Rock beyond air holds back bare ore, with no warning.** In `size 5 1 3 / slope three / -10 ~ ~ ~ ~ / -10 ~ ~ ~ ~ / -1 -1 9 -1 -1`, all three blocks that the 9 requires are air, but no pit is worth digging, because the cliff's top would have to come off. If the cliff costs 5 a block, both pits dig its top. This and the last are the open question in NOTES.md.
3. **`slope three` is accepted for a model of many rows, with no warning.** Its north and south walls are then vertical at any depth, even right beside protected ground, and its value can be too high. Should that be warned of?
4. **A file that's cut inside its last number is accepted.** A last block of `1250.75`, cut to `12`, is read as 12.00. Should a missing final newline be warned of?

## 2027-01-09, a second review, of commit e1c65d7
The code is the same as in the review above, so its bugs still stand. I found no wrong answer. I found two more slow models, both deep cross-sections. They resemble bugs 2 and 1 above, so try them on any fix for those.

### What I tried
- About 3,900 random models of middling size, up to 400 columns or 50 levels, against a separate program that I wrote from README.md's rules. They had wide outlines, up to 13 `slope` lines, uneven blocks, air and protected ground, and in half of them the two pits differed. Both pits' maps and the warning always matched.
- About 500 models of up to two million blocks, for time: pipes, veins, stacked seams, nuggets, uneven grades, deep air, and flat or long blocks with up to 2,000 levels. Apart from the bugs below and others like them, the slowest took 32 seconds, with three other runs going.
- A cone in 132 million blocks, which gave its known answer in 25 seconds and 10 GB.
- Interrupting, pausing and killing the program, killing the C code (101), running out of memory (102), replacing the model during a run, closed and non-blocking input and output, an empty environment, and a link on the PATH. Each did as README.md says or ended at once, and no interrupted run left a process behind.
- UTF-16, CR alone, `45°`, a spreadsheet's `#N/A` for a block, and headers in the wrong order, which were all refused.

### Bugs
Both are within the sizes that NOTES.md promises times for, and neither is one of its exceptions. Each was timed alone, with `--no-maps`, and exited with 0.

**1. A cross-section of a million blocks takes 85 seconds at 45 degrees, if its richest block is in the east.**

    awk 'BEGIN { print "size 2000 1 500"; print "block 10 10 10"; print "slope 45"
      for (l = 1; l <= 500; l++) {
        for (c = 1; c <= 2000; c++)
          printf "%d ", (l < 500 ? ((l + c) % 4 ? -1 : 1) : c == 1500 ? 300000 : 500)
        print "" } }' > model

- Right: at most about 30 seconds, which README.md gives for other shapes with angles, at twice this size.
- Seen: 85 seconds. With the rich block at `c == 501`, the totals are the same, and it takes 4. On 1,000 levels under `slope three`, the same seam took 70, with three other runs going.

**2. Under `slope three`, a thick body of ore beneath deep air takes over a minute, though every block of ore that can be reached is worth digging.**

    awk 'BEGIN { print "size 2000 1 1000"; print "slope three"
      for (l = 1; l <= 1000; l++) {
        for (c = 1; c <= 2000; c++) printf "%s ", (l <= 500 ? "~" : l < 520 ? -1 : 5)
        print "" } }' > model

- Right: at most about 30 seconds. Nothing here barely pays: the pit is worth 1,140,552.00, and has only 18,658 of waste.
- Seen: 83 seconds, or 180 with three other runs going. Without the levels of air, the pit has three times as many blocks, and it takes 19. A model of this size in which every block is `5` takes 36.

### For the owner to decide
These follow README.md as written, but could hurt a user. In the models, `/` separates lines.

1. **With flat blocks, a pit can have a high vertical wall against protected ground.** Take `size 3 1 5 / block 25 25 5 / slope 45`, and five levels of `X 5 X`. Both pits dig all five, which is a shaft 25 metres deep, with protected ground as its walls. Should protected ground have a margin, or should README.md tell users to mark one?
2. **A pattern ignores the `block` line, with no warning.** With `block 10 10 30`, `slope three` gives walls of 72 degrees. In `size 5 1 3`, with `20` in the middle of the last level and `-1` elsewhere, that pit is worth 12.00, but at `slope 45` there's none. Should the report say what angle a pattern comes to?
3. **A `slope` line that starts on the last level is accepted, and does nothing,** since a block's reach comes from the levels above it. `size 3 1 2 / block 10 10 10 / slope 85 / slope 10 from 2 / -9 -1 -9 / -9 5 -9` digs straight down, just as it does without the second `slope` line. Is that what a surveyor means by `from`?
