# Notes

## Open questions
None.

## Rules that must always hold
1. No block is dug unless every block required above it, directly or through other blocks, is dug too or is air. A cone carries on through air, up to level 1. With angles, that's on every level above it, so no wall of either pit is steeper than its angles allow.
2. Protected ground is never touched.
3. A pit's value is the exact sum of its blocks.
4. No pit that keeps rules 1 and 2 is worth more than the new pit.
5. The new pit is never worth less than the old pit.
6. Of several equally valuable pits, the new pit is the smallest, so nothing is dug for no gain.
7. The printed maps and figures show those two pits, in the ground that the file describes.
8. The warning that the model is too narrow appears exactly when some block counts toward it, and its count and amount are exact. A block counts if it's worth more than zero, and of all the ground that it requires, directly or through other blocks, some is outside the model and none is protected.
9. Widening the model with waste or air can't raise the new pit's value by more than that warning's amount, or at all if there's no such warning.
10. Flattening an angle never raises the new pit's value.
11. Air is never counted or drawn as dug, in either pit.
12. The warning about vertical walls appears exactly when the pattern is `three` and there's more than one row. It changes nothing else in the report.

## Other rules
- An amount may have a `+`, an exponent or extra zeros, as in `+5`, `1.5e3` or `1.500`, if it comes to a whole number of cents. So may a block's length or an angle, if it comes to whole millimetres or tenths of a degree.
- If the model has any air, the legend's first line ends with `~ air`. A level that's all air keeps its number, its maps and its line of figures.
- The old module tries the cone above each profitable block, which is all that the block requires, directly or through other blocks. It goes level by level from the top, row by row, and from left to right. It digs a cone if what's left of it is worth more than zero, and starts again until no cone pays.
- The C module as written counts as the office's own.
- Models of up to about two million blocks, with no side longer than 2,000, have to be solved in about the times that README.md gives, with a pattern or with angles of 30 degrees or more. Larger ones aren't refused. The very long seam that barely pays may stay slow, and so may blocks as extreme as 1 by 1 by 100 metres, so long as README.md says so.
