# Notes

## Rules that must always hold
1. No block is dug unless every block required above it, directly or through other blocks, is dug too or is air. A cone carries on through air, up to level 1. With angles, that's on every level above it, so no wall of either pit is steeper than its angles allow.
2. Protected ground is never touched, and air is never counted or drawn as dug.
3. A pit's value is the exact sum of its blocks.
4. The new pit is the most valuable pit that keeps rules 1 and 2, so it's never worth less than the old pit. Of several equally valuable pits, it's the smallest, so nothing is dug for no gain.
5. Flattening an angle never raises the new pit's value.
6. The printed maps and figures show those two pits, in the ground that the file describes.
7. The warning that the model is too narrow appears exactly when some block counts toward it, and its count and amount are exact. A block counts if it's worth more than zero, and of all the ground that it requires, directly or through other blocks, some is outside the model and none is protected. Widening the model with waste or air can't raise the new pit's value by more than that amount, or at all if there's no such warning.
8. The warning about vertical walls appears exactly when the pattern is `three` and there's more than one row.

## Other rules
- An amount may have a `+`, an exponent or extra zeros, as in `+5`, `1.5e3` or `1.500`, if it comes to a whole number of cents. So may a block's length or an angle, if it comes to whole millimetres or tenths of a degree.
- The old module, for which src/old_module.c counts as the office's own, tries the cone above each profitable block. It goes level by level from the top, row by row, and from left to right. It digs a cone if what's left of it is worth more than zero, and starts again until no cone pays.
- Models of up to about two million blocks, with no side longer than 2,000, have to be solved in about the times that README.md gives, with a pattern or with angles of 30 degrees or more. Larger ones aren't refused.
