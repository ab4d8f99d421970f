# Notes

## Open questions
- **May a pit's wall run past the side of the model?** The spec doesn't say. Nobody has surveyed that ground, so we take the safer answer, and never dig a block that requires one outside the model. The report doesn't say when that has cost ore: a rich cross-section with `slope five` just gets "No pit is worth digging." The alternatives are a warning, or to treat the ground outside as air.
- **Which blocks are required above a block?** The spec gives no slope. The model's file chooses one of the three usual patterns, of 3, 5 or 9 blocks, for the whole mine.
- **Is our C module the office's own?** Its source wasn't supplied, so it's written from the spec's description. The order in which it tries cones can change the old pit, but never the new one.
- **Could a survey file write twelve thousand as `12.000`?** We read that as 12.00, so that files which are padded to three or four places are accepted. The alternative is to refuse more than two places, even if they're zeros.
- **How large a model has to be solved, and how quickly?** The spec gives no figures. README.md has the times, and the one kind of seam that's known to be slow. Ruling that out would take another flow algorithm.

## Rules that must always hold
1. No block is dug unless every block required above it is dug too.
2. Protected ground is never touched.
3. A pit's value is the exact sum of its blocks.
4. No pit that keeps rules 1 and 2 is worth more than the new pit.
5. The new pit is never worth less than the old pit.
6. Of several equally valuable pits, the new pit is the smallest, so nothing is dug for no gain.
7. The printed maps and figures show those two pits, in the ground that the file describes.

## Other rules
- An amount may have a `+`, an exponent or extra zeros, as in `+5`, `1.5e3` or `1.500`, if it comes to a whole number of cents.
- The old module tries the cone above each profitable block: level by level from the top, row by row, and from left to right. It digs a cone if what's left of it is worth more than zero, and starts again until no cone pays.
