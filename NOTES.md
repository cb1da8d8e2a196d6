# Notes

## Open questions
SPEC.md is a brief, so these were decided here. The railway should confirm them.

1. **When is it "the same damage"?** Two marks of one kind are one defect if they overlap or touch,
   even at a corner of a cell or across a join. A clear cell between them keeps them apart. The
   whole defect takes the worst severity that anyone gave any part of it.
2. **Does drawing damage count as inspecting?** No. Only a check says "I've examined this area and
   drawn all that I found", so a crack drawn over last year's rust doesn't clear the rust.
3. **What if the last inspection's damage hasn't been looked at again?** It stays on the sheet, and
   counts toward the grade, for as many inspections as it takes someone to check it.
4. **How long is a crack?** The columns and rows that it passes through, less one. That lets a second,
   slightly different drawing add only the rows or columns that are new. It overstates a diagonal
   by up to 41%, and a crack that doubles back is counted only as far as it reaches.

## Rules that must always hold
1. Damage that two of us marked counts once, at the worse severity.
2. When I withdraw my mark, everyone else's stays as it was.
3. A surface that nobody has inspected is never shown as sound or as improved.
4. Known damage stays on the sheet until somebody checks that spot.
5. A crack that continues around a corner is one crack.
6. A member is never graded better than the railway's table says.
7. A mark that the server confirmed is never lost, and every tablet ends up showing the same sheet.
