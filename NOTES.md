# Notes

## Rules that must always hold
1. Damage that two of us marked counts once, at the worse severity. So drawing a straight crack again,
   across a join that it runs along, adds one cell to its length at most.
2. When I withdraw my mark, everyone else's stays as it was.
3. A surface that nobody has inspected is never shown as sound or as improved.
4. Known damage stays on the sheet until somebody checks that spot. Every cell of an old crack still
   shows a crack on or beside it, unless it's both checked and accounted for by a repair or dismissal of
   the open inspection.
5. A repair or dismissal never hides a marked crack, and clears nothing until somebody checks that spot.
6. A repair is never `clear` unless all of it is checked, none of it shows a crack, and no crack is marked
   on or beside it.
7. A crack that continues around a corner is one crack.
8. A crack on one face, or on two that are joined, is never measured shorter because of a member that it
   doesn't reach.
9. A crack that has reached a cell that's neither on nor beside the last inspection's cracks is never
   shown as `same`, `improved` or `unchecked`.
10. A member is never graded better than the railway's table says.
11. A mark that the server confirmed is never lost, nor taken off the sheet by a `REOPEN`, which gets
    `ERR started` while the next inspection has an entry of any kind.
12. Every tablet ends up showing the same sheet.
13. Closing an inspection never makes a crack `worse` by itself.
14. Only a lead can reopen an inspection, and a closed one's entries never change unless it's reopened.
15. Reopening and closing again, with nothing changed between, gives the next inspection the same old
    damage and last grades as the first close did.

## Other rules
- Two marks of one kind are one defect if they overlap or touch, even at a corner of a cell or across a
  join. A clear cell between them keeps them apart. The whole defect takes the worst severity that
  anyone gave any part of it.
- Only a check is inspecting, so a crack drawn over last year's rust doesn't clear the rust.
- A check stands on its own, even if a mark before it was refused.
- Old damage stays on the sheet, and counts toward the grade, for as many inspections as it takes
  someone to check it. A crack also has to be redrawn or accounted for, in the same inspection as the check.
- A well-formed repair or dismissal from anyone but a lead gets `ERR forbidden` before any other
  refusal, as `CLOSE` does.
- Only its sender can withdraw a repair or dismissal. If the bridge's file stops naming them as a lead,
  it still stands, and they can withdraw it but not send it again.
- A repair or dismissal accounts for every old crack in its areas, and any marked crack keeps the old
  cells beside it from making theirs missed, even if it was meant as a different crack.
- A missed crack's old cells merge with whatever is drawn beside them, so one that's partly redrawn a
  cell off can measure longer, and be `worse`, until it's no longer missed.
- A crack's length is the columns and rows that it passes through, less one, so a second, slightly
  different drawing adds only those that are new. One that runs around a girder is counted in full
  while it stays on one ring of faces. If it wanders onto the next ring, or an end plate, its way down
  one side may count as doubling back on its way up the other. This measure isn't to be sharpened,
  since a crack's cells can't tell a hook from a second person's drawing.
- Where a crack's cells could be either one drawing or two, rule 1 makes them two. So one that runs along a
  patch plate's top weld, on the plate and on the web at both ends, measures a cell less than it has.
- Old cracks are measured as new ones are, but last grades stay as they were given. So a member can be
  `worse` or `improved` with the same damage, once, if its crack was measured wrongly when it was graded.
- A repair of the open inspection can be `clear` beside an old crack that still shows, if nobody has marked
  that one again. It's `cracked` once the inspection closes.
- The pieces of an old defect that has split are added up, so two patches of 6 cells where there was
  one of 9 are both `worse`. That errs toward alarm: the two halves of a wide or hooked crack can measure
  more than the whole did, and so be `worse` after a partial repair.
- A defect that spans several members counts against each of them with its whole size and severity.
- While any cell of an old defect is unchecked, whatever is drawn touching that cell keeps at least the
  old severity.
- A defect that overlaps or touches several old ones is `worse` if it has outgrown any one of them, in
  size or severity.
- A member's trend compares only grades. Its defects' lines show growth within a grade, and cracks that
  have reached new steel.
- A member's grade can improve only if all of it is checked within one inspection.
- A defect's id is its first cell, so it changes when the defect grows up or to the left.
- An inspection can be closed with surfaces unchecked. Afterward its entries can be listed, but its
  sheet can't, and a late write or a repeated `CLOSE` gets `ERR closed`, unless it has been reopened.
- The server can't tell a delayed `CLOSE` or `REOPEN` from a new one, so one that's sent again after the
  other has undone it takes effect again.
- A withdrawn label can't be used again in that inspection, and still counts toward the 10,000. That
  holds even if the inspection before it is reopened and closed again.
- The bridge's file and the tokens are read at startup. The server refuses to start, with exit code 2,
  if the file renames the bridge, drops or resizes a face that has been drawn on, or drops a member's
  last grade from the list, including one that `REOPEN` would bring back. Other edits apply at once. A
  renamed member keeps its damage, but loses its last grade.
- A signed-in tablet is never dropped for being quiet, but is if it reads nothing that it's sent for a
  minute.
