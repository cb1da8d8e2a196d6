# Notes

## Rules that must always hold
1. Damage that two of us marked counts once, at the worse severity. So drawing a straight crack again,
   across a join that it runs along, adds one cell to its length at most.
2. When I withdraw my mark, everyone else's stays as it was.
3. A surface that nobody has inspected is never shown as sound or as improved.
4. Known damage stays on the sheet until somebody checks that spot. Every cell of an old crack still
   shows a crack on or beside it, unless it's both checked and accounted for by a repair or dismissal of
   the open inspection.
5. A repair or dismissal never hides a marked crack, and clears nothing until somebody checks that spot.
6. A repair is never `clear` unless all of it is checked, none of it shows a crack, and no crack is marked
   on or beside it.
7. A crack that continues around a corner is one crack.
8. A crack on one face, or on two that are joined, is never measured shorter because of a member that it
   doesn't reach.
9. A crack that has reached a cell that's neither on nor beside the last inspection's cracks is never
   shown as `same`, `improved` or `unchecked`.
10. A member is never graded better than the railway's table says.
11. A mark that the server confirmed is never lost, nor taken off the sheet by a `REOPEN`, which gets
    `ERR started` while the next inspection has an entry of any kind.
12. Every tablet ends up showing the same sheet.
13. Closing an inspection never makes a crack `worse` by itself.
14. Only a lead can reopen an inspection, and a closed one's entries never change unless it's reopened.
15. Reopening and closing again, with nothing changed between, gives the next inspection the same old
    damage and last grades as the first close did.

## Other rules
These are the rules that neither SPEC.md nor README.md gives.
- A well-formed request that only a lead may send gets `ERR forbidden` from anyone else, before any other
  refusal. A repair or dismissal gets `ERR uncracked` only if nothing else refuses it.
- If the bridge's file stops naming someone as a lead, their repairs and dismissals still stand. They can
  withdraw one, but not send it again.
- A withdrawn entry still counts toward the 10,000, and its label stays used, even if the inspection before
  it is reopened and closed again.
- Any marked crack keeps the old cells beside it from making their crack missed, even if it was meant as a
  different crack.
- A missed crack's old cells merge with whatever is drawn beside them, so one that's partly redrawn a
  cell off can measure longer, and be `worse`, until it's no longer missed.
- The two halves of a wide or hooked crack can add up to more than the whole did, and so be `worse` after a
  partial repair.
- A defect that spans several members counts against each of them with its whole size and severity.
- A defect's id is its kind and its first cell, so it changes when the defect grows up or to the left.
- A member that's renamed in the bridge's file keeps its damage, but loses its last grade.
- A signed-in tablet is never dropped for being quiet, but is if it reads nothing that it's sent for a
  minute.
