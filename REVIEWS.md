# Reviews

## 2027-01-07, at 299c373
One bug was found, and none in `REOPEN`.

### Bug: on a skew bridge, a crack that turns a corner is measured short, and graded too well
Two girders carry a deck plate, and a cross beam runs between them one cell off square:

    {"name": "skew", "leads": ["ann"],
     "members": [
       {"name": "left", "kind": "main", "faces": [
         {"name": "web", "width": 12, "height": 3}, {"name": "flange", "width": 12, "height": 4}]},
       {"name": "right", "kind": "main", "faces": [{"name": "web2", "width": 12, "height": 3}]},
       {"name": "deck", "kind": "deck", "faces": [{"name": "plate", "width": 12, "height": 6}]},
       {"name": "beam", "kind": "cross", "faces": [{"name": "top", "width": 4, "height": 6}]}],
     "joins": [
       [{"face": "web", "from": [0, 2], "to": [11, 2]}, {"face": "flange", "from": [0, 0], "to": [11, 0]}],
       [{"face": "web", "from": [0, 0], "to": [11, 0]}, {"face": "plate", "from": [0, 0], "to": [11, 0]}],
       [{"face": "web2", "from": [0, 0], "to": [11, 0]}, {"face": "plate", "from": [0, 5], "to": [11, 5]}],
       [{"face": "web", "from": [4, 1], "to": [7, 1]}, {"face": "top", "from": [0, 0], "to": [3, 0]}],
       [{"face": "web2", "from": [5, 1], "to": [8, 1]}, {"face": "top", "from": [0, 5], "to": [3, 5]}]],
     "grades": ["A", "B", "C", "D"],
     "table": [{"damage": "rust", "grade": "B"}, {"damage": "crack", "grade": "C"},
       {"damage": "crack", "size": 8, "grade": "D"}]}

Ann draws an L-shaped crack, 5 cells along the left web and 4 across its flange, and checks that girder:

    CRACK 1 a web 4 4,2 8,2
    CRACK 1 b flange 4 8,0 8,3
    CHECK 1 c web 0,0:11,2
    CHECK 1 d flange 0,0:11,3

**The right answer** is `size=9` and `grade=D`. The crack passes through 5 columns and 5 rows, and NOTES.md
makes its length those less one. It doesn't double back, branch or leave its ring of faces. By rule 6, a
member is never graded better than the table says.

**The program** gives the size of the web's part alone, with no warning:

    MEMBER left damaged grade=C checked=84/84 trend=new was=-
    DEFECT crack@web:4,2 severity=4 size=5 at=web:4,2:8,2+flange:8,0:8,3 by=ann trend=new was=-

The answer depends on where the beam meets the *other* girder. With `web2`'s stretch in the last join at
columns 4 to 7 (square), it's 9 and D. At 6 to 9 it's 6 and C, and at 8 to 11 it's 8 and D.

### For the owner to decide
These follow the written rules, but could hurt. Each was seen, on examples/mill-lane.json unless it says otherwise.
1. **A crack can improve with no repair.** `CRACK 1 k web 4 2,0 6,0` grades the girder D. Redrawn next time as
   `3,0 5,0`, with everything checked, it's `improved`, and so is the girder, at C. The same goes for 9 cells
   redrawn as three dots, and for severity 5 redrawn as 1. None is `MISSED`.
2. **One entry in the next inspection blocks `REOPEN`** (NOTES.md's open question). The lead gets `ERR started`
   and can't withdraw it. If it's a check, nothing tells her whose it is. Once its sender withdraws it, sending
   it again after the next `CLOSE` gets `ERR withdrawn`, so the tablet has to choose a new label.
3. **A check stands after a refused mark.** `CRACK 1 k side 5 0,0 6,0` gets `ERR outside`, and a check of the
   side then shows the beam as `sound grade=A`.
4. **A crack that doubles back is short.** `CRACK 1 k web 5 0,0 11,0 11,2 0,2` has 25 cells, and `size=14`.
5. **Faces that are one cell high can't be joined end to end,** since the file refuses a one-cell join. On a
   bridge with such flange edges, a crack of 6 cells along them, over the splice, showed as two of 3.
6. **One wide `REPAIR` accounts for every old crack under it.** One over the whole web, with a check, made two
   separate cracks `GONE` and the girder `sound`.
7. **A `CLOSE` that's sent again after a `REOPEN` closes again,** so Bob's late marks get `ERR closed` once more.
8. **Saved data that's cut short after a crash still opens.** After `kill -9`, with the journal cut in half by
   hand, the server came up at revision 5 of 32. It logged only that it had removed 89 bytes. After a clean
   stop, the same cut was refused with exit code 4.

### Also tried, and found right
- 6,000 random steps with 397 reopenings, and restarts by `kill -9` and SIGTERM. Each reopened or restarted sheet
  was as before, a watcher's copy agreed, and so did a fresh server that was sent only the surviving entries.
- Three tablets marking while a lead closed and reopened, and then `kill -9`: no confirmed mark was lost.
- Strangers, wrong tokens, huge and malformed numbers, tabs, CRLF, bad UTF-8, lines of 4,096 and 4,097 bytes, a
  cut-off `CLOSE`, and a request split around an `UPDATE`.
- Misspelled, repeated and cut-off keys in the bridge's file, and a renamed member across a `REOPEN`.
- Data that was emptied, corrupted, reached through a link, replaced while in use, or unable to grow, and a
  second server on the same data.
- 250,000 defects with 12 watchers and 42 reopenings, and 10,000 joined faces. With 90 inspectors at full quota,
  `CLOSE` took 21 s.

## 2027-01-07, at ccb1f2e
A second look, where the first didn't go. One more bug was found. The code is unchanged, so the skew bug stands too.

### Bug: a crack that two people draw along a patch plate's weld counts twice, and then "improves" as it grows
A plate is welded onto a web, and joined to it along its top and left edges. Nothing is skew:

    {"name": "patched", "leads": ["ann"],
     "members": [{"name": "girder", "kind": "main", "faces": [
       {"name": "web", "width": 12, "height": 8}, {"name": "plate", "width": 6, "height": 4}]}],
     "joins": [
       [{"face": "web", "from": [3, 2], "to": [8, 2]}, {"face": "plate", "from": [0, 0], "to": [5, 0]}],
       [{"face": "web", "from": [3, 2], "to": [3, 5]}, {"face": "plate", "from": [0, 0], "to": [0, 3]}]],
     "grades": ["A", "B", "C", "D"],
     "table": [{"damage": "rust", "grade": "B"}, {"damage": "crack", "grade": "C"},
       {"damage": "crack", "size": 8, "grade": "D"}]}

A straight crack runs for 4 cells along the top weld. Ann draws it on the web, which gives `size=4` and C.
Then Bob draws the same crack on the plate's side of that weld:

    ann: CRACK 1 k web 3 4,2 7,2
    ann: CHECK 1 c web 0,0:11,7
    ann: CHECK 1 d plate 0,0:5,3
    bob: CRACK 1 k plate 3 1,0 4,0

By the next inspection it has grown to 6 cells, and Ann alone draws it:

    ann: CLOSE 1
    ann: CRACK 2 k web 3 3,2 8,2
    ann: CHECK 2 c web 0,0:11,7
    ann: CHECK 2 d plate 0,0:5,3

**The right answer** is `size=5` and C in inspection 1, and `size=6`, `trend=worse` and C in inspection 2. By SPEC.md
and rule 1, damage that two people marked counts once. By NOTES.md, a second drawing adds only the columns and
rows that are new, which here is one row. The program gives just those answers if the second join is left out.

**The program** adds the two drawings together, and grades the girder D:

    MEMBER girder damaged grade=D checked=120/120 trend=new was=-
    DEFECT crack@web:4,2 severity=3 size=8 at=web:4,2:7,2+plate:1,0:4,0 by=ann,bob trend=new was=-

Then it calls the longer crack and its girder improved, with no repair and no warning:

    MEMBER girder damaged grade=C checked=120/120 trend=improved was=D
    DEFECT crack@web:3,2 severity=3 size=6 at=web:3,2:8,2 by=ann trend=improved was=3/8

A plate that's joined on all four edges doubles a crack too. So does a stiffener whose two faces are joined to the
web, the flange and each other: 6 cells of its free edge, drawn on both faces, gave 12, and 7 without the
flange's joins. README.md's "Limits" doesn't warn of this.

### For the owner to decide
These follow the written rules, but could hurt. Each was seen, on examples/mill-lane.json unless it says otherwise.
1. **Most of a crack can get worse while it reads `improved`.** Eight cells at severity 1 with a tip at 5, redrawn next
   time as all 4, show `trend=improved was=5/9`. Rust does the same.
2. **An edit of the bridge's file can read as an improvement.** With the same crack redrawn, removing the table's last
   row gave the girder `grade=C trend=improved was=D`. So did removing the joins, for a crack around the corner.
3. **A repair stays `clear` when the crack comes back beside it,** as at a weld's toe. After `REPAIR 2 w web 2,0:8,0`,
   `CRACK 3 k web 5 2,1 8,1` is `new`, and the repair's line has `state=clear` once it's checked.
4. **One check erases any rust.** A web that was all at severity 5 was checked with nothing drawn, and the girder became
   `sound grade=A`. After that `CLOSE`, the sheet has no trace of the rust.
5. **Nobody can take back the entries of someone whose token is removed,** as after a tablet is stolen. Bob's check
   kept the beam `sound`, and the lead's `WITHDRAW` got `ERR missing`. His name has to be given a token again.
6. **A `WITHDRAW` that overtakes its entry is forgotten.** It gets `ERR missing`, and the entry is then accepted.
7. **Two faces that abut the same row of a third don't touch each other.** A crack that crossed from one to the other
   there showed as two of 4 cells. The file needs a join for each pair, and README.md doesn't say so.
8. **A bridge's file with no leads, or a misspelled one, starts.** Nobody can then close the inspection.
9. **Once a redraw runs out of memory, every write stops the server.** With a million cells and `STET_MEMORY=128M`, the sixth
   rust mark over the whole face did it. The server restarted each time with nothing lost, but the next mark, and even
   a `WITHDRAW`, stopped it again. With 256M, twelve such marks were fine.

### Also tried, and found right
- Data saved by four earlier builds, after SIGTERM and `kill -9`. Sheets, entries and withdrawn labels carried over, and
  only later closes could be undone. Going back to an earlier build was refused.
- Reordering members and faces, adding a face or a grade, and moving a face to another member, between inspections.
- A face that's joined to itself, as on a pipe, and a join that's reversed and turns rows into columns.
- Tablets that were quiet for over 5 minutes, one that read slowly for 90 s, 300 watchers, a right token after 300 wrong
  ones, and 10,001 entries sent without waiting by a tablet that then closed its sending side.
- A sheet of a million rows, a `DEFECT` line of 1 MB, and a crack of 25,000 cells on a bridge of 10,000 staggered
  panels. Each `SHEET` and `CLOSE` took under a second.
