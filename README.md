# Bridge Defect Sheet

This is a TCP server for the tablets of several inspectors who examine one railway bridge at once. They
mark cracks and rust on gridded drawings of its faces. The server merges marks of the same damage, follows
it around corners, compares it with the last inspection, and grades each member by the railway's table.

The result is the *sheet*, which every tablet can watch. It shows the merged damage, and the surfaces that
nobody has checked. A crack stays on it until a repair or a dismissal accounts for it.

## Running an inspection
Build the server with `stet release`. Start it with a file that describes the bridge, a folder for its data,
and a name and a token for each inspector:

    TOKENS=ann:ann-0123456789abcdef,bob:bob-0123456789abcdef \
      out/main --listen 127.0.0.1:9000 --bridge examples/mill-lane.json --data data

Real tokens should be 16 random bytes in hex. Nothing is encrypted, so beyond a private network, put
the server behind a VPN or a TLS tunnel.

An inspection has three steps:
1. Each inspector *marks* the cracks and rust that they find.
2. Each then sends a *check* of the areas that they've examined. Only a check counts as inspecting, so an
   area isn't shown as sound without one, and a mark alone clears no old damage.
3. A *lead* inspector closes the inspection. That opens the next, which is compared with it.

To try this, paste this function into bash in a second terminal. It stands in for a tablet. It waits for
each reply before it sends more, and stops at a refusal, so a check only follows a confirmed mark.

    tablet() {
      exec 3<>/dev/tcp/127.0.0.1/9000
      for request in "$@"; do
        echo "$request" >&3
        read -r reply <&3
        echo "$reply"
        [[ $reply == OK* ]] || break
      done
      timeout 1 cat <&3  # The lines of a listing, if that came last.
      exec 3>&-
    }

In inspection 1, Ann draws a crack of severity 2 down the girder's web, and checks part of the web. Bob draws
the rest of the crack on the flange, checks the beam's side, and asks for the sheet. `k1` and `c1` are labels
that they choose for their entries.

    tablet 'HELLO ann-0123456789abcdef' 'CRACK 1 k1 web 2 3,0 4,2' 'CHECK 1 c1 web 0,0:7,2'
    tablet 'HELLO bob-0123456789abcdef' 'CRACK 1 k1 flange 3 4,0 4,1' 'CHECK 1 c1 side 0,0:5,1' SHEET

Bob's tablet prints:

    OK bob 1
    OK 3
    OK 4
    OK 11
    INSPECTION 1 revision=4
    MEMBER girder damaged grade=D? checked=24/60 trend=unchecked was=-
    MEMBER beam sound grade=A checked=12/12 trend=new was=-
    DEFECT crack@web:3,0 severity=3 size=6 at=web:3,0:4,2+flange:4,0:4,1 by=ann,bob trend=new was=-
    ROW web 0 crack=...3....???? rust=........????
    ROW web 1 crack=....3...???? rust=........????
    ROW web 2 crack=....3...???? rust=........????
    ROW flange 0 crack=????c??????? rust=????????????
    ROW flange 1 crack=????c??????? rust=????????????
    ROW side 0 crack=...... rust=......
    ROW side 1 crack=...... rust=......

The two marks are one crack, 6 cells long, at the worse severity. The girder's grade has a `?` because
only 24 of its 60 cells are checked.

### A repair, from start to end
Ann, who is the lead, closes that inspection. In the next, Bob checks the whole girder and draws nothing:

    tablet 'HELLO ann-0123456789abcdef' 'CLOSE 1'
    tablet 'HELLO bob-0123456789abcdef' 'CHECK 2 c1 web 0,0:11,2' 'CHECK 2 c2 flange 0,0:11,1' SHEET

Cracks don't heal, so among the sheet's lines are:

    MEMBER girder damaged grade=D? checked=55/60 trend=unchecked was=D
    MISSED crack@web:3,0 severity=3 size=6 at=web:3,0:4,2+flange:4,0:4,1 look=web:3,0:4,2+flange:4,0:4,1

This crack has been welded, which Ann records on each face:

    tablet 'HELLO ann-0123456789abcdef' 'REPAIR 2 w1 web 3,0:4,2' 'REPAIR 2 w2 flange 4,0:4,1' SHEET

Now Bob's checks count:

    MEMBER girder sound grade=A checked=60/60 trend=improved was=D
    GONE crack@web:3,0 severity=3 size=6 at=web:3,0:4,2+flange:4,0:4,1
    REPAIR 2/ann/w1 at=web:3,0:4,2 state=clear
    REPAIR 2/ann/w2 at=flange:4,0:4,1 state=clear

The repairs stay on every later sheet. In the next inspection, Bob finds a crack in one:

    tablet 'HELLO ann-0123456789abcdef' 'CLOSE 2'
    tablet 'HELLO bob-0123456789abcdef' 'CRACK 3 k1 web 1 4,1' SHEET

Their lines become:

    REPAIR 2/ann/w1 at=web:3,0:4,2 state=cracked
    REPAIR 2/ann/w2 at=flange:4,0:4,1 state=unchecked

A crack that's found and repaired within one inspection has its repair recorded in the next. So has a
repair that nobody checked before closing.

## The bridge's file
The file is JSON, and examples/mill-lane.json shows each part of it.
- `name` is the bridge's name.
- `members` each have a `name`, a `kind`, and `faces` that are grids of equal cells. `0,0` is a face's top left.
- `joins` say where faces meet. Each is a pair of equally long stretches of a row or a column, whose cells
  meet in order from `from` to `to`. A stretch may be in the middle of a face, where another member abuts it.
  Cells also touch diagonally across a join, including just past its ends. A stretch has at least two cells,
  with one exception: the end cells of two faces that are each one cell high or wide, and longer the other
  way, can be joined. Those faces then continue in line.
- `grades` go from best to worst. A member with no damage gets the first.
- `table` has the railway's rows. One applies if the member (of that `kind`, if it's given) has a
  defect of that `damage` with at least that `severity` and `size`, and at least that `percent` of its
  cells have that kind of damage. The worst row that applies wins. The table has to cover even the
  slightest crack and rust on each kind of member.
- `leads` are the inspectors who may close or reopen an inspection, and record repairs and dismissals.
  At least one of them has to have a token.

A name has 1 to 40 ASCII letters, digits, `-` or `_`, and begins with a letter or digit. That goes for
every name in the file, for inspectors, and for labels.

The file and the tokens are read at startup, and an edit applies from then on, even to the open inspection.
The server refuses a file that renames the bridge, drops or resizes a face that has been drawn on, or drops
a grade that a member was last given, including one that `REOPEN` would bring back.

## The protocol
Each request is a line. The first has to be `HELLO token`, which gets `OK inspector inspection`, with the
number of the open inspection. A point is `x,y`, and an area is a point or two corners, as in `0,0:7,2`. A
severity goes from 1 to 5, which is the worst.

| Request | What it does |
|-|-|
| `CRACK inspection label face severity point…` | Marks a crack along straight lines between the points |
| `RUST inspection label face severity area…` | Marks rust on the areas |
| `CHECK inspection label face area…` | Says "I've examined these areas and drawn all that I found". Send it once the marks are confirmed, since it stands even if one was refused |
| `REPAIR inspection label face area…` | Says that all the old cracks in the areas have been repaired. Only a lead may send it |
| `DISMISS inspection label face area…` | Says that they were drawn in error. Only a lead may send it |
| `WITHDRAW inspection label` | Takes back one of your own *entries*, which are the five requests above |
| `CLOSE inspection` | Ends the inspection, even with surfaces unchecked, and opens the next. Only a lead may send it |
| `REOPEN inspection` | Undoes the latest `CLOSE`, which closed that inspection. Only a lead may send it |
| `ENTRIES inspection` | Lists your entries in any inspection, as the requests that made them |
| `BRIDGE` | Lists the grades, and the faces with their sizes and members |
| `SHEET` | Lists the open inspection's sheet, including every write that has been confirmed |
| `WATCH` | Lists the sheet, and from then on sends its changes |

A write gets `OK revision` once it's on disk, and a listing is `OK n` followed by n lines. The tablet
chooses each label, which has to be unique for that inspector and inspection. So an entry or a withdrawal
whose reply was lost can safely be sent again.

After `WATCH`, `UPDATE n` and n lines can arrive before any reply, but never inside one. Each line
replaces the one with its key, and `DROP key` removes one. A slow tablet skips revisions. Its copy
is brought up to date before a later `SHEET` is listed, so it may keep either.

### Refusals
A refusal is `ERR` and a word. After these, nothing has changed, and the connection stays open:

| Word | What it means |
|-|-|
| `bad` | An argument is missing, extra, malformed or out of range. |
| `forbidden` | Only a lead may send that. |
| `closed` | That inspection isn't the open one, or for `REOPEN`, isn't one that can be reopened. |
| `face` | The bridge has no such face. |
| `outside` | Part of the entry is off the face. |
| `exists` | You've already used that label for a different entry in this inspection. |
| `withdrawn` | You've withdrawn the entry with that label, so it can't be used again in this inspection. |
| `missing` | You have no entry with that label to withdraw. |
| `quota` | You've made too many entries in this inspection, or they'd cover too many cells. |
| `uncracked` | The repair or dismissal covers no cell of a crack that the last inspection showed. |
| `started` | The next inspection has entries, which have to be withdrawn before a `REOPEN`. |

After these, the server closes the connection:

| Word | What it means |
|-|-|
| `hello` | The first line wasn't `HELLO` and a token. |
| `token` | The token isn't anyone's. |
| `unknown` | The line isn't one of the requests. |
| `long` | The line is over 4,096 bytes. |
| `busy` | The server has no room for the connection, or your address has tried too many wrong tokens. Try again later. |
| `down` | The write may or may not have been saved, so send it again. |

## Reading the sheet
| A line's key | The rest of the line |
|-|-|
| `INSPECTION` | The open inspection, and the revision that the sheet shows |
| `MEMBER name` | `sound`, `damaged` or `unchecked`, its grade, how many cells are checked, and how the grade compares with the last one that it `was` given |
| `DEFECT id` | Its severity, its size (rust's area or a crack's length, in cells), its bounds on each face, who drew it, and how it compares with the `severity/size` of each of the last inspection's defects that it overlaps or touches |
| `GONE id` | A defect of the last inspection whose cells are all checked, with no such damage on or beside them now |
| `MISSED id` | A missed crack, as on a `GONE` line, and where to `look`: the bounds, on each face, of the cells that make it missed |
| `REPAIR inspection/inspector/label` | The bounds and `state` of a repair from any inspection, unless it was withdrawn |
| `DISMISS inspection/inspector/label` | The same for a dismissal, until its inspection closes. The two kinds are sorted together, by inspection, inspector and label |
| `ROW face y` | A character for each cell. If it's checked, `.` is sound and `1` to `5` is a severity. If it isn't, `?` is unknown and `a` to `e` is a severity |

### Defects, grades and trends
Two cells *touch*, or are *beside* each other, if they meet at a side, at a corner or across a join. Damage
of one kind on cells that touch is one *defect*, and an undamaged cell between two marks keeps them apart.
Old damage stays on the sheet, and counts toward the grade, for as many inspections as it takes someone to
check it. A whole defect has the worst severity of any mark or unchecked old damage in it.

Until all of a member is checked in the open inspection, its grade ends in `?`, and is never better than
its last. It's just `?` if it would be the best grade.

A `trend` is `new`, `worse`, `unchecked`, `same` or `improved`, and the last two need every cell concerned
to be checked. A member's trend goes by its grade alone. A defect is `worse` if it's larger or more severe
than any one of the old defects that it overlaps or touches. If an old defect is now in several pieces, each
one's trend goes by their total size.

A crack that overlaps or touches an old one is also `worse` if it has reached *new steel*, which is a cell
that's neither on nor beside any that the last inspection showed as cracked. That holds whatever its size
and severity, whoever drew the cell, and whether or not anything is checked. Old rust doesn't count as
cracked. Of an old crack's pieces, this makes only the one with such a cell `worse`.

### Missed cracks and repairs
An *old crack* is one that the last inspection showed. A repair or dismissal has to cover a cell of one.
Neither is a check, and neither affects any mark. A cell is *accounted for* if a repair or dismissal of the
open inspection covers it.

An old crack is *missed* while it has a cell that a check covers, that isn't accounted for, and that has
no crack marked on or beside it in the open inspection. The order of the entries doesn't matter. While
it's missed, all of its cells that aren't accounted for count as unchecked, for every purpose, even for
the rust on them. The checks stay saved, and count again once it's no longer missed. A missed crack
doesn't prevent `CLOSE`. Elsewhere, a check alone clears rust.

A repair's or dismissal's `state` goes by the cells in its areas, and is the first of these that applies:
1. It's `cracked` if a crack is marked on one of them in the open inspection, or if the entry is from an
   earlier inspection and one of them shows a crack. For a repair, a crack beside one of them counts too.
   So one that stops short of a redrawn crack's end is `cracked`.
2. It's `unchecked` if one of them isn't checked.
3. Otherwise it's `clear`.

So a new repair can be `clear` beside an old crack that still shows, if nobody has marked that crack again.
It becomes `cracked` when the inspection closes.

### How a crack is measured
A crack's length is the number of columns and rows that it passes through, less one, as if the faces were
unfolded. So a second, slightly different drawing adds only the columns and rows that are new, and drawing a
straight crack again, across a join that it runs along, adds a cell at most. A crack on one face, or on two
that are joined, is measured by those faces' own joins alone.

A straight or L-shaped crack is as long as it has cells, over any number of joins, unless it's on both sides
of the same join in two places. A crack around a box girder counts in full while it stays on one ring of faces.

These cracks can be measured short, and are graded on that length:
- One that's on both sides of the same join in two places is taken for two drawings there. So 14 cells along
  a patch plate's top weld, which are on the plate and on the web at both ends, measure 13.
- One that doubles back or branches may count only as far as it reaches.
- One that wanders from one ring of a girder's faces onto the next, or onto an end plate, may count as doubling
  back, since it runs down one side and up the other.
- One that slants or wavers over three or more faces can be short if joins make a loop near it, as a skew beam
  or an end plate does. One such crack measures 9 with a skew beam, and 13 with a square one.

These can be measured long:
- A diagonal crack can be up to 41% too long.
- Drawings on both sides of a join can count twice if the faces are also joined another way, as a patch plate's
  or a stiffener's are. That happens where they spread over more than three rows, counting across the join,
  since they could be a crack that goes out on one face and back on the other. On such faces, a crack can also
  measure a cell less for having grown.

## Reopening an inspection
`REOPEN 1` makes inspection 1 the open one again, with its sheet, labels and quotas as they were before
`CLOSE 1`. Closing it again starts inspection 2 from the corrected sheet. That can be done any number of
times. Naming the inspection that's already open changes nothing, and gets `OK` and the current revision.

It reaches back one step, and any other number gets `ERR closed`. Once inspection 2 has been closed, 1 is
closed for good, even if 2 is reopened. So is an inspection that was closed before the server had `REOPEN`.

While the next inspection has any entries, `REOPEN` gets `ERR started`, since it would take them off the
sheet. Their senders have to withdraw them first, and can send them again later under new labels.

## Limits
### Where the sheet can mislead
- A crack that creeps a single cell without getting longer isn't `worse`, since that cell is beside the old
  crack. One that's partly redrawn two cells off is `worse`, even if it hasn't moved.
- Easing the table or removing joins can make a member `improved` with the same damage. That's because damage
  is always measured and graded afresh, while last grades stay as they were given. For the same reason, a
  member whose crack an earlier version measured wrongly can be `worse` or `improved` once.
- Two faces that abut the same row or column of a third touch only if the file joins them too. Otherwise a
  crack that crosses from one to the other shows as two.
- The entries of someone whose token is removed still count, and can't be withdrawn until that name has a
  token again.
- A `WITHDRAW` that arrives before its entry gets `ERR missing`, and doesn't stop the entry.
- The server can't tell a delayed `CLOSE` or `REOPEN` from a new one, so one that's sent again after the other
  has undone it takes effect again.

### Size, time and memory
A bridge can have up to 1,000,000 cells on 10,000 faces, with sides of up to 10,000. In one inspection,
an inspector may make 10,000 entries, and those not withdrawn may cover 4,000,000 cells between them.

These figures were measured on large bridges:

| Case | Time for a change to reach the sheet | Memory |
|-|-|-|
| A million cells, with 600 entries | Under 0.1 s | 70 MB |
| One lead's whole quota in repairs of single cells | 0.1 s | 520 MB, after listing them |
| A million cells, all on joins and all cracked | 1 s | Up to 610 MB, and 350 MB at startup |
| 250,000 separate defects, or damage all over 10,000 faces | Up to 4 s | Up to 1.2 GB |
| 56 inspectors who had all used their quotas | 17 s | 1.8 GB |

Closed inspections stay in memory, and repeated points in a crack cost no quota, so one inspector can add
about 170 MB in an inspection. Each redraw of the sheet goes over the repairs of every inspection. The server
stops if it runs out of memory during a redraw.

## Exit codes
The server says why it stopped on standard error.

| Code | What it means |
|-|-|
| 0 | It stopped cleanly, after SIGTERM or SIGINT. |
| 1 | It failed for a reason that isn't listed here, such as a port that's in use. |
| 2 | A flag, `TOKENS` or the bridge's file is invalid, no lead has a token, or the file or this build doesn't fit the saved data. |
| 3 | Another process is using the data, or the data is older than its last backup. |
| 4 | The data is damaged. |
| 101 | It hit a bug outside a request, or ran out of memory while it was redrawing the sheet. |
| 102 | It ran out of memory at some other time. |
| 143 | A shutdown interrupted a write. |

## What's proved, and what's only tested
### Proved
The compiler proves that the following hold for every bridge. The proofs follow a write from the saved
entries to the sheet, and stop before the sheet is turned into lines of text. They take the store's word
for how its tables behave.

Two things that they rest on are only tested. One is reading the members, faces, joins, table and leads
from the bridge's file. The other is measuring a crack's length, which trends and grades depend on. A crack
can be measured short, so a member can be graded better than its crack's true length calls for. Whether a
crack has reached new steel doesn't depend on its length.

**Entries** (src/state/)
- An entry is saved as it was sent, and stays so until it's withdrawn. A withdrawn one never comes back,
  and a closed inspection's never change unless it's reopened.
- Nothing that one inspector sends adds, alters or removes another's entries, and a withdrawal removes
  only the entry that it names.
- A new mark or check for the open inspection is accepted if it fits its face and the quota. So is a repair
  or dismissal, but only if it's from a lead and covers a cell of an old crack. Working out whether an entry
  fits is only tested, and so is accepting a withdrawal.
- Apart from its lines for earlier repairs, the sheet is made from all of the open inspection's saved
  entries, and no others. Each covers just the cells in its areas, or nearest to its lines. That a line
  has no gaps is only tested.
- Each change to the entries or the inspection has a later revision.

**Damage** (src/sheet.stet)
- A cell counts as checked exactly when a check covers it, and it's either accounted for or not on a
  missed crack. It shows damage exactly when someone has marked it, or it was damaged last time and is
  unchecked. The character for sound is chosen only for a checked cell with no damage, though putting
  it in its place in a `ROW` is only tested.
- Each damaged cell is in exactly one defect of that kind. Two share a defect exactly when a chain of
  such cells links them, each touching the next on a face or across a join.
- A defect has just the worst severity of the marks and the unchecked old damage in it. Rust's size
  counts each of its cells once.
- A defect is `same` or `improved` only if all of it is checked, and all of each old defect that it
  overlaps or touches.
- A defect is `new` exactly when it neither overlaps nor touches an old one. Otherwise it's `worse` exactly
  when it's more severe than such an old defect, or that defect has grown (adding up its pieces), or it's a
  crack that has reached new steel.
- A crack that has reached new steel is never `same`, `improved` or `unchecked`, however it's measured.
- While nothing is checked or marked in the open inspection, no defect is `worse`. That closing leaves
  the next one with no entries is only tested.
- An old defect is `GONE` exactly when all of it is checked, and there's no such damage on or beside it.

**Old cracks and repairs** (src/sheet.stet and src/state/reading.stet)
- Every cell of an old crack still shows a crack on or beside it, unless it's both checked and accounted for.
  That doesn't keep its length or severity: one that's redrawn a cell short, as dots or as less severe can be
  `improved` with no repair, and so can its member.
- An old crack is listed as `MISSED` exactly when it's missed.
- A repair or dismissal never hides a marked crack. Where no check covers it, it makes no difference to
  which cells are checked or show damage, there or anywhere else.
- Every saved repair is listed, and every dismissal of the open inspection, and no other. Each has the
  state that's given above, and is never `clear` unless all of it is checked and none of it shows a crack.
- A repair is never `clear` while a crack is marked on or beside it. Which cells are beside each other across
  a join comes from the bridge's file, and so is only tested.

**Members** (src/sheet.stet)
- A member is `damaged` exactly when one of its cells shows damage. Otherwise it's `sound` exactly when
  they're all checked.
- Its grade is the worst that the table gives for the defects that reach it and the share of its cells
  that show damage. Until it's all checked, it keeps its last grade if that's worse. More or worse
  defects never make the table give a better grade.
- A member with an unchecked cell is never `same` or `improved`, and never has the best grade.

**Closing** (src/state/)
- Only a lead can close the open inspection, and a lead isn't refused.
- The next inspection starts from just the damage that the sheet showed, checked or not, and from each
  member's grade. A member that had none keeps its last. Those change only when an inspection is closed
  or reopened. Carrying them over an edit of the bridge's file is only tested.

**Reopening** (src/state/)
- Only a lead's `REOPEN` goes back to a closed inspection. It goes back one step, never twice without a
  close between, and never while the inspection that it leaves has an entry.
- A lead can undo a close straight away, if the next inspection has no entries. That gives the same sheet
  as before, apart from its revision, and the same entries, labels and quotas.
- Closing again, with nothing changed between, gives the next inspection the same old damage and last
  grades as the first close did.
- A lead who names the open inspection isn't refused, and changes nothing.

### Checked as it runs
A write isn't saved if it would put an entry or damage on a face whose size hasn't been recorded, or
change such a record. Overflow, indexes and the size of each face's saved damage are checked too, and
the proofs don't cover a call in which one of those fails. If that happens while the sheet is being
redrawn, the server stops, so that no tablet goes on watching a stale one.

### Only tested
- A slow model checks the whole text of the sheet, and a watching tablet's copy of it, through random
  inspections of one small bridge, some of them reopened. That's what covers a defect's id, bounds, `by` and
  `was`, the numbers on a `GONE` or `MISSED` line, where to `look`, a repair's word and bounds, and a member's
  count of checked cells.
- Random square-cornered boxes, cut into panels, test which cells touch across joins, how long a crack around
  a box is, and that no crack on one gets shorter by growing.
- Bridges whose faces are joined at random test the length of straight and L-shaped cracks, what a second
  drawing adds, and that other members make no difference to a crack on two faces.
- Examples cover signing in, turning a line into the right write by the right inspector, which refusal comes
  first, the listings, the order of the sheet's lines, joins of one cell, starting only with a lead, and
  refusing a bridge's file that doesn't fit the saved data. They also cover reopening after a restart, after
  an edit of that file, or after the next inspection's entries are withdrawn.
- Simulations test that confirmed writes survive crashes, and that tablets which act at once end up with the
  same sheet.
- A script runs the built server on bridges of the largest size.

To run the proofs and all of the tests, use `stet prove --thorough` and `stet test --thorough --scripts`.
