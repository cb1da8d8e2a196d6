# Bridge Defect Sheet

A TCP server for the tablets of several inspectors who examine one railway bridge at once. They mark
cracks and rust on gridded drawings of its faces. The server merges marks of the same damage, follows
it around corners, compares it with the last inspection, and grades each member by the railway's
table. Every tablet is sent the merged damage, and the surfaces that nobody has checked. A crack stays
on the sheet until a repair or a dismissal accounts for it.

## Running it
Build it with `stet release`, and start it with a name and a token for each inspector:

    TOKENS=ann:ann-0123456789abcdef,bob:bob-0123456789abcdef \
      out/main --listen 127.0.0.1:9000 --bridge examples/mill-lane.json --data data

Real tokens should be 16 random bytes in hex. Nothing is encrypted, so beyond a private network, put
the server behind a VPN or a TLS tunnel.

In bash, Ann draws a crack down the web, and Bob draws the rest of it on the flange. Each tablet
waits for a reply before it sends more, and stops at a refusal, so a check only follows a confirmed mark:

    tablet() {
      exec 3<>/dev/tcp/127.0.0.1/9000
      for request in "$@"; do
        echo "$request" >&3
        read -r reply <&3
        echo "$reply"
        [[ $reply == OK* ]] || break
      done
      timeout 1 cat <&3  # The lines of a listing, if that came last.
      exec 3>&-
    }
    tablet 'HELLO ann-0123456789abcdef' 'CRACK 1 k1 web 2 3,0 4,2' 'CHECK 1 c1 web 0,0:7,2'
    tablet 'HELLO bob-0123456789abcdef' 'CRACK 1 k1 flange 3 4,0 4,1' 'CHECK 1 c1 side 0,0:5,1' SHEET

Bob's tablet prints:

    OK bob 1
    OK 3
    OK 4
    OK 11
    INSPECTION 1 revision=4
    MEMBER girder damaged grade=D? checked=24/60 trend=unchecked was=-
    MEMBER beam sound grade=A checked=12/12 trend=new was=-
    DEFECT crack@web:3,0 severity=3 size=6 at=web:3,0:4,2+flange:4,0:4,1 by=ann,bob trend=new was=-
    ROW web 0 crack=...3....???? rust=........????
    ROW web 1 crack=....3...???? rust=........????
    ROW web 2 crack=....3...???? rust=........????
    ROW flange 0 crack=????c??????? rust=????????????
    ROW flange 1 crack=????c??????? rust=????????????
    ROW side 0 crack=...... rust=......
    ROW side 1 crack=...... rust=......

### A repair, from start to end
Ann closes that inspection. In the next, Bob checks the whole girder and draws nothing:

    tablet 'HELLO ann-0123456789abcdef' 'CLOSE 1'
    tablet 'HELLO bob-0123456789abcdef' 'CHECK 2 c1 web 0,0:11,2' 'CHECK 2 c2 flange 0,0:11,1' SHEET

Cracks don't heal, so among the sheet's lines are:

    MEMBER girder damaged grade=D? checked=55/60 trend=unchecked was=D
    MISSED crack@web:3,0 severity=3 size=6 at=web:3,0:4,2+flange:4,0:4,1 look=web:3,0:4,2+flange:4,0:4,1

This one has been welded, which Ann records on each face:

    tablet 'HELLO ann-0123456789abcdef' 'REPAIR 2 w1 web 3,0:4,2' 'REPAIR 2 w2 flange 4,0:4,1' SHEET

Now Bob's checks count:

    MEMBER girder sound grade=A checked=60/60 trend=improved was=D
    GONE crack@web:3,0 severity=3 size=6 at=web:3,0:4,2+flange:4,0:4,1
    REPAIR 2/ann/w1 at=web:3,0:4,2 state=clear
    REPAIR 2/ann/w2 at=flange:4,0:4,1 state=clear

The repairs stay on every later sheet. In the next inspection, Bob finds a crack in one:

    tablet 'HELLO ann-0123456789abcdef' 'CLOSE 2'
    tablet 'HELLO bob-0123456789abcdef' 'CRACK 3 k1 web 1 4,1' SHEET

Their lines become:

    REPAIR 2/ann/w1 at=web:3,0:4,2 state=cracked
    REPAIR 2/ann/w2 at=flange:4,0:4,1 state=unchecked

A crack that's found and repaired within one inspection has its repair recorded in the next. So has a
repair that nobody checked before closing.

## The bridge's file
examples/mill-lane.json shows each part. A name has 1 to 40 letters, digits, `-` or `_`.
- `members` have a `kind`, and `faces` that are grids of equal cells. `0,0` is the top left.
- `joins` are pairs of equally long stretches of a row or a column, whose cells meet in order from
  `from` to `to`. A stretch has at least two cells, and may be in the middle of a face, where another
  member abuts it. Cells also touch diagonally across a join, including just past its ends.
  A join may have one cell on each side if each is an end cell of a face that's one cell high or wide,
  and longer the other way. The two faces then continue in line.
- `grades` go from best to worst. A member with no damage gets the first.
- `table` has the railway's rows. One applies if the member (of that `kind`, if it's given) has a
  defect of that `damage` with at least that `severity` and `size`, and at least that `percent` of its
  cells have that kind of damage. The worst row that applies wins. The table has to cover even the
  slightest crack and rust on each kind of member.
- `leads` are the inspectors who may close or reopen an inspection, and record repairs and dismissals.
  If none of them has a token, the server refuses to start, with exit code 2.

## The protocol
Each request is a line, and the first is `HELLO token`, which gets `OK inspector inspection`. A point
is `x,y`, an area is a point or two corners as in `0,0:7,2`, and a severity goes from 1 to 5, the worst.

| Request | What it does |
|-|-|
| `CRACK inspection label face severity point…` | Marks a crack along straight lines between the points |
| `RUST inspection label face severity area…` | Marks rust on the areas |
| `CHECK inspection label face area…` | Says "I've examined these areas and drawn all that I found", so send it once the marks are confirmed. It stands even if one was refused |
| `REPAIR inspection label face area…` | For a lead: says that the old cracks in the areas have been repaired |
| `DISMISS inspection label face area…` | For a lead: says that they were drawn in error |
| `WITHDRAW inspection label` | Takes back one of your own entries, which are those above |
| `CLOSE inspection` | For a lead: ends the inspection, and opens the next |
| `REOPEN inspection` | For a lead: undoes the latest `CLOSE`, which closed that inspection. It goes back only one step |
| `ENTRIES inspection` | Lists your entries, as the requests that made them |
| `BRIDGE` | Lists the grades, and the faces with their sizes and members |
| `SHEET` | Lists the sheet, including every write that has been confirmed |
| `WATCH` | Lists the sheet, and from then on sends its changes |

A write gets `OK revision` once it's on disk, and a listing is `OK n` followed by n lines. The tablet
chooses each label, which is a name that's unique for that inspector and inspection. So a write whose
reply was lost can safely be sent again.

A refusal is `ERR word`, and changes nothing. src/rejection.stet explains the words, apart from these,
which close the connection as `unknown` does: `hello` and `token` (not signed in), `long` (a line over
4,096 bytes), `busy`, and `down` (the write may or may not have been saved, so send it again).

### The sheet
| A line's key | The rest of the line |
|-|-|
| `INSPECTION` | The open inspection, and the revision that the sheet shows |
| `MEMBER name` | `sound`, `damaged` or `unchecked`, its grade, how many cells are checked, and how the grade compares with the last one that it `was` given |
| `DEFECT id` | Its severity, its size (rust's area or a crack's length, in cells), its bounds on each face, who drew it, and how it compares with the `severity/size` of each of the last inspection's defects that it overlaps or touches |
| `GONE id` | A defect of the last inspection whose cells are all checked, with no such damage on or beside them now |
| `MISSED id` | A missed crack, as on a `GONE` line, and where to `look`: the bounds, on each face, of the cells that make it missed |
| `REPAIR inspection/inspector/label` | The bounds and `state` of a repair from any inspection, unless it was withdrawn |
| `DISMISS inspection/inspector/label` | The same for a dismissal, until its inspection closes. The two kinds are sorted together, by inspection, inspector and label |
| `ROW face y` | A character for each cell. If it's checked, `.` is sound and `1` to `5` is a severity. If it isn't, `?` is unknown and `a` to `e` is a severity |

Until all of a member is checked, its grade ends in `?`, and is never better than its last. It's just
`?` if it would be the best grade. A `trend` is `new`, `worse`, `unchecked`, `same` or `improved`, and
the last two need every cell concerned to be checked. If an old defect is now in several pieces, each
one's trend goes by their total size.

A crack that overlaps or touches an old one is also `worse` if it has reached *new steel*: a cell that's
neither on nor beside any that the last inspection showed as cracked. "Beside" includes corners and
joins. That holds whatever its size and severity, whoever drew the cell, and whether or not anything
is checked. Old rust doesn't count as cracked. Of an old crack's pieces, this makes only the one with
such a cell `worse`.

After `WATCH`, `UPDATE n` and n lines can arrive before any reply, but never inside one. Each line
replaces the one with its key, and `DROP key` removes one. A slow tablet skips revisions. Its copy
is brought up to date before a later `SHEET` is listed, so it may keep either.

### Missed cracks and repairs
An *old crack* is one that the last inspection showed. A repair or dismissal has to cover a cell of one,
or it gets `ERR uncracked` if nothing else refuses it. Neither is a check, and neither affects any mark.
A cell is *accounted for* if a repair or dismissal of the open inspection covers it.

An old crack is *missed* while it has a cell that a check covers, that isn't accounted for, and that has
no crack marked on or beside it in the open inspection. The order of the entries doesn't matter. While
it's missed, all of its cells that aren't accounted for count as unchecked, for every purpose, even for
the rust on them. The checks stay saved, and count again once it's no longer missed. A missed crack
doesn't prevent `CLOSE`. Elsewhere, a check alone clears rust.

A repair's or dismissal's `state` goes by the cells in its areas, and is the first of these that applies:
1. `cracked`: a crack is marked on one of them in the open inspection, or the entry is from an earlier
   inspection and one of them shows a crack. For a repair, a crack beside one of them counts too, including
   at a corner or across a join. So one that stops short of a redrawn crack's end is `cracked`.
2. `unchecked`: one of them isn't checked.
3. `clear`.

### Reopening an inspection
`REOPEN 1` makes inspection 1 the open one again, with its sheet, labels and quotas as they were before
`CLOSE 1`. Closing it again starts inspection 2 from the corrected sheet. That can be done any number of
times. Naming the inspection that's already open changes nothing, and gets `OK` and the current revision.

It reaches back one step, and any other number gets `ERR closed`. Once inspection 2 has been closed, 1 is
closed for good, even if 2 is reopened. So is an inspection that was closed before the server had `REOPEN`.

While the next inspection has any entries, `REOPEN` gets `ERR started`, since it would take them off the
sheet. Their senders have to withdraw them first, and can send them again later under new labels.

### Limits
A straight or L-shaped crack is as long as it has cells, over any number of joins, and one around a box
girder counts in full. Drawing a straight one again, across a join that it runs along, adds a cell at most.
A crack on one face, or on two that are joined, is measured by those faces' own joins alone.

These can still be measured short, and are graded on that length:
- A crack that doubles back, branches, or wanders from one girder segment to the next.
- One that slants or wavers over three or more faces, if joins make a loop near it, as a skew beam or an
  end plate does.
- One that's on both sides of the same join in two places, which is taken for two drawings there.

These can be measured long:
- A diagonal, by up to 41%.
- Drawings on both sides of a join, between faces that are also joined another way, as a patch plate or a
  stiffener is. They can count twice wherever they spread over more than three rows, counting across the
  join, since they could be a crack that goes out on one face and back on the other. On such faces, a crack
  can also measure a cell less for having grown.

A crack that creeps a single cell without getting longer isn't `worse`, since that cell is beside the
old crack. One that's redrawn partly two cells off is `worse`, even if it hasn't moved.

A bridge has up to 1,000,000 cells on 10,000 faces, with sides of up to 10,000. In one inspection,
an inspector may make 10,000 entries, and those not withdrawn may cover 4,000,000 cells between them.
With a million cells and 600 entries, a change reached the sheet in under 0.1 s and the server used
70 MB. Extreme cases, such as 250,000 separate defects or damage all over 10,000 faces, took up to 4 s
and 1.2 GB. The quota is for each inspector, and 56 who had all used theirs took 17 s and 1.8 GB. The
server stops if it runs out of memory while it's redrawing the sheet. Joins take memory too: with every
one of a million cells on a join, the server used 350 MB at startup, and 610 MB and 1 s once all were cracked.

Closed inspections stay in memory, and repeated points in a crack cost no quota, so one inspector can
add about 170 MB in an inspection. Each redraw goes over the repairs of every inspection. With one
lead's whole quota in single cells, that took 0.1 s, and the server used 520 MB after listing them.

## What's proved
These hold for every bridge. They follow a write from the saved entries to the sheet, and stop before
the sheet is turned into lines of text. They take the store's word for how its tables behave.

Two things that they rest on are only tested:
- Reading the bridge's file: its members, faces, joins, table and leads.
- Measuring a crack's length, which trends and grades depend on. It can be short or long, as "Limits" says,
  so a member can be graded better than its crack's true length calls for. Whether a crack has reached new
  steel doesn't depend on its length.

**Entries** (src/state.stet)
- An entry is saved as it was sent, and stays so until it's withdrawn. A withdrawn one never comes back,
  and a closed inspection's never change unless it's reopened.
- Nothing that one inspector sends adds, alters or removes another's entries, and a withdrawal removes
  only the entry that it names.
- A new mark or check for the open inspection is accepted if it fits its face and the quota. So is a repair
  or dismissal, but only if it's from a lead and covers a cell of an old crack. Working out whether an entry
  fits is only tested, and so is accepting a withdrawal.
- Apart from its lines for earlier repairs, the sheet is made from all of the open inspection's saved
  entries, and no others. Each covers just the cells in its areas, or nearest to its lines. That a line
  has no gaps is only tested.
- Each change to the entries or the inspection has a later revision.

**Damage** (src/sheet.stet)
- A cell counts as checked exactly when a check covers it, and it's either accounted for or not on a
  missed crack. It shows damage exactly when someone has marked it, or it was damaged last time and is
  unchecked. The character for sound is chosen only for a checked cell with no damage, though putting
  it in its place in a `ROW` is only tested.
- Each damaged cell is in exactly one defect of that kind. Two share a defect exactly when a chain of
  such cells links them, each touching the next on a face or across a join.
- A defect has just the worst severity of the marks and the unchecked old damage in it. Rust's size
  counts each of its cells once.
- A defect is `same` or `improved` only if all of it is checked, and all of each old defect that it
  overlaps or touches.
- A defect is `new` exactly when it neither overlaps nor touches an old one. Otherwise it's `worse` exactly
  when it's more severe than such an old defect, or that defect has grown (adding up its pieces), or it's a
  crack that has reached new steel.
- A crack that has reached new steel is never `same`, `improved` or `unchecked`, however it's measured.
- While nothing is checked or marked in the open inspection, no defect is `worse`. That closing leaves
  the next one with no entries is only tested.
- An old defect is `GONE` exactly when all of it is checked, and there's no such damage on or beside it.

**Old cracks and repairs** (src/sheet.stet and src/state.stet)
- Every cell of an old crack still shows a crack on or beside it, unless it's both checked and accounted for.
  That doesn't keep its length or severity: one that's redrawn a cell short, as dots or as less severe can be
  `improved` with no repair, and so can its member.
- An old crack is listed as `MISSED` exactly when it's missed.
- A repair or dismissal never hides a marked crack. Where no check covers it, it makes no difference to
  which cells are checked or show damage, there or anywhere else.
- Every saved repair is listed, and every dismissal of the open inspection, and no other. Each has the
  state that's given above, and is never `clear` unless all of it is checked and none of it shows a crack.
- A repair is never `clear` while a crack is marked on or beside it. Which cells are beside each other across
  a join comes from the bridge's file, and so is only tested.

**Members** (src/sheet.stet)
- A member is `damaged` exactly when one of its cells shows damage. Otherwise it's `sound` exactly when
  they're all checked.
- Its grade is the worst that the table gives for the defects that reach it and the share of its cells
  that show damage. Until it's all checked, it keeps its last grade if that's worse. More or worse
  defects never make the table give a better grade.
- A member with an unchecked cell is never `same` or `improved`, and never has the best grade.

**Closing** (src/state.stet)
- Only a lead can close the open inspection, and a lead isn't refused.
- The next inspection starts from just the damage that the sheet showed, checked or not, and from each
  member's grade. A member that had none keeps its last. Those change only when an inspection is closed
  or reopened. Carrying them over an edit of the bridge's file is only tested.

**Reopening** (src/state.stet)
- Only a lead's `REOPEN` goes back to a closed inspection. It goes back one step, never twice without a
  close between, and never while the inspection that it leaves has an entry.
- A lead can undo a close straight away, if the next inspection has no entries. That gives the same sheet
  as before, apart from its revision, and the same entries, labels and quotas.
- Closing again, with nothing changed between, gives the next inspection the same old damage and last
  grades as the first close did.
- A lead who names the open inspection isn't refused, and changes nothing.

Reopening after a restart, an edit of the bridge's file, or the withdrawal of the next inspection's entries
is only tested.

### Checked as it runs
A write isn't saved if it would put an entry or damage on a face whose size hasn't been recorded, or
change such a record. Overflow, indexes and the size of each face's saved damage are checked too, and
the proofs don't cover a call in which one of those fails. If that happens while the sheet is being
redrawn, the server stops, so that no tablet goes on watching a stale one.

### Only tested
A slow model checks the whole text of the sheet through random inspections of one small bridge, some of
them reopened, and a watching tablet's copy of it. That's what covers a defect's id, bounds, `by` and `was`,
the numbers on a `GONE` or `MISSED` line, where to `look`, a repair's word and bounds, and a member's count
of checked cells.
Random square-cornered boxes, cut into panels, test which cells touch across joins, how long a crack around a
box is, and that no crack on one gets shorter by growing. Bridges whose faces are joined at random test the
length of straight and L-shaped cracks, what a second drawing adds, and that other members make no difference
to a crack on two faces. Examples cover joins of one cell, starting only with a lead, signing in, turning a
line into the right write by the right inspector, which refusal comes first, the listings, the order of the
sheet's lines, and refusing a bridge's file that doesn't fit the saved data. Simulations test that confirmed
writes survive crashes, and that tablets which act at once end up with the same sheet.
