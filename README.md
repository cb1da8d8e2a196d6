# Bridge Defect Sheet

A TCP server for the tablets of several inspectors who examine one railway bridge at once. They mark
cracks and rust on gridded drawings of its faces. The server merges marks of the same damage, follows
it around corners, compares it with the last inspection, and grades each member by the railway's
table. Every tablet is sent the merged damage, and the surfaces that nobody has checked.

## Running it
Build it with `stet release`, and start it with a name and a token for each inspector:

    TOKENS=ann:ann-0123456789abcdef,bob:bob-0123456789abcdef \
      out/main --listen 127.0.0.1:9000 --bridge examples/mill-lane.json --data data

Real tokens should be 16 random bytes in hex. Nothing is encrypted, so beyond a private network, put
the server behind a VPN or a TLS tunnel.

In bash, Ann draws a crack down the web, and Bob draws the rest of it on the flange:

    tablet() { exec 3<>/dev/tcp/127.0.0.1/9000; printf '%s\n' "$@" >&3; timeout 1 cat <&3; exec 3>&-; }
    tablet 'HELLO ann-0123456789abcdef' 'CRACK 1 k1 web 2 3,0 4,2' 'CHECK 1 c1 web 0,0:7,2'
    tablet 'HELLO bob-0123456789abcdef' 'CRACK 1 k1 flange 3 4,0 4,1' 'CHECK 1 c1 side 0,0:5,1' SHEET

Bob's tablet prints:

    OK bob 1
    OK 3
    OK 4
    OK 11
    INSPECTION 1 revision=4
    MEMBER girder damaged grade=D? checked=24/60 trend=unchecked was=-
    MEMBER beam sound grade=A checked=12/12 trend=new was=-
    DEFECT crack@web:3,0 severity=3 size=6 at=web:3,0:4,2+flange:4,0:4,1 by=ann,bob trend=new was=-
    ROW web 0 crack=...3....???? rust=........????
    ROW web 1 crack=....3...???? rust=........????
    ROW web 2 crack=....3...???? rust=........????
    ROW flange 0 crack=????c??????? rust=????????????
    ROW flange 1 crack=????c??????? rust=????????????
    ROW side 0 crack=...... rust=......
    ROW side 1 crack=...... rust=......

## The bridge's file
examples/mill-lane.json shows each part. A name has 1 to 40 letters, digits, `-` or `_`.
- `members` have a `kind`, and `faces` that are grids of equal cells. `0,0` is the top left.
- `joins` are pairs of equally long stretches of a row or a column, whose cells meet in order from
  `from` to `to`. A stretch may be in the middle of a face, where another member abuts it.
- `grades` go from best to worst. A member with no damage gets the first.
- `table` has the railway's rows. One applies if the member (of that `kind`, if it's given) has a
  defect of that `damage` with at least that `severity` and `size`, and at least that `percent` of its
  cells have that kind of damage. The worst row that applies wins. The table has to cover even the
  slightest crack and rust on each kind of member.
- `leads` are the inspectors who may close an inspection.

## The protocol
Each request is a line, and the first is `HELLO token`, which gets `OK inspector inspection`. A point
is `x,y`, an area is a point or two corners as in `0,0:7,2`, and a severity goes from 1 to 5, the worst.

| Request | What it does |
|-|-|
| `CRACK inspection label face severity point…` | Marks a crack along straight lines between the points |
| `RUST inspection label face severity area…` | Marks rust on the areas |
| `CHECK inspection label face area…` | Says "I've examined these areas and drawn all that I found", so send it after the marks |
| `WITHDRAW inspection label` | Takes back one of your own marks or checks |
| `CLOSE inspection` | For a lead: ends the inspection, and opens the next |
| `ENTRIES inspection` | Lists your marks and checks, as the requests that made them |
| `BRIDGE` | Lists the grades, and the faces with their sizes and members |
| `SHEET` | Lists the sheet, including every write that has been confirmed |
| `WATCH` | Lists the sheet, and from then on sends its changes |

A write gets `OK revision` once it's on disk, and a listing is `OK n` followed by n lines. The tablet
chooses each label, which is a name that's unique for that inspector and inspection. So a write whose
reply was lost can safely be sent again.

A refusal is `ERR word`, and changes nothing. src/rejection.stet explains the words, apart from these,
which close the connection as `unknown` does: `hello` and `token` (not signed in), `long` (a line over
4,096 bytes), `busy`, and `down` (the write may or may not have been saved, so send it again).

### The sheet
| A line's key | The rest of the line |
|-|-|
| `INSPECTION` | The open inspection, and the revision that the sheet shows |
| `MEMBER name` | `sound`, `damaged` or `unchecked`, its grade, how many cells are checked, and how the grade compares with the last one that it `was` given |
| `DEFECT id` | Its severity, its size (rust's area or a crack's length, in cells), its bounds on each face, who drew it, and how it compares with the `severity/size` of each of the last inspection's defects that it overlaps or touches |
| `GONE id` | A defect of the last inspection whose cells are all checked, with no such damage on or beside them now |
| `ROW face y` | A character for each cell. If it's checked, `.` is sound and `1` to `5` is a severity. If it isn't, `?` is unknown and `a` to `e` is a severity |

Until all of a member is checked, its grade ends in `?`, and is never better than its last. It's just
`?` if it would be the best grade. A `trend` is `new`, `worse`, `unchecked`, `same` or `improved`, and
the last two need every cell concerned to be checked.

After `WATCH`, `UPDATE n` and n lines can arrive before any reply, but never inside one. Each line
replaces the one with its key, and `DROP key` removes one. A slow tablet skips revisions. Its copy
is brought up to date before a later `SHEET` is listed, so it may keep either.

### Limits
A bridge has up to 1,000,000 cells on 10,000 faces, with sides of up to 10,000. In one inspection,
an inspector may make 10,000 entries, and those not withdrawn may cover 4,000,000 cells between them.
With a million cells and 600 entries, a change reached the sheet in under 0.1 s and the server used
70 MB. The worst cases that were tried, such as 250,000 separate defects, took up to 2.5 s and 800 MB.

## What's proved
The proofs are about the sheet as it's worked out from the cells that each entry covers.
- A cell that several people marked takes the worst of their severities, and marks never add up. The
  sheet shows it as at least that bad.
- Nothing that one inspector sends adds, alters or removes another's entries, and a withdrawal removes
  only the entry that it names.
- A cell counts as checked exactly when a check covers it, and only then gets the character for sound.
  An unchecked cell is at least as damaged as it was last time.
- A member with an unchecked cell is never sound or improved, and never has the best grade or a better
  one than its last.
- Two cells with the same kind of damage that the joins link are in the same defect.
- Given a member's defects, its grade is the worst of the table's rows that apply, or worse until it's
  all checked. More or worse defects never make the table give a better grade.

Two rules are checked on every write, which isn't saved if it breaks one: an entry stays as it was
drawn until it's withdrawn, and a closed inspection's entries never change.

The rest is only tested, much of it against a slow model. That includes signing in, turning shapes,
members and joins into cells, grouping cells within a face, measuring defects, matching them to
members and to the last inspection, which rows of the table apply, saving and reloading the last
inspection, and the text of the sheet. Simulations test that confirmed writes survive crashes, and
that tablets end up with the same sheet. Overflow and indexes are checked at run time. If that ever
fails while the sheet is being worked out, the server stops, so that no tablet goes on watching a
stale one.
