// These tests go from requests to the lines of the sheet, without a server.
import ./pages { all_checked, lines_of, page_after }
import ./samples { file_with, footbridge, footbridge_json, mill_lane, read_bridge, spliced_file }

test "only a checked cell is shown as sound" {
  page = page_after(footbridge(), [
    "ann CHECK 1 c stem 0,0:3,1",
    "bob CRACK 1 k stem 2 2,0 5,3",
    "bob RUST 1 r stem 1 3,0:4,0",
  ])
  expect lines_of(page, "ROW stem") == [
    "0 crack=..2.???? rust=...1a???",
    "1 crack=...2???? rust=....????",
    "2 crack=????b??? rust=????????",
    "3 crack=?????b?? rust=????????",
  ]
  expect lines_of(page, "ROW foot 0") == ["crack=???????? rust=????????"]
}

test "a cell that two people marked has the worse severity, until that mark is withdrawn" {
  marks: List<Text> = ["ann RUST 1 r rib 4 1,0:2,0", "bob RUST 1 r rib 2 1,0:2,0"]
  expect lines_of(page_after(footbridge(), each(marks, marks.reversed())), "ROW rib 0")
    == ["crack=????? rust=?dd??"]
  expect lines_of(page_after(footbridge(), marks + ["ann WITHDRAW 1 r"]), "ROW rib 0")
    == ["crack=????? rust=?bb??"]
}

test "a cell is unchecked again once every check of it is withdrawn" {
  page = page_after(footbridge(), [
    "ann CHECK 1 c rib 0,0:3,0",
    "bob CHECK 1 c rib 0,0:1,0",
    "ann WITHDRAW 1 c",
  ])
  expect lines_of(page, "ROW rib 0") == ["crack=..??? rust=..???"]
}

test "damage that two people marked counts once, at the worse severity" {
  page = page_after(footbridge(), ["ann RUST 1 r stem 2 0,0:2,1", "bob RUST 1 r stem 4 1,1:3,2"])
  expect lines_of(page, "DEFECT")
    == ["rust@stem:0,0 severity=4 size=10 at=stem:0,0:3,2 by=ann,bob trend=new was=-"]
  expect lines_of(page, "ROW stem 0") == ["crack=???????? rust=ddd?????"]
}

test "a crack that's drawn twice, one cell apart, isn't twice as long" {
  page = page_after(footbridge(), ["ann CRACK 1 k stem 3 0,1 6,1", "bob CRACK 1 k stem 1 6,2 0,2"])
  expect lines_of(page, "DEFECT")
    == ["crack@stem:0,1 severity=3 size=8 at=stem:0,1:6,2 by=ann,bob trend=new was=-"]
}

test "marks stay apart if they're of different kinds, or a cell lies between them" {
  page = page_after(footbridge(), [
    "ann CRACK 1 k stem 3 7,0",
    "bob CRACK 1 k stem 1 0,1",
    "bob RUST 1 r stem 2 7,0 7,2",
  ])
  expect lines_of(page, "DEFECT") == [
    "crack@stem:7,0 severity=3 size=1 at=stem:7,0 by=ann trend=new was=-",
    "crack@stem:0,1 severity=1 size=1 at=stem:0,1 by=bob trend=new was=-",
    "rust@stem:7,0 severity=2 size=1 at=stem:7,0 by=bob trend=new was=-",
    "rust@stem:7,2 severity=2 size=1 at=stem:7,2 by=bob trend=new was=-",
  ]
}

test "withdrawing the mark that linked two others leaves each as it was drawn" {
  others: List<Text> = ["bob CRACK 1 k stem 1 0,0 2,0", "cy CRACK 1 k stem 2 5,0 7,0"]
  linked = others + ["ann CRACK 1 k stem 5 2,0 5,0"]
  expect lines_of(page_after(footbridge(), linked), "DEFECT")
    == ["crack@stem:0,0 severity=5 size=8 at=stem:0,0:7,0 by=ann,bob,cy trend=new was=-"]
  expect page_after(footbridge(), linked + ["ann WITHDRAW 1 k"]) == page_after(footbridge(), others)
}

test "a crack that continues around a corner is one crack" {
  page = page_after(footbridge(), ["ann CRACK 1 k stem 2 2,1 2,3", "bob CRACK 1 k foot 3 2,0 2,1"])
  expect lines_of(page, "DEFECT")
    == ["crack@stem:2,1 severity=3 size=5 at=stem:2,1:2,3+foot:2,0:2,1 by=ann,bob trend=new was=-"]
}

test "cracks are joined only where they touch across the corner" {
  (start, defect_count) = each(("1,0", 1), ("3,0", 1), ("0,0", 2), ("4,0", 2), ("2,1", 2))
  page = page_after(footbridge(), ["ann CRACK 1 k stem 2 2,1 2,3", "bob CRACK 1 k foot 3 {start}"])
  expect lines_of(page, "DEFECT").size == defect_count
}

test "a crack that slants around a corner is one crack, even where one join ends and the next begins" {
  halves = footbridge_json.replace(
    `[7, 3]}, {"face": "foot", "from": [0, 0], "to": [7, 0]}]`,
    `[3, 3]}, {"face": "foot", "from": [0, 0], "to": [3, 0]}],`
      + `[{"face": "stem", "from": [4, 3], "to": [7, 3]}, {"face": "foot", "from": [4, 0], "to": [7, 0]}]`,
  )
  page = page_after(read_bridge(each(Text(footbridge_json), halves)), [
    "ann CRACK 1 k stem 3 2,2 3,3",
    "bob CRACK 1 k foot 3 4,0 5,1",
  ])
  expect lines_of(page, "DEFECT")
    == ["crack@stem:2,2 severity=3 size=7 at=stem:2,2:3,3+foot:4,0:5,1 by=ann,bob trend=new was=-"]
  expect lines_of(page, "MEMBER truss")[0].contains(" grade=D? ")
}

test "a join can run backward, and meet the middle of another member's face" {
  on_stem: List<Text> = ["ann RUST 1 r stem 1 5,0"]
  expect lines_of(page_after(footbridge(), on_stem + ["bob RUST 1 r rib 1 4,0"]), "DEFECT").size
    == 2
  expect lines_of(page_after(footbridge(), on_stem + ["bob RUST 1 r rib 1 4,2"]), "DEFECT")
    == ["rust@stem:5,0 severity=1 size=2 at=stem:5,0+rib:4,2 by=ann,bob trend=new was=-"]
}

test "a crack along a corner isn't twice as long for being drawn on both faces" {
  page = page_after(footbridge(), ["ann CRACK 1 k stem 2 0,3 6,3", "bob CRACK 1 k foot 2 0,0 6,0"])
  expect lines_of(page, "DEFECT")[0].contains(" size=8 ")
}

test "a face can be joined to itself, as on a round column" {
  column = footbridge_json.replace(
    `"stem", "from": [5, 0], "to": [5, 2]`,
    `"rib", "from": [0, 2], "to": [0, 0]`,
  )
  page = page_after(read_bridge(column), ["ann CRACK 1 j rib 2 0,1 1,1", "ann CRACK 1 k rib 2 4,1"])
  expect lines_of(page, "DEFECT")
    == ["crack@rib:0,1 severity=2 size=3 at=rib:0,1:4,1 by=ann trend=new was=-"]
}

test "a join that leads back to the same face doesn't shorten a crack" {
  twisted = footbridge_json.replace(
    `"stem", "from": [5, 0], "to": [5, 2]`,
    `"rib", "from": [0, 0], "to": [0, 2]`,
  )
  page = page_after(read_bridge(twisted), ["ann CRACK 1 k rib 2 2,0 2,2"])
  expect lines_of(page, "DEFECT")[0].contains(" size=3 ")
}

// A box girder whose top meets both webs, and whose end plate meets all three.
fn box_girder() -> Bridge {
  Bridge(
    file_with(
      ["box left 20 5", "box top 20 4", "box right 20 5", "box end 4 5"],
      [
        "left 0,0 19,0  top 0,3 19,3",
        "right 0,0 19,0  top 0,0 19,0",
        "left 19,0 19,4  end 0,0 0,4",
        "right 19,0 19,4  end 3,0 3,4",
        "top 19,3 19,0  end 0,0 3,0",
      ],
      long_crack: 12,
    )
  )
}

test "a crack that grows down a box girder's second web is longer, whatever closes the box's end" {
  requests: List<Text> = [
    "ann CRACK 1 a left 3 2,4 2,0",
    "ann CRACK 1 b top 3 2,3 2,0",
    "ann CRACK 1 c right 3 2,0",
    "ann CLOSE 1",
    "ann CRACK 2 c right 3 2,0 2,4",
  ]
  page = page_after(box_girder(), requests)
  expect lines_of(page, "DEFECT") == [
    "crack@left:2,0 severity=3 size=14 at=left:2,0:2,4+top:2,0:2,3+right:2,0:2,4 by=ann trend=worse was=3/10",
  ]
  expect lines_of(page, "MEMBER box") == ["damaged grade=D? checked=0/300 trend=worse was=C"]
}

// Returns the brace's line, once it has been checked all over and has these marks.
fn checked_brace_with(marks: [Text]) -> Text {
  lines_of(page_after(footbridge(), marks + ["cy CHECK 1 c rib 0,0:4,2"]), "MEMBER brace")[0]
}

test "a member is sound only once every cell of every face is checked" {
  most: List<Text> = ["ann CHECK 1 c stem 0,0:7,3", "bob CHECK 1 c foot 0,0:7,0 0,0:6,1"]
  expect lines_of(page_after(footbridge(), most), "MEMBER") == [
    "truss unchecked grade=? checked=47/48 trend=unchecked was=-",
    "brace unchecked grade=? checked=0/15 trend=unchecked was=-",
  ]
  expect lines_of(page_after(footbridge(), most + ["cy CHECK 1 c foot 7,1"]), "MEMBER truss")
    == ["sound grade=A checked=48/48 trend=new was=-"]
}

test "the worst row of the table that applies gives the grade" {
  expect checked_brace_with(["ann RUST 1 r rib 1 0,0:4,0"])
    == "damaged grade=A checked=15/15 trend=new was=-"
  expect checked_brace_with(["ann RUST 1 r rib 2 0,0"])
    == "damaged grade=B checked=15/15 trend=new was=-"
  expect checked_brace_with(["ann RUST 1 r rib 1 0,0:4,0 0,2"])
    == "damaged grade=C checked=15/15 trend=new was=-"
  expect checked_brace_with(["ann CRACK 1 k rib 5 0,0 4,0"])
    == "damaged grade=C checked=15/15 trend=new was=-"
}

test "rust that two people marked counts once toward the share of a member that's rusty" {
  expect checked_brace_with(["ann RUST 1 r rib 1 0,0:4,0", "bob RUST 1 r rib 1 0,0:4,0"])
    == "damaged grade=A checked=15/15 trend=new was=-"
}

test "damage grades a member before it's all checked, but never with the best grade" {
  expect lines_of(page_after(footbridge(), ["ann RUST 1 r rib 1 0,0"]), "MEMBER brace")
    == ["damaged grade=? checked=0/15 trend=unchecked was=-"]
  expect lines_of(page_after(footbridge(), ["ann RUST 1 r rib 2 0,0"]), "MEMBER brace")
    == ["damaged grade=B? checked=0/15 trend=unchecked was=-"]
}

test "a crack counts in full against each member that it reaches" {
  page = page_after(footbridge(), ["ann CRACK 1 k stem 1 5,1", "bob CRACK 1 k rib 3 2,1 4,1"])
  expect lines_of(page, "MEMBER") == [
    "truss damaged grade=D? checked=0/48 trend=unchecked was=-",
    "brace damaged grade=C? checked=0/15 trend=unchecked was=-",
  ]
}

// Returns the sheet after these requests. The first inspection found a crack across the brace's
// middle row, and nothing else on the brace.
fn page_after_cracked_brace(requests: [Text]) -> List<Text> {
  first: List<Text> = ["bob CHECK 1 c rib 0,0:4,2", "bob CRACK 1 k rib 3 0,1 3,1", "ann CLOSE 1"]
  page_after(footbridge(), first + requests)
}

test "damage stays on the sheet until someone checks it, however many inspections that takes" {
  closes: List<Text> = ["ann CLOSE 2", "ann CLOSE 3"]
  page = page_after_cracked_brace(closes[..each(0..3)])
  expect lines_of(page, "MEMBER brace") == ["damaged grade=C? checked=0/15 trend=unchecked was=C"]
  expect lines_of(page, "ROW rib 1") == ["crack=cccc? rust=?????"]
}

test "a lighter mark replaces the old damage only where it's checked" {
  page = page_after_cracked_brace(["bob CRACK 2 k rib 1 0,1 3,1", "bob CHECK 2 c rib 0,1:2,1"])
  expect lines_of(page, "ROW rib 1") == ["crack=333c? rust=...??"]

  rechecked = page_after_cracked_brace(["bob CRACK 2 k rib 1 0,1 3,1", "bob CHECK 2 c rib 0,1:3,1"])
  expect lines_of(rechecked, "ROW rib 1") == ["crack=1111? rust=....?"]
}

const brace_repair = "ann REPAIR 2 w rib 0,1:3,1"

test "a repaired member improves only once all of it is checked" {
  most: List<Text> = [brace_repair, "bob CHECK 2 c rib 0,0:4,1"]
  expect lines_of(page_after_cracked_brace(most), "MEMBER brace")
    == ["unchecked grade=C? checked=10/15 trend=unchecked was=C"]
  expect lines_of(page_after_cracked_brace(most + ["ann CLOSE 2"]), "MEMBER brace")
    == ["unchecked grade=C? checked=0/15 trend=unchecked was=C"]
  expect lines_of(page_after_cracked_brace(most + ["cy CHECK 2 c rib 0,2:4,2"]), "MEMBER brace")
    == ["sound grade=A checked=15/15 trend=improved was=C"]
}

test "a member that was sound last time isn't sound until it's checked again, but can get worse" {
  first: List<Text> = ["bob CHECK 1 c rib 0,0:4,2", "ann CLOSE 1", "ann CLOSE 2"]
  expect lines_of(page_after(footbridge(), first), "MEMBER brace")
    == ["unchecked grade=? checked=0/15 trend=unchecked was=A"]
  expect lines_of(page_after(footbridge(), first + ["bob CHECK 3 c rib 0,0:4,2"]), "MEMBER brace")
    == ["sound grade=A checked=15/15 trend=same was=A"]
  expect lines_of(page_after(footbridge(), first + ["bob RUST 3 r rib 2 0,0"]), "MEMBER brace")
    == ["damaged grade=B? checked=0/15 trend=worse was=A"]
}

// Returns how each defect compares with the cracked brace's.
fn trends_after(requests: [Text]) -> List<Text> {
  lines_of(page_after_cracked_brace(requests), "DEFECT")
    .map(line => Text(line.cut_text(" trend=").1 else ""))
}

test "a defect is compared with the one that it overlaps or touches" {
  (crack, trend) = each(
    ("3 0,1 3,1", "same"),
    ("3 0,0 3,0", "same"),
    ("4 0,1 1,1", "worse"),
    ("1 0,1 4,1", "worse"),
    ("2 0,1 3,1", "improved"),
    ("3 0,1 2,1", "improved"),
  )
  expect trends_after(["cy CHECK 2 c rib 0,0:4,2", "cy CRACK 2 k rib {crack}"])
    == ["{trend} was=3/4"]
}

test "a defect isn't improved while any of it is unchecked, now or as it was" {
  expect lines_of(page_after_cracked_brace([]), "DEFECT")
    == ["crack@rib:0,1 severity=3 size=4 at=rib:0,1:3,1 by=- trend=unchecked was=3/4"]
  expect trends_after([brace_repair, "cy CHECK 2 c rib 0,1:3,1", "cy CRACK 2 k rib 1 0,0"])
    == ["unchecked was=3/4"]
  expect trends_after([brace_repair, "cy CHECK 2 c rib 0,1:2,1", "cy CRACK 2 k rib 1 0,1"])
    == ["unchecked was=3/4", "unchecked was=3/4"]
}

test "a defect is gone only once all of it has been checked" {
  expect lines_of(page_after_cracked_brace([brace_repair, "cy CHECK 2 c rib 0,1:2,1"]), "GONE")
    == []

  page = page_after_cracked_brace([brace_repair, "cy CHECK 2 c rib 0,1:3,1"])
  expect lines_of(page, "GONE") == ["crack@rib:0,1 severity=3 size=4 at=rib:0,1:3,1"]
  expect lines_of(page, "DEFECT") == []
}

test "a patch that has spread isn't improved because a larger one beside it was repaired" {
  page = page_after(footbridge(), [
    "ann RUST 1 a stem 2 0,0",
    "ann RUST 1 b stem 2 2,0:4,2",
    "ann CLOSE 1",
    "ann CHECK 2 c stem 0,0:7,3",
    "ann RUST 2 a stem 2 0,0:1,0",
  ])
  expect lines_of(page, "DEFECT")
    == ["rust@stem:0,0 severity=2 size=2 at=stem:0,0:1,0 by=ann trend=worse was=2/1,2/9"]
}

test "the pieces of a defect that has split are compared with it together" {
  (second_piece, trend) = each(("4,0:6,1", "worse"), ("4,0:6,0", "same"), ("4,0:5,0", "improved"))
  page = page_after(footbridge(), [
    "ann RUST 1 r stem 2 2,0:4,2",
    "ann CLOSE 1",
    "ann CHECK 2 c stem 0,0:7,3",
    "ann RUST 2 r stem 2 0,0:2,1 {second_piece}",
  ])
  defects = lines_of(page, "DEFECT")
  expect defects.size == 2
  expect defects[0]
    == "rust@stem:0,0 severity=2 size=6 at=stem:0,0:2,1 by=ann trend={trend} was=2/9"
  expect defects[1].ends_with(" at=stem:{second_piece} by=ann trend={trend} was=2/9")
}

// ## Cracks that run into new steel, on README.md's bridge

const hook: List<Text> = ["ann CRACK 1 k web 2 0,0 8,0 8,2", "ann CLOSE 1"]

test "a crack that has run back alongside itself is worse, though it measures the same" {
  page = page_after(mill_lane(), hook + ["ann CRACK 2 k web 2 0,0 8,0 8,2 0,2", all_checked])
  expect lines_of(page, "DEFECT")
    == ["crack@web:0,0 severity=2 size=11 at=web:0,0:8,2 by=ann trend=worse was=2/11"]
  expect lines_of(page, "MEMBER girder") == ["damaged grade=C checked=60/60 trend=same was=C"]
}

test "the steel that a crack has run into isn't new in the next inspection" {
  closed = hook + ["ann CRACK 2 k web 2 0,0 8,0 8,2 0,2", all_checked, "ann CLOSE 2"]
  expect lines_of(page_after(mill_lane(), closed), "DEFECT")
    == ["crack@web:0,0 severity=2 size=11 at=web:0,0:8,2 by=- trend=unchecked was=2/11"]
  expect lines_of(
    page_after(mill_lane(), closed + ["ann CRACK 3 k web 2 0,0 8,0 8,2 0,2", all_checked]),
    "DEFECT",
  ) == ["crack@web:0,0 severity=2 size=11 at=web:0,0:8,2 by=ann trend=same was=2/11"]
}

test "a crack that has gained a branch is worse, though it measures less" {
  page = page_after(
    mill_lane(),
    hook + ["ann CRACK 2 k web 2 1,0 8,0 8,2", "ann CRACK 2 b web 2 4,0 4,2", all_checked],
  )
  expect lines_of(page, "DEFECT")
    == ["crack@web:1,0 severity=2 size=10 at=web:1,0:8,2 by=ann trend=worse was=2/11"]
}

test "a second drawing that's one cell off isn't new steel" {
  page = page_after(
    mill_lane(),
    hook + ["ann CRACK 2 k web 2 0,1 7,1 7,2", "bob CRACK 2 k web 2 0,0 8,0 8,2", all_checked],
  )
  expect lines_of(page, "DEFECT")
    == ["crack@web:0,0 severity=2 size=11 at=web:0,0:8,2 by=ann,bob trend=same was=2/11"]
}

test "a cell that's beside the old crack across a join isn't new steel, but the next one is" {
  moved: List<Text> = [
    "ann CRACK 1 k web 2 2,2 6,2",
    "ann CLOSE 1",
    "ann CRACK 2 k flange 2 2,0 6,0",
  ]
  expect lines_of(page_after(mill_lane(), moved + [all_checked]), "DEFECT")
    == ["crack@flange:2,0 severity=2 size=5 at=flange:2,0:6,0 by=ann trend=same was=2/5"]

  turned =
    moved + ["ann WITHDRAW 2 k", "ann CRACK 2 j flange 2 2,0 4,0 4,1", "ann REPAIR 2 w web 6,2"]
  expect lines_of(page_after(mill_lane(), turned + [all_checked]), "DEFECT")
    == ["crack@flange:2,0 severity=2 size=4 at=flange:2,0:4,1 by=ann trend=worse was=2/5"]
}

test "of an old crack's pieces, only the one that has run into new steel is worse for it" {
  page = page_after(mill_lane(), [
    "ann CRACK 1 k web 2 0,0 8,0",
    "ann CLOSE 1",
    "ann CRACK 2 a web 2 0,0 1,0",
    "ann CRACK 2 b web 2 6,0 6,2",
    "ann REPAIR 2 w web 2,0:5,0 7,0:8,0",
    all_checked,
  ])
  expect lines_of(page, "DEFECT") == [
    "crack@web:0,0 severity=2 size=2 at=web:0,0:1,0 by=ann trend=improved was=2/9",
    "crack@web:6,0 severity=2 size=3 at=web:6,0:6,2 by=ann trend=worse was=2/9",
  ]
}

test "rust goes by its area, even where it has reached new steel" {
  page = page_after(mill_lane(), [
    "ann RUST 1 r web 2 0,0:3,1",
    "ann CLOSE 1",
    "ann RUST 2 r web 2 3,0:6,1",
    all_checked,
  ])
  expect lines_of(page, "DEFECT")
    == ["rust@web:3,0 severity=2 size=8 at=web:3,0:6,1 by=ann trend=same was=2/8"]
}

test "steel that was only rusty is new to a crack" {
  page = page_after(mill_lane(), [
    "ann CRACK 1 k web 2 0,0 8,0 8,2",
    "ann RUST 1 r web 1 0,2:7,2",
    "ann CLOSE 1",
    "ann CRACK 2 k web 2 0,0 8,0 8,2 0,2",
    "ann RUST 2 r web 1 0,2:7,2",
    all_checked,
  ])
  expect lines_of(page, "DEFECT") == [
    "crack@web:0,0 severity=2 size=11 at=web:0,0:8,2 by=ann trend=worse was=2/11",
    "rust@web:0,2 severity=1 size=8 at=web:0,2:7,2 by=ann trend=same was=1/8",
  ]
}

// ## Missed cracks and repairs, on README.md's bridge

const old_crack: List<Text> = ["ann CRACK 1 k web 4 2,0 8,0", all_checked, "ann CLOSE 1"]
const repair = "ann REPAIR 2 w17 web 2,0:8,1"

fn resolution_lines(page: [Text]) -> List<Text> {
  page.filter(line => line.cut(' ').0 is "REPAIR" | "DISMISS")
}

const doubted_girder = "damaged grade=D? checked=53/60 trend=unchecked was=D"
const old_crack_text = "crack@web:2,0 severity=4 size=7 at=web:2,0:8,0"

fn expect_old_crack_stands(page: [Text]) {
  expect lines_of(page, "DEFECT") == ["{old_crack_text} by=- trend=unchecked was=4/7"]
  expect lines_of(page, "GONE") == []
}

fn expect_old_crack_is_missed(page: [Text]) {
  expect_old_crack_stands(page)
  expect lines_of(page, "MEMBER girder") == [doubted_girder]
  expect lines_of(page, "MISSED") == ["{old_crack_text} look=web:2,0:8,0"]
  expect lines_of(page, "ROW web 0") == ["crack=..ddddddd... rust=..???????..."]
}

test "a check alone doesn't clear a crack, which is carried into the next inspection" {
  expect_old_crack_is_missed(page_after(mill_lane(), old_crack + [all_checked]))

  closed = page_after(mill_lane(), old_crack + [all_checked, "ann CLOSE 2"])
  expect_old_crack_stands(closed)
  expect lines_of(closed, "MISSED") == []
}

test "a crack that's partly redrawn is missed once the rest is checked, until that's drawn too" {
  begun = old_crack + ["ann CRACK 2 k web 2 2,0 4,0", "ann CHECK 2 c web 0,0:4,2"]
  expect lines_of(page_after(mill_lane(), begun), "MISSED") == []

  missed = page_after(mill_lane(), begun + [all_checked])
  expect lines_of(missed, "MEMBER girder") == [doubted_girder]
  expect lines_of(missed, "DEFECT") == ["{old_crack_text} by=ann trend=unchecked was=4/7"]
  expect lines_of(missed, "MISSED") == ["{old_crack_text} look=web:6,0:8,0"]

  finished = begun + [all_checked, "bob CRACK 2 k web 4 5,0 8,0"]
  found = page_after(mill_lane(), finished)
  expect lines_of(found, "MEMBER girder") == ["damaged grade=D checked=60/60 trend=same was=D"]
  expect lines_of(found, "DEFECT") == ["{old_crack_text} by=ann,bob trend=same was=4/7"]
  expect lines_of(found, "MISSED") == []
  expect page_after(mill_lane(), finished + ["bob WITHDRAW 2 k"]) == missed
}

test "a repair and a check clear a crack, in either order, until the repair is withdrawn" {
  unchecked = page_after(mill_lane(), old_crack + [repair])
  expect_old_crack_stands(unchecked)
  expect lines_of(unchecked, "REPAIR") == ["2/ann/w17 at=web:2,0:8,1 state=unchecked"]

  both: List<Text> = [repair, all_checked]
  repaired = old_crack + each(both, both.reversed())
  page = page_after(mill_lane(), repaired)
  expect lines_of(page, "MEMBER girder") == ["sound grade=A checked=60/60 trend=improved was=D"]
  expect lines_of(page, "GONE") == [old_crack_text]
  expect lines_of(page, "REPAIR") == ["2/ann/w17 at=web:2,0:8,1 state=clear"]

  withdrawn = page_after(mill_lane(), repaired + ["ann WITHDRAW 2 w17"])
  expect_old_crack_is_missed(withdrawn)
  expect lines_of(withdrawn, "REPAIR") == []
}

test "part of a crack can be repaired or dismissed, which hides no mark there" {
  (command, state) = each(("REPAIR", "cracked"), ("DISMISS", "clear"))
  entry = "ann {command} 2 w web 2,0:5,0"
  requests = old_crack + [entry, "ann CRACK 2 k web 4 6,0 8,0", all_checked]
  rest = "crack@web:6,0 severity=4 size=3 at=web:6,0:8,0 by=ann trend=improved was=4/7"
  page = page_after(mill_lane(), requests)
  expect lines_of(page, "MEMBER girder") == ["damaged grade=C checked=60/60 trend=improved was=D"]
  expect lines_of(page, "DEFECT") == [rest]
  expect resolution_lines(page) == ["{command} 2/ann/w at=web:2,0:5,0 state={state}"]

  marked = page_after(mill_lane(), requests + ["bob CRACK 2 j web 1 3,0"])
  expect lines_of(marked, "DEFECT")
    == ["crack@web:3,0 severity=1 size=1 at=web:3,0 by=bob trend=improved was=4/7", rest]
  expect resolution_lines(marked) == ["{command} 2/ann/w at=web:2,0:5,0 state=cracked"]
}

test "an earlier repair is cracked while a crack runs along its edge, but not a row further off" {
  apart = old_crack + [
    "ann REPAIR 2 w web 2,0:8,0",
    all_checked,
    "ann CLOSE 2",
    "ann CRACK 3 j web 5 2,2 8,2",
    all_checked,
  ]
  expect lines_of(page_after(mill_lane(), apart), "REPAIR")
    == ["2/ann/w at=web:2,0:8,0 state=clear"]

  beside = apart + ["ann WITHDRAW 3 j", "ann CRACK 3 k web 5 2,1 8,1"]
  page = page_after(mill_lane(), beside)
  expect lines_of(page, "DEFECT")
    == ["crack@web:2,1 severity=5 size=7 at=web:2,1:8,1 by=ann trend=new was=-"]
  for shown in [page, page_after(mill_lane(), beside + ["ann CLOSE 3"])] {
    expect lines_of(shown, "REPAIR") == ["2/ann/w at=web:2,0:8,0 state=cracked"]
  }
}

test "a crack around a corner has to be accounted for on both faces, and keeps the rust under it" {
  requests: List<Text> = [
    "ann CRACK 1 k web 3 4,1 4,2",
    "ann CRACK 1 j flange 3 4,0 4,1",
    "ann RUST 1 r flange 1 4,1:5,1",
    all_checked,
    "ann CLOSE 1",
    "ann DISMISS 2 d web 4,1:4,2",
    all_checked,
  ]
  crack = "crack@web:4,1 severity=3 size=4 at=web:4,1:4,2+flange:4,0:4,1"
  page = page_after(mill_lane(), requests)
  expect lines_of(page, "MEMBER girder") == ["damaged grade=D? checked=58/60 trend=unchecked was=D"]
  expect lines_of(page, "DEFECT") == [
    "crack@flange:4,0 severity=3 size=2 at=flange:4,0:4,1 by=- trend=unchecked was=3/4",
    "rust@flange:4,1 severity=1 size=1 at=flange:4,1 by=- trend=unchecked was=1/2",
  ]
  expect lines_of(page, "MISSED") == ["{crack} look=flange:4,0:4,1"]
  expect resolution_lines(page) == ["DISMISS 2/ann/d at=web:4,1:4,2 state=clear"]

  accounted = requests + ["ann REPAIR 2 a flange 4,0 4,1"]
  cleared = page_after(mill_lane(), accounted)
  expect lines_of(cleared, "MEMBER girder") == ["sound grade=A checked=60/60 trend=improved was=D"]
  expect lines_of(cleared, "GONE") == [crack, "rust@flange:4,1 severity=1 size=2 at=flange:4,1:5,1"]
  expect resolution_lines(cleared) == [
    "REPAIR 2/ann/a at=flange:4,0:4,1 state=clear",
    "DISMISS 2/ann/d at=web:4,1:4,2 state=clear",
  ]
  expect resolution_lines(page_after(mill_lane(), accounted + ["ann CLOSE 2"]))
    == ["REPAIR 2/ann/a at=flange:4,0:4,1 state=unchecked"]
}

test "a repair that nobody checked before closing has to be recorded again" {
  requests = old_crack + [repair, "ann CLOSE 2", all_checked]
  page = page_after(mill_lane(), requests)
  expect_old_crack_is_missed(page)
  expect lines_of(page, "REPAIR") == ["2/ann/w17 at=web:2,0:8,1 state=cracked"]

  again = page_after(mill_lane(), requests + ["ann REPAIR 3 w17 web 2,0:8,1"])
  expect lines_of(again, "GONE") == [old_crack_text]
  expect lines_of(again, "REPAIR")
    == ["2/ann/w17 at=web:2,0:8,1 state=clear", "3/ann/w17 at=web:2,0:8,1 state=clear"]
}

test "missed cracks follow the gone ones, and then repairs by inspection, inspector and label" {
  closes = List.filled_by(8, i => "ann CLOSE {i + 1}")
  marks: List<Text> = [
    "bob CRACK 1 a rib 1 0,0",
    "bob CRACK 1 b stem 1 0,2",
    "bob CRACK 1 c stem 1 7,0",
    "bob CRACK 1 d stem 1 0,0",
    "bob RUST 1 r stem 1 3,3",
  ]
  requests = marks + closes + [
    "ann-2 REPAIR 9 z stem 0,0",
    "ann CLOSE 9",
    "ann-2 REPAIR 10 a stem 0,0",
    "ann REPAIR 10 w9 stem 0,0",
    "ann DISMISS 10 w10 stem 0,0",
    "ann REPAIR 10 w1 stem 0,0",
    "bob CHECK 10 w stem 0,0:7,3",
    "bob CHECK 10 s rib 0,0",
  ]
  page = page_after(read_bridge(footbridge_json.replace(`["ann"]`, `["ann", "ann-2"]`)), requests)
  expect page[4..15].map(line => line.words().list()[..2].join(" ")) == [
    "DEFECT crack@rib:0,0",
    "GONE crack@stem:0,0",
    "GONE rust@stem:3,3",
    "MISSED crack@stem:7,0",
    "MISSED crack@stem:0,2",
    "MISSED crack@rib:0,0",
    "REPAIR 9/ann-2/z",
    "REPAIR 10/ann/w1",
    "DISMISS 10/ann/w10",
    "REPAIR 10/ann/w9",
    "REPAIR 10/ann-2/a",
  ]
}

test "a repair's state goes by the cells in its areas, and not by its bounds" {
  page = page_after(
    mill_lane(),
    old_crack
      + ["ann REPAIR 2 w web 8,0 2,1", "bob CRACK 2 k web 4 5,0", "bob CHECK 2 c web 2,1 8,0"],
  )
  expect lines_of(page, "REPAIR") == ["2/ann/w at=web:2,0:8,1 state=clear"]
}

// ## Cracks on faces that are joined in more than one way

// A plate is welded onto a web along its top and left edges, or along all four.
fn patched_bridge(weld_count: Int) -> Bridge {
  welds: List<Str> = [
    "web 3,2 8,2  plate 0,0 5,0",
    "web 3,2 3,5  plate 0,0 0,3",
    "web 3,5 8,5  plate 0,3 5,3",
    "web 8,2 8,5  plate 5,0 5,3",
  ]
  Bridge(file_with(["girder web 12 8", "girder plate 6 4"], welds[..weld_count]))
}

// Returns the size of the sheet's only defect.
fn size_on(page: [Text]) -> Int {
  defects = lines_of(page, "DEFECT")
  expect defects.size == 1
  defects[0].words().list()[2].trim_prefix("size=").to_int() else panic("it has a size")
}

test "a crack that's drawn on both sides of a patch plate's weld counts once, and can get worse" {
  bridge = patched_bridge(each(2, 4))
  (on_web, on_plate) = each(("4,2 7,2", "1,0 4,0"), ("3,2 6,2", "0,0 3,0"))
  first: List<Text> = [
    "ann CRACK 1 k web 3 {on_web}",
    "bob CRACK 1 k plate 3 {on_plate}",
    all_checked,
  ]
  page = page_after(bridge, first)
  expect size_on(page) == 5
  expect lines_of(page, "DEFECT")[0].contains(" by=ann,bob ")
  expect lines_of(page, "MEMBER girder") == ["damaged grade=C checked=120/120 trend=new was=-"]

  grown = page_after(bridge, first + ["ann CLOSE 1", "ann CRACK 2 k web 3 3,2 8,2", all_checked])
  expect lines_of(grown, "DEFECT")
    == ["crack@web:3,2 severity=3 size=6 at=web:3,2:8,2 by=ann trend=worse was=3/5"]
  expect lines_of(grown, "MEMBER girder") == ["damaged grade=C checked=120/120 trend=same was=C"]
}

test "a third drawing along the weld, one cell off, adds only a cell too" {
  page = page_after(patched_bridge(each(2, 4)), [
    "ann CRACK 1 k web 3 3,2 8,2",
    "bob CRACK 1 k plate 3 0,0 5,0",
    each("cy CRACK 1 k web 3 3,1 8,1", "cy CRACK 1 k plate 3 0,1 5,1"),
  ])
  expect size_on(page) == 8
}

test "a crack that slants around a plate's edge counts on both faces, though their tops meet too" {
  bridge = Bridge(
    file_with(
      ["gusset front 5 4", "gusset back 5 4"],
      ["front 4,0 4,3  back 4,0 4,3", "front 0,0 4,0  back 0,0 4,0"],
    )
  )
  page = page_after(bridge, ["ann CRACK 1 a front 3 0,1 4,2", "ann CRACK 1 b back 3 4,2 0,3"])
  expect size_on(page) == 12
}

test "a crack that's drawn on both faces of a stiffener's edge counts once" {
  bridge = Bridge(
    file_with(
      ["girder web 12 6", "girder flange 12 3", "girder front 3 6", "girder back 3 6"],
      [
        "web 0,5 11,5  flange 0,0 11,0",
        "web 5,0 5,5  front 0,0 0,5",
        "web 6,0 6,5  back 0,0 0,5",
        "front 2,0 2,5  back 2,0 2,5",
        "flange 5,0 5,2  front 0,5 2,5",
        "flange 6,0 6,2  back 0,5 2,5",
      ],
    )
  )
  page = page_after(bridge, [
    "ann CRACK 1 k front 3 2,0 2,5",
    "bob CRACK 1 k back 3 2,0 2,5",
    all_checked,
  ])
  expect size_on(page) == 7
  expect lines_of(page, "MEMBER girder") == ["damaged grade=C checked=144/144 trend=new was=-"]
}

// ## Straight and L-shaped cracks, where the joins make loops

// Two girders carry a deck. A cross beam meets the left one at column 4, and the right one at this.
fn skew_bridge(column: Int) -> Bridge {
  Bridge(
    file_with(
      ["left web 12 3", "left flange 12 4", "right web2 12 3", "deck plate 12 6", "beam top 4 6"],
      [
        "web 0,2 11,2  flange 0,0 11,0",
        "web 0,0 11,0  plate 0,0 11,0",
        "web2 0,0 11,0  plate 0,5 11,5",
        "web 4,1 7,1  top 0,0 3,0",
        "web2 {column},1 {column + 3},1  top 0,5 3,5",
      ],
    )
  )
}

test "an L-shaped crack on one girder has its true length, wherever the beam meets the other" {
  page = page_after(skew_bridge(each(4, 5, 6, 8)), [
    "ann CRACK 1 a web 4 4,2 8,2",
    "ann CRACK 1 b flange 4 8,0 8,3",
    all_checked,
  ])
  expect lines_of(page, "MEMBER left") == ["damaged grade=D checked=84/84 trend=new was=-"]
  expect lines_of(page, "DEFECT")
    == ["crack@web:4,2 severity=4 size=9 at=web:4,2:8,2+flange:8,0:8,3 by=ann trend=new was=-"]
}

test "so does one that runs from the deck, down the web, and along the flange" {
  page = page_after(skew_bridge(each(4, 5, 6, 8)), [
    "ann CRACK 1 a plate 4 8,2 8,0",
    "ann CRACK 1 b web 4 8,0 8,2",
    "ann CRACK 1 c flange 4 8,0 8,2 4,2",
  ])
  expect size_on(page) == 13
}

test "a crack that crosses a patch plate's welds is as long as it has cells" {
  (on_web, on_plate, beyond, size) = each(
    ("0,3 3,3", "0,1 5,1", "0,3", 10),
    ("0,2 3,2", "0,0 5,0", "0,2", 10),
    ("0,3 3,3", "0,1 5,1", "8,3 11,3", 14),
    ("0,4 3,4", "0,2 3,2 3,0", "6,2 6,0", 13),
  )
  marks = [
    "ann CRACK 1 a web 3 {on_web}",
    "ann CRACK 1 b plate 3 {on_plate}",
    "ann CRACK 1 c web 3 {beyond}",
  ]
  expect size_on(page_after(patched_bridge(4), marks)) == size
}

// The random bridges in joins.tests found this one.
test "so is one that crosses several joins at cells where it also lies along them" {
  bridge = Bridge(
    file_with(
      ["girder web 5 7", "girder lug 2 5"],
      [
        "web 0,0 0,2  lug 0,2 0,4",
        "lug 1,2 1,4  web 3,6 1,6",
        "lug 0,4 1,4  lug 0,3 0,2",
        "web 1,2 1,3  web 0,6 1,6",
      ],
    )
  )
  page = page_after(bridge, [
    "ann CRACK 1 a web 3 2,2 2,6",
    "ann CRACK 1 b lug 3 1,3 0,3 0,4",
    "ann CRACK 1 c web 3 1,2 0,2 0,6",
  ])
  expect size_on(page) == 14
}

// ## Faces that are one cell high

test "a crack along a flange's edge is one crack across a splice" {
  page = page_after(Bridge(spliced_file("e1 5,0 5,0  e2 0,0 0,0")), [
    "ann CRACK 1 a e1 3 2,0 5,0",
    "ann CRACK 1 b e2 3 0,0 3,0",
    all_checked,
  ])
  expect lines_of(page, "MEMBER girder") == ["damaged grade=D checked=48/48 trend=new was=-"]
  expect lines_of(page, "DEFECT")
    == ["crack@e1:2,0 severity=3 size=8 at=e1:2,0:5,0+e2:0,0:3,0 by=ann trend=new was=-"]
}
