// What's carried over from the last inspection, and how members and defects compare with it.
import ./pages { all_checked, lines_of, page_after }
import ./samples { footbridge, mill_lane }

// Returns the sheet after these requests. The first inspection found a crack across the brace's
// middle row, and nothing else on the brace.
fn page_after_cracked_brace(requests: [Text]) -> List<Text> {
  first: List<Text> = ["bob CHECK 1 c rib 0,0:4,2", "bob CRACK 1 k rib 3 0,1 3,1", "ann CLOSE 1"]
  page_after(footbridge(), first + requests)
}

test "damage stays on the sheet until someone checks it, however many inspections that takes" {
  closes: List<Text> = ["ann CLOSE 2", "ann CLOSE 3"]
  page = page_after_cracked_brace(closes[..each(0..3)])
  expect lines_of(page, "MEMBER brace") == ["damaged grade=C? checked=0/15 trend=unchecked was=C"]
  expect lines_of(page, "ROW rib 1") == ["crack=cccc? rust=?????"]
}

test "a lighter mark replaces the old damage only where it's checked" {
  page = page_after_cracked_brace(["bob CRACK 2 k rib 1 0,1 3,1", "bob CHECK 2 c rib 0,1:2,1"])
  expect lines_of(page, "ROW rib 1") == ["crack=333c? rust=...??"]

  rechecked = page_after_cracked_brace(["bob CRACK 2 k rib 1 0,1 3,1", "bob CHECK 2 c rib 0,1:3,1"])
  expect lines_of(rechecked, "ROW rib 1") == ["crack=1111? rust=....?"]
}

const brace_repair = "ann REPAIR 2 w rib 0,1:3,1"

test "a repaired member improves only once all of it is checked" {
  most: List<Text> = [brace_repair, "bob CHECK 2 c rib 0,0:4,1"]
  expect lines_of(page_after_cracked_brace(most), "MEMBER brace")
    == ["unchecked grade=C? checked=10/15 trend=unchecked was=C"]
  expect lines_of(page_after_cracked_brace(most + ["ann CLOSE 2"]), "MEMBER brace")
    == ["unchecked grade=C? checked=0/15 trend=unchecked was=C"]
  expect lines_of(page_after_cracked_brace(most + ["cy CHECK 2 c rib 0,2:4,2"]), "MEMBER brace")
    == ["sound grade=A checked=15/15 trend=improved was=C"]
}

test "a member that was sound last time isn't sound until it's checked again, but can get worse" {
  first: List<Text> = ["bob CHECK 1 c rib 0,0:4,2", "ann CLOSE 1", "ann CLOSE 2"]
  expect lines_of(page_after(footbridge(), first), "MEMBER brace")
    == ["unchecked grade=? checked=0/15 trend=unchecked was=A"]
  expect lines_of(page_after(footbridge(), first + ["bob CHECK 3 c rib 0,0:4,2"]), "MEMBER brace")
    == ["sound grade=A checked=15/15 trend=same was=A"]
  expect lines_of(page_after(footbridge(), first + ["bob RUST 3 r rib 2 0,0"]), "MEMBER brace")
    == ["damaged grade=B? checked=0/15 trend=worse was=A"]
}

// Returns how each defect compares with the cracked brace's.
fn trends_after(requests: [Text]) -> List<Text> {
  lines_of(page_after_cracked_brace(requests), "DEFECT")
    .map(line => Text(line.cut_text(" trend=").1 else ""))
}

test "a defect is compared with the one that it overlaps or touches" {
  (crack, trend) = each(
    ("3 0,1 3,1", "same"),
    ("3 0,0 3,0", "same"),
    ("4 0,1 1,1", "worse"),
    ("1 0,1 4,1", "worse"),
    ("2 0,1 3,1", "improved"),
    ("3 0,1 2,1", "improved"),
  )
  expect trends_after(["cy CHECK 2 c rib 0,0:4,2", "cy CRACK 2 k rib {crack}"])
    == ["{trend} was=3/4"]
}

test "a defect isn't improved while any of it is unchecked, now or as it was" {
  expect lines_of(page_after_cracked_brace([]), "DEFECT")
    == ["crack@rib:0,1 severity=3 size=4 at=rib:0,1:3,1 by=- trend=unchecked was=3/4"]
  expect trends_after([brace_repair, "cy CHECK 2 c rib 0,1:3,1", "cy CRACK 2 k rib 1 0,0"])
    == ["unchecked was=3/4"]
  expect trends_after([brace_repair, "cy CHECK 2 c rib 0,1:2,1", "cy CRACK 2 k rib 1 0,1"])
    == ["unchecked was=3/4", "unchecked was=3/4"]
}

test "a defect is gone only once all of it has been checked" {
  expect lines_of(page_after_cracked_brace([brace_repair, "cy CHECK 2 c rib 0,1:2,1"]), "GONE")
    == []

  page = page_after_cracked_brace([brace_repair, "cy CHECK 2 c rib 0,1:3,1"])
  expect lines_of(page, "GONE") == ["crack@rib:0,1 severity=3 size=4 at=rib:0,1:3,1"]
  expect lines_of(page, "DEFECT") == []
}

test "a patch that has spread isn't improved because a larger one beside it was repaired" {
  page = page_after(footbridge(), [
    "ann RUST 1 a stem 2 0,0",
    "ann RUST 1 b stem 2 2,0:4,2",
    "ann CLOSE 1",
    "ann CHECK 2 c stem 0,0:7,3",
    "ann RUST 2 a stem 2 0,0:1,0",
  ])
  expect lines_of(page, "DEFECT")
    == ["rust@stem:0,0 severity=2 size=2 at=stem:0,0:1,0 by=ann trend=worse was=2/1,2/9"]
}

test "the pieces of a defect that has split are compared with it together" {
  (second_piece, trend) = each(("4,0:6,1", "worse"), ("4,0:6,0", "same"), ("4,0:5,0", "improved"))
  page = page_after(footbridge(), [
    "ann RUST 1 r stem 2 2,0:4,2",
    "ann CLOSE 1",
    "ann CHECK 2 c stem 0,0:7,3",
    "ann RUST 2 r stem 2 0,0:2,1 {second_piece}",
  ])
  defects = lines_of(page, "DEFECT")
  expect defects.size == 2
  expect defects[0]
    == "rust@stem:0,0 severity=2 size=6 at=stem:0,0:2,1 by=ann trend={trend} was=2/9"
  expect defects[1].ends_with(" at=stem:{second_piece} by=ann trend={trend} was=2/9")
}

// ## Cracks that run into new steel

const hook: List<Text> = ["ann CRACK 1 k web 2 0,0 8,0 8,2", "ann CLOSE 1"]

test "a crack that has run back alongside itself is worse, though it measures the same" {
  page = page_after(mill_lane(), hook + ["ann CRACK 2 k web 2 0,0 8,0 8,2 0,2", all_checked])
  expect lines_of(page, "DEFECT")
    == ["crack@web:0,0 severity=2 size=11 at=web:0,0:8,2 by=ann trend=worse was=2/11"]
  expect lines_of(page, "MEMBER girder") == ["damaged grade=C checked=60/60 trend=same was=C"]
}

test "the steel that a crack has run into isn't new in the next inspection" {
  closed = hook + ["ann CRACK 2 k web 2 0,0 8,0 8,2 0,2", all_checked, "ann CLOSE 2"]
  expect lines_of(page_after(mill_lane(), closed), "DEFECT")
    == ["crack@web:0,0 severity=2 size=11 at=web:0,0:8,2 by=- trend=unchecked was=2/11"]
  expect lines_of(
    page_after(mill_lane(), closed + ["ann CRACK 3 k web 2 0,0 8,0 8,2 0,2", all_checked]),
    "DEFECT",
  ) == ["crack@web:0,0 severity=2 size=11 at=web:0,0:8,2 by=ann trend=same was=2/11"]
}

test "a crack that has gained a branch is worse, though it measures less" {
  page = page_after(
    mill_lane(),
    hook + ["ann CRACK 2 k web 2 1,0 8,0 8,2", "ann CRACK 2 b web 2 4,0 4,2", all_checked],
  )
  expect lines_of(page, "DEFECT")
    == ["crack@web:1,0 severity=2 size=10 at=web:1,0:8,2 by=ann trend=worse was=2/11"]
}

test "a second drawing that's one cell off isn't new steel" {
  page = page_after(
    mill_lane(),
    hook + ["ann CRACK 2 k web 2 0,1 7,1 7,2", "bob CRACK 2 k web 2 0,0 8,0 8,2", all_checked],
  )
  expect lines_of(page, "DEFECT")
    == ["crack@web:0,0 severity=2 size=11 at=web:0,0:8,2 by=ann,bob trend=same was=2/11"]
}

test "a cell that's beside the old crack across a join isn't new steel, but the next one is" {
  moved: List<Text> = [
    "ann CRACK 1 k web 2 2,2 6,2",
    "ann CLOSE 1",
    "ann CRACK 2 k flange 2 2,0 6,0",
  ]
  expect lines_of(page_after(mill_lane(), moved + [all_checked]), "DEFECT")
    == ["crack@flange:2,0 severity=2 size=5 at=flange:2,0:6,0 by=ann trend=same was=2/5"]

  turned =
    moved + ["ann WITHDRAW 2 k", "ann CRACK 2 j flange 2 2,0 4,0 4,1", "ann REPAIR 2 w web 6,2"]
  expect lines_of(page_after(mill_lane(), turned + [all_checked]), "DEFECT")
    == ["crack@flange:2,0 severity=2 size=4 at=flange:2,0:4,1 by=ann trend=worse was=2/5"]
}

test "of an old crack's pieces, only the one that has run into new steel is worse for it" {
  page = page_after(mill_lane(), [
    "ann CRACK 1 k web 2 0,0 8,0",
    "ann CLOSE 1",
    "ann CRACK 2 a web 2 0,0 1,0",
    "ann CRACK 2 b web 2 6,0 6,2",
    "ann REPAIR 2 w web 2,0:5,0 7,0:8,0",
    all_checked,
  ])
  expect lines_of(page, "DEFECT") == [
    "crack@web:0,0 severity=2 size=2 at=web:0,0:1,0 by=ann trend=improved was=2/9",
    "crack@web:6,0 severity=2 size=3 at=web:6,0:6,2 by=ann trend=worse was=2/9",
  ]
}

test "rust goes by its area, even where it has reached new steel" {
  page = page_after(mill_lane(), [
    "ann RUST 1 r web 2 0,0:3,1",
    "ann CLOSE 1",
    "ann RUST 2 r web 2 3,0:6,1",
    all_checked,
  ])
  expect lines_of(page, "DEFECT")
    == ["rust@web:3,0 severity=2 size=8 at=web:3,0:6,1 by=ann trend=same was=2/8"]
}

test "steel that was only rusty is new to a crack" {
  page = page_after(mill_lane(), [
    "ann CRACK 1 k web 2 0,0 8,0 8,2",
    "ann RUST 1 r web 1 0,2:7,2",
    "ann CLOSE 1",
    "ann CRACK 2 k web 2 0,0 8,0 8,2 0,2",
    "ann RUST 2 r web 1 0,2:7,2",
    all_checked,
  ])
  expect lines_of(page, "DEFECT") == [
    "crack@web:0,0 severity=2 size=11 at=web:0,0:8,2 by=ann trend=worse was=2/11",
    "rust@web:0,2 severity=1 size=8 at=web:0,2:7,2 by=ann trend=same was=1/8",
  ]
}
