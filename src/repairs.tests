// Old cracks that a check misses, and the repairs and dismissals that account for them.
import ./pages { all_checked, lines_of, page_after }
import ./samples { footbridge_json, mill_lane, read_bridge }

const old_crack: List<Text> = ["ann CRACK 1 k web 4 2,0 8,0", all_checked, "ann CLOSE 1"]
const repair = "ann REPAIR 2 w17 web 2,0:8,1"

fn resolution_lines(page: [Text]) -> List<Text> {
  page.filter(line => line.cut(' ').0 is "REPAIR" | "DISMISS")
}

const doubted_girder = "damaged grade=D? checked=53/60 trend=unchecked was=D"
const old_crack_text = "crack@web:2,0 severity=4 size=7 at=web:2,0:8,0"

fn expect_old_crack_stands(page: [Text]) {
  expect lines_of(page, "DEFECT") == ["{old_crack_text} by=- trend=unchecked was=4/7"]
  expect lines_of(page, "GONE") == []
}

fn expect_old_crack_is_missed(page: [Text]) {
  expect_old_crack_stands(page)
  expect lines_of(page, "MEMBER girder") == [doubted_girder]
  expect lines_of(page, "MISSED") == ["{old_crack_text} look=web:2,0:8,0"]
  expect lines_of(page, "ROW web 0") == ["crack=..ddddddd... rust=..???????..."]
}

test "a check alone doesn't clear a crack, which is carried into the next inspection" {
  expect_old_crack_is_missed(page_after(mill_lane(), old_crack + [all_checked]))

  closed = page_after(mill_lane(), old_crack + [all_checked, "ann CLOSE 2"])
  expect_old_crack_stands(closed)
  expect lines_of(closed, "MISSED") == []
}

test "a crack that's partly redrawn is missed once the rest is checked, until that's drawn too" {
  begun = old_crack + ["ann CRACK 2 k web 2 2,0 4,0", "ann CHECK 2 c web 0,0:4,2"]
  expect lines_of(page_after(mill_lane(), begun), "MISSED") == []

  missed = page_after(mill_lane(), begun + [all_checked])
  expect lines_of(missed, "MEMBER girder") == [doubted_girder]
  expect lines_of(missed, "DEFECT") == ["{old_crack_text} by=ann trend=unchecked was=4/7"]
  expect lines_of(missed, "MISSED") == ["{old_crack_text} look=web:6,0:8,0"]

  finished = begun + [all_checked, "bob CRACK 2 k web 4 5,0 8,0"]
  found = page_after(mill_lane(), finished)
  expect lines_of(found, "MEMBER girder") == ["damaged grade=D checked=60/60 trend=same was=D"]
  expect lines_of(found, "DEFECT") == ["{old_crack_text} by=ann,bob trend=same was=4/7"]
  expect lines_of(found, "MISSED") == []
  expect page_after(mill_lane(), finished + ["bob WITHDRAW 2 k"]) == missed
}

test "a repair and a check clear a crack, in either order, until the repair is withdrawn" {
  unchecked = page_after(mill_lane(), old_crack + [repair])
  expect_old_crack_stands(unchecked)
  expect lines_of(unchecked, "REPAIR") == ["2/ann/w17 at=web:2,0:8,1 state=unchecked"]

  both: List<Text> = [repair, all_checked]
  repaired = old_crack + each(both, both.reversed())
  page = page_after(mill_lane(), repaired)
  expect lines_of(page, "MEMBER girder") == ["sound grade=A checked=60/60 trend=improved was=D"]
  expect lines_of(page, "GONE") == [old_crack_text]
  expect lines_of(page, "REPAIR") == ["2/ann/w17 at=web:2,0:8,1 state=clear"]

  withdrawn = page_after(mill_lane(), repaired + ["ann WITHDRAW 2 w17"])
  expect_old_crack_is_missed(withdrawn)
  expect lines_of(withdrawn, "REPAIR") == []
}

test "part of a crack can be repaired or dismissed, which hides no mark there" {
  (command, state) = each(("REPAIR", "cracked"), ("DISMISS", "clear"))
  entry = "ann {command} 2 w web 2,0:5,0"
  requests = old_crack + [entry, "ann CRACK 2 k web 4 6,0 8,0", all_checked]
  rest = "crack@web:6,0 severity=4 size=3 at=web:6,0:8,0 by=ann trend=improved was=4/7"
  page = page_after(mill_lane(), requests)
  expect lines_of(page, "MEMBER girder") == ["damaged grade=C checked=60/60 trend=improved was=D"]
  expect lines_of(page, "DEFECT") == [rest]
  expect resolution_lines(page) == ["{command} 2/ann/w at=web:2,0:5,0 state={state}"]

  marked = page_after(mill_lane(), requests + ["bob CRACK 2 j web 1 3,0"])
  expect lines_of(marked, "DEFECT")
    == ["crack@web:3,0 severity=1 size=1 at=web:3,0 by=bob trend=improved was=4/7", rest]
  expect resolution_lines(marked) == ["{command} 2/ann/w at=web:2,0:5,0 state=cracked"]
}

test "a repair is clear beside the rest of its crack that nobody has marked, until the inspection closes" {
  requests = old_crack + ["ann REPAIR 2 w web 2,0:5,0", "ann CHECK 2 c web 0,0:5,2"]
  rest = "crack@web:6,0 severity=4 size=3 at=web:6,0:8,0 by=- trend=unchecked"
  page = page_after(mill_lane(), requests)
  expect lines_of(page, "DEFECT") == ["{rest} was=4/7"]
  expect lines_of(page, "REPAIR") == ["2/ann/w at=web:2,0:5,0 state=clear"]

  closed = page_after(mill_lane(), requests + ["ann CLOSE 2"])
  expect lines_of(closed, "DEFECT") == ["{rest} was=4/3"]
  expect lines_of(closed, "REPAIR") == ["2/ann/w at=web:2,0:5,0 state=cracked"]
}

test "an earlier repair is cracked while a crack runs along its edge, but not a row further off" {
  apart = old_crack + [
    "ann REPAIR 2 w web 2,0:8,0",
    all_checked,
    "ann CLOSE 2",
    "ann CRACK 3 j web 5 2,2 8,2",
    all_checked,
  ]
  expect lines_of(page_after(mill_lane(), apart), "REPAIR")
    == ["2/ann/w at=web:2,0:8,0 state=clear"]

  beside = apart + ["ann WITHDRAW 3 j", "ann CRACK 3 k web 5 2,1 8,1"]
  page = page_after(mill_lane(), beside)
  expect lines_of(page, "DEFECT")
    == ["crack@web:2,1 severity=5 size=7 at=web:2,1:8,1 by=ann trend=new was=-"]
  for shown in [page, page_after(mill_lane(), beside + ["ann CLOSE 3"])] {
    expect lines_of(shown, "REPAIR") == ["2/ann/w at=web:2,0:8,0 state=cracked"]
  }
}

test "a crack around a corner has to be accounted for on both faces, and keeps the rust under it" {
  requests: List<Text> = [
    "ann CRACK 1 k web 3 4,1 4,2",
    "ann CRACK 1 j flange 3 4,0 4,1",
    "ann RUST 1 r flange 1 4,1:5,1",
    all_checked,
    "ann CLOSE 1",
    "ann DISMISS 2 d web 4,1:4,2",
    all_checked,
  ]
  crack = "crack@web:4,1 severity=3 size=4 at=web:4,1:4,2+flange:4,0:4,1"
  page = page_after(mill_lane(), requests)
  expect lines_of(page, "MEMBER girder") == ["damaged grade=D? checked=58/60 trend=unchecked was=D"]
  expect lines_of(page, "DEFECT") == [
    "crack@flange:4,0 severity=3 size=2 at=flange:4,0:4,1 by=- trend=unchecked was=3/4",
    "rust@flange:4,1 severity=1 size=1 at=flange:4,1 by=- trend=unchecked was=1/2",
  ]
  expect lines_of(page, "MISSED") == ["{crack} look=flange:4,0:4,1"]
  expect resolution_lines(page) == ["DISMISS 2/ann/d at=web:4,1:4,2 state=clear"]

  accounted = requests + ["ann REPAIR 2 a flange 4,0 4,1"]
  cleared = page_after(mill_lane(), accounted)
  expect lines_of(cleared, "MEMBER girder") == ["sound grade=A checked=60/60 trend=improved was=D"]
  expect lines_of(cleared, "GONE") == [crack, "rust@flange:4,1 severity=1 size=2 at=flange:4,1:5,1"]
  expect resolution_lines(cleared) == [
    "REPAIR 2/ann/a at=flange:4,0:4,1 state=clear",
    "DISMISS 2/ann/d at=web:4,1:4,2 state=clear",
  ]
  expect resolution_lines(page_after(mill_lane(), accounted + ["ann CLOSE 2"]))
    == ["REPAIR 2/ann/a at=flange:4,0:4,1 state=unchecked"]
}

test "a repair that nobody checked before closing has to be recorded again" {
  requests = old_crack + [repair, "ann CLOSE 2", all_checked]
  page = page_after(mill_lane(), requests)
  expect_old_crack_is_missed(page)
  expect lines_of(page, "REPAIR") == ["2/ann/w17 at=web:2,0:8,1 state=cracked"]

  again = page_after(mill_lane(), requests + ["ann REPAIR 3 w17 web 2,0:8,1"])
  expect lines_of(again, "GONE") == [old_crack_text]
  expect lines_of(again, "REPAIR")
    == ["2/ann/w17 at=web:2,0:8,1 state=clear", "3/ann/w17 at=web:2,0:8,1 state=clear"]
}

test "missed cracks follow the gone ones, and then repairs by inspection, inspector and label" {
  closes = List.filled_by(8, i => "ann CLOSE {i + 1}")
  marks: List<Text> = [
    "bob CRACK 1 a rib 1 0,0",
    "bob CRACK 1 b stem 1 0,2",
    "bob CRACK 1 c stem 1 7,0",
    "bob CRACK 1 d stem 1 0,0",
    "bob RUST 1 r stem 1 3,3",
  ]
  requests = marks + closes + [
    "ann-2 REPAIR 9 z stem 0,0",
    "ann CLOSE 9",
    "ann-2 REPAIR 10 a stem 0,0",
    "ann REPAIR 10 w9 stem 0,0",
    "ann DISMISS 10 w10 stem 0,0",
    "ann REPAIR 10 w1 stem 0,0",
    "bob CHECK 10 w stem 0,0:7,3",
    "bob CHECK 10 s rib 0,0",
  ]
  page = page_after(read_bridge(footbridge_json.replace(`["ann"]`, `["ann", "ann-2"]`)), requests)
  expect page[4..15].map(line => line.words().list()[..2].join(" ")) == [
    "DEFECT crack@rib:0,0",
    "GONE crack@stem:0,0",
    "GONE rust@stem:3,3",
    "MISSED crack@stem:7,0",
    "MISSED crack@stem:0,2",
    "MISSED crack@rib:0,0",
    "REPAIR 9/ann-2/z",
    "REPAIR 10/ann/w1",
    "DISMISS 10/ann/w10",
    "REPAIR 10/ann/w9",
    "REPAIR 10/ann-2/a",
  ]
}

test "a repair's state goes by the cells in its areas, and not by its bounds" {
  page = page_after(
    mill_lane(),
    old_crack
      + ["ann REPAIR 2 w web 8,0 2,1", "bob CRACK 2 k web 4 5,0", "bob CHECK 2 c web 2,1 8,0"],
  )
  expect lines_of(page, "REPAIR") == ["2/ann/w at=web:2,0:8,1 state=clear"]
}
