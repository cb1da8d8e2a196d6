// How one inspection's checks and marks are merged into cells and defects.
import ./pages { lines_of, page_after }
import ./samples { file_with, footbridge, footbridge_json, read_bridge }

test "only a checked cell is shown as sound" {
  page = page_after(footbridge(), [
    "ann CHECK 1 c stem 0,0:3,1",
    "bob CRACK 1 k stem 2 2,0 5,3",
    "bob RUST 1 r stem 1 3,0:4,0",
  ])
  expect lines_of(page, "ROW stem") == [
    "0 crack=..2.???? rust=...1a???",
    "1 crack=...2???? rust=....????",
    "2 crack=????b??? rust=????????",
    "3 crack=?????b?? rust=????????",
  ]
  expect lines_of(page, "ROW foot 0") == ["crack=???????? rust=????????"]
}

test "a cell that two people marked has the worse severity, until that mark is withdrawn" {
  marks: List<Text> = ["ann RUST 1 r rib 4 1,0:2,0", "bob RUST 1 r rib 2 1,0:2,0"]
  expect lines_of(page_after(footbridge(), each(marks, marks.reversed())), "ROW rib 0")
    == ["crack=????? rust=?dd??"]
  expect lines_of(page_after(footbridge(), marks + ["ann WITHDRAW 1 r"]), "ROW rib 0")
    == ["crack=????? rust=?bb??"]
}

test "a cell is unchecked again once every check of it is withdrawn" {
  page = page_after(footbridge(), [
    "ann CHECK 1 c rib 0,0:3,0",
    "bob CHECK 1 c rib 0,0:1,0",
    "ann WITHDRAW 1 c",
  ])
  expect lines_of(page, "ROW rib 0") == ["crack=..??? rust=..???"]
}

test "damage that two people marked counts once, at the worse severity" {
  page = page_after(footbridge(), ["ann RUST 1 r stem 2 0,0:2,1", "bob RUST 1 r stem 4 1,1:3,2"])
  expect lines_of(page, "DEFECT")
    == ["rust@stem:0,0 severity=4 size=10 at=stem:0,0:3,2 by=ann,bob trend=new was=-"]
  expect lines_of(page, "ROW stem 0") == ["crack=???????? rust=ddd?????"]
}

test "marks stay apart if they're of different kinds, or a cell lies between them" {
  page = page_after(footbridge(), [
    "ann CRACK 1 k stem 3 7,0",
    "bob CRACK 1 k stem 1 0,1",
    "bob RUST 1 r stem 2 7,0 7,2",
  ])
  expect lines_of(page, "DEFECT") == [
    "crack@stem:7,0 severity=3 size=1 at=stem:7,0 by=ann trend=new was=-",
    "crack@stem:0,1 severity=1 size=1 at=stem:0,1 by=bob trend=new was=-",
    "rust@stem:7,0 severity=2 size=1 at=stem:7,0 by=bob trend=new was=-",
    "rust@stem:7,2 severity=2 size=1 at=stem:7,2 by=bob trend=new was=-",
  ]
}

test "withdrawing the mark that linked two others leaves each as it was drawn" {
  others: List<Text> = ["bob CRACK 1 k stem 1 0,0 2,0", "cy CRACK 1 k stem 2 5,0 7,0"]
  linked = others + ["ann CRACK 1 k stem 5 2,0 5,0"]
  expect lines_of(page_after(footbridge(), linked), "DEFECT")
    == ["crack@stem:0,0 severity=5 size=8 at=stem:0,0:7,0 by=ann,bob,cy trend=new was=-"]
  expect page_after(footbridge(), linked + ["ann WITHDRAW 1 k"]) == page_after(footbridge(), others)
}

test "a crack that continues around a corner is one crack" {
  page = page_after(footbridge(), ["ann CRACK 1 k stem 2 2,1 2,3", "bob CRACK 1 k foot 3 2,0 2,1"])
  expect lines_of(page, "DEFECT")
    == ["crack@stem:2,1 severity=3 size=5 at=stem:2,1:2,3+foot:2,0:2,1 by=ann,bob trend=new was=-"]
}

test "cracks are joined only where they touch across the corner" {
  (start, defect_count) = each(("1,0", 1), ("3,0", 1), ("0,0", 2), ("4,0", 2), ("2,1", 2))
  page = page_after(footbridge(), ["ann CRACK 1 k stem 2 2,1 2,3", "bob CRACK 1 k foot 3 {start}"])
  expect lines_of(page, "DEFECT").size == defect_count
}

test "a crack that slants around a corner is one crack, even where one join ends and the next begins" {
  halves = footbridge_json.replace(
    `[7, 3]}, {"face": "foot", "from": [0, 0], "to": [7, 0]}]`,
    `[3, 3]}, {"face": "foot", "from": [0, 0], "to": [3, 0]}],`
      + `[{"face": "stem", "from": [4, 3], "to": [7, 3]}, {"face": "foot", "from": [4, 0], "to": [7, 0]}]`,
  )
  page = page_after(read_bridge(each(Text(footbridge_json), halves)), [
    "ann CRACK 1 k stem 3 2,2 3,3",
    "bob CRACK 1 k foot 3 4,0 5,1",
  ])
  expect lines_of(page, "DEFECT")
    == ["crack@stem:2,2 severity=3 size=7 at=stem:2,2:3,3+foot:4,0:5,1 by=ann,bob trend=new was=-"]
  expect lines_of(page, "MEMBER truss")[0].contains(" grade=D? ")
}

test "a join can run backward, and meet the middle of another member's face" {
  on_stem: List<Text> = ["ann RUST 1 r stem 1 5,0"]
  expect lines_of(page_after(footbridge(), on_stem + ["bob RUST 1 r rib 1 4,0"]), "DEFECT").size
    == 2
  expect lines_of(page_after(footbridge(), on_stem + ["bob RUST 1 r rib 1 4,2"]), "DEFECT")
    == ["rust@stem:5,0 severity=1 size=2 at=stem:5,0+rib:4,2 by=ann,bob trend=new was=-"]
}

test "two faces that abut the same column of a third touch only if they're joined too" {
  faces: List<Str> = ["girder web 12 4", "girder a 4 4", "girder b 4 4"]
  joins: List<Str> = ["web 5,0 5,3  a 3,0 3,3", "web 5,0 5,3  b 0,0 0,3"]
  marks: List<Text> = ["ann CRACK 1 j a 3 0,1 3,1", "ann CRACK 1 k b 3 0,1 3,1"]
  apart = page_after(Bridge(file_with(faces, joins)), marks)
  expect lines_of(apart, "MEMBER girder") == ["damaged grade=C? checked=0/80 trend=unchecked was=-"]
  expect lines_of(apart, "DEFECT") == [
    "crack@a:0,1 severity=3 size=4 at=a:0,1:3,1 by=ann trend=new was=-",
    "crack@b:0,1 severity=3 size=4 at=b:0,1:3,1 by=ann trend=new was=-",
  ]

  joined = page_after(Bridge(file_with(faces, joins + ["a 3,0 3,3  b 0,0 0,3"])), marks)
  expect lines_of(joined, "MEMBER girder")
    == ["damaged grade=D? checked=0/80 trend=unchecked was=-"]
  expect lines_of(joined, "DEFECT")
    == ["crack@a:0,1 severity=3 size=8 at=a:0,1:3,1+b:0,1:3,1 by=ann trend=new was=-"]
}
