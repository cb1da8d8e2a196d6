// Cracks whose lengths were worked out by hand. boxes.tests and joins.tests draw random ones.
import ./pages { all_checked, lines_of, page_after }
import ./samples { file_with, footbridge, footbridge_json, read_bridge, spliced_file }

// Returns the size of the sheet's only defect.
fn size_on(page: [Text]) -> Int {
  defects = lines_of(page, "DEFECT")
  expect defects.size == 1
  defects[0].words().list()[2].trim_prefix("size=").to_int() else panic("it has a size")
}

// A plate is welded onto a web along its top and left edges, or along all four.
fn patched_bridge(weld_count: Int) -> Bridge {
  welds: List<Str> = [
    "web 3,2 8,2  plate 0,0 5,0",
    "web 3,2 3,5  plate 0,0 0,3",
    "web 3,5 8,5  plate 0,3 5,3",
    "web 8,2 8,5  plate 5,0 5,3",
  ]
  Bridge(file_with(["girder web 12 8", "girder plate 6 4"], welds[..weld_count]))
}

// ## Second drawings

test "a crack that's drawn twice, one cell apart, isn't twice as long" {
  page = page_after(footbridge(), ["ann CRACK 1 k stem 3 0,1 6,1", "bob CRACK 1 k stem 1 6,2 0,2"])
  expect lines_of(page, "DEFECT")
    == ["crack@stem:0,1 severity=3 size=8 at=stem:0,1:6,2 by=ann,bob trend=new was=-"]
}

test "a crack along a corner isn't twice as long for being drawn on both faces" {
  page = page_after(footbridge(), ["ann CRACK 1 k stem 2 0,3 6,3", "bob CRACK 1 k foot 2 0,0 6,0"])
  expect lines_of(page, "DEFECT")[0].contains(" size=8 ")
}

test "a crack that's drawn on both sides of a patch plate's weld counts once, and can get worse" {
  bridge = patched_bridge(each(2, 4))
  (on_web, on_plate) = each(("4,2 7,2", "1,0 4,0"), ("3,2 6,2", "0,0 3,0"))
  first: List<Text> = [
    "ann CRACK 1 k web 3 {on_web}",
    "bob CRACK 1 k plate 3 {on_plate}",
    all_checked,
  ]
  page = page_after(bridge, first)
  expect size_on(page) == 5
  expect lines_of(page, "DEFECT")[0].contains(" by=ann,bob ")
  expect lines_of(page, "MEMBER girder") == ["damaged grade=C checked=120/120 trend=new was=-"]

  grown = page_after(bridge, first + ["ann CLOSE 1", "ann CRACK 2 k web 3 3,2 8,2", all_checked])
  expect lines_of(grown, "DEFECT")
    == ["crack@web:3,2 severity=3 size=6 at=web:3,2:8,2 by=ann trend=worse was=3/5"]
  expect lines_of(grown, "MEMBER girder") == ["damaged grade=C checked=120/120 trend=same was=C"]
}

test "a third drawing along the weld, one cell off, adds only a cell too" {
  page = page_after(patched_bridge(each(2, 4)), [
    "ann CRACK 1 k web 3 3,2 8,2",
    "bob CRACK 1 k plate 3 0,0 5,0",
    each("cy CRACK 1 k web 3 3,1 8,1", "cy CRACK 1 k plate 3 0,1 5,1"),
  ])
  expect size_on(page) == 8
}

test "a crack that's on both sides of a weld in two places is taken for two drawings there" {
  page = page_after(patched_bridge(4), [
    "ann CRACK 1 a web 3 0,2 3,2",
    "ann CRACK 1 b plate 3 0,0 5,0",
    "ann CRACK 1 c web 3 8,2 11,2",
  ])

  // It has 14 cells.
  expect lines_of(page, "DEFECT")
    == ["crack@web:0,2 severity=3 size=13 at=web:0,2:11,2+plate:0,0:5,0 by=ann trend=new was=-"]
}

test "a crack that's drawn on both faces of a stiffener's edge counts once" {
  bridge = Bridge(
    file_with(
      ["girder web 12 6", "girder flange 12 3", "girder front 3 6", "girder back 3 6"],
      [
        "web 0,5 11,5  flange 0,0 11,0",
        "web 5,0 5,5  front 0,0 0,5",
        "web 6,0 6,5  back 0,0 0,5",
        "front 2,0 2,5  back 2,0 2,5",
        "flange 5,0 5,2  front 0,5 2,5",
        "flange 6,0 6,2  back 0,5 2,5",
      ],
    )
  )
  page = page_after(bridge, [
    "ann CRACK 1 k front 3 2,0 2,5",
    "bob CRACK 1 k back 3 2,0 2,5",
    all_checked,
  ])
  expect size_on(page) == 7
  expect lines_of(page, "MEMBER girder") == ["damaged grade=C checked=144/144 trend=new was=-"]
}

// ## Joins that make loops

test "a face can be joined to itself, as on a round column" {
  column = footbridge_json.replace(
    `"stem", "from": [5, 0], "to": [5, 2]`,
    `"rib", "from": [0, 2], "to": [0, 0]`,
  )
  page = page_after(read_bridge(column), ["ann CRACK 1 j rib 2 0,1 1,1", "ann CRACK 1 k rib 2 4,1"])
  expect lines_of(page, "DEFECT")
    == ["crack@rib:0,1 severity=2 size=3 at=rib:0,1:4,1 by=ann trend=new was=-"]
}

test "a join that leads back to the same face doesn't shorten a crack" {
  twisted = footbridge_json.replace(
    `"stem", "from": [5, 0], "to": [5, 2]`,
    `"rib", "from": [0, 0], "to": [0, 2]`,
  )
  page = page_after(read_bridge(twisted), ["ann CRACK 1 k rib 2 2,0 2,2"])
  expect lines_of(page, "DEFECT")[0].contains(" size=3 ")
}

test "a crack that slants around a plate's edge counts on both faces, though their tops meet too" {
  bridge = Bridge(
    file_with(
      ["gusset front 5 4", "gusset back 5 4"],
      ["front 4,0 4,3  back 4,0 4,3", "front 0,0 4,0  back 0,0 4,0"],
    )
  )
  page = page_after(bridge, ["ann CRACK 1 a front 3 0,1 4,2", "ann CRACK 1 b back 3 4,2 0,3"])
  expect size_on(page) == 12
}

// A box girder whose top meets both webs, and whose end plate meets all three.
fn box_girder() -> Bridge {
  Bridge(
    file_with(
      ["box left 20 5", "box top 20 4", "box right 20 5", "box end 4 5"],
      [
        "left 0,0 19,0  top 0,3 19,3",
        "right 0,0 19,0  top 0,0 19,0",
        "left 19,0 19,4  end 0,0 0,4",
        "right 19,0 19,4  end 3,0 3,4",
        "top 19,3 19,0  end 0,0 3,0",
      ],
      long_crack: 12,
    )
  )
}

test "a crack that grows down a box girder's second web is longer, whatever closes the box's end" {
  requests: List<Text> = [
    "ann CRACK 1 a left 3 2,4 2,0",
    "ann CRACK 1 b top 3 2,3 2,0",
    "ann CRACK 1 c right 3 2,0",
    "ann CLOSE 1",
    "ann CRACK 2 c right 3 2,0 2,4",
  ]
  page = page_after(box_girder(), requests)
  expect lines_of(page, "DEFECT") == [
    "crack@left:2,0 severity=3 size=14 at=left:2,0:2,4+top:2,0:2,3+right:2,0:2,4 by=ann trend=worse was=3/10",
  ]
  expect lines_of(page, "MEMBER box") == ["damaged grade=D? checked=0/300 trend=worse was=C"]
}

// Two girders carry a deck. A cross beam meets the left one at column 4, and the right one at this.
fn skew_bridge(column: Int) -> Bridge {
  Bridge(
    file_with(
      ["left web 12 3", "left flange 12 4", "right web2 12 3", "deck plate 12 6", "beam top 4 6"],
      [
        "web 0,2 11,2  flange 0,0 11,0",
        "web 0,0 11,0  plate 0,0 11,0",
        "web2 0,0 11,0  plate 0,5 11,5",
        "web 4,1 7,1  top 0,0 3,0",
        "web2 {column},1 {column + 3},1  top 0,5 3,5",
      ],
    )
  )
}

test "an L-shaped crack on one girder has its true length, wherever the beam meets the other" {
  page = page_after(skew_bridge(each(4, 5, 6, 8)), [
    "ann CRACK 1 a web 4 4,2 8,2",
    "ann CRACK 1 b flange 4 8,0 8,3",
    all_checked,
  ])
  expect lines_of(page, "MEMBER left") == ["damaged grade=D checked=84/84 trend=new was=-"]
  expect lines_of(page, "DEFECT")
    == ["crack@web:4,2 severity=4 size=9 at=web:4,2:8,2+flange:8,0:8,3 by=ann trend=new was=-"]
}

test "so does one that runs from the deck, down the web, and along the flange" {
  page = page_after(skew_bridge(each(4, 5, 6, 8)), [
    "ann CRACK 1 a plate 4 8,2 8,0",
    "ann CRACK 1 b web 4 8,0 8,2",
    "ann CRACK 1 c flange 4 8,0 8,2 4,2",
  ])
  expect size_on(page) == 13
}

test "a crack that slants over three faces is measured short if the beam is skew" {
  (column, size) = each((4, 13), (5, 9))
  page = page_after(skew_bridge(column), [
    "ann CRACK 1 a plate 3 4,2 5,1 5,0",
    "ann CRACK 1 b web 3 6,0 6,1 7,2",
    "ann CRACK 1 c flange 3 7,0 8,1 8,2",
  ])
  places = "web:6,0:7,2+flange:7,0:8,2+plate:4,0:5,2"
  expect lines_of(page, "DEFECT")
    == ["crack@web:6,0 severity=3 size={size} at={places} by=ann trend=new was=-"]
}

test "a crack that crosses a patch plate's welds is as long as it has cells" {
  (on_web, on_plate, beyond, size) = each(
    ("0,3 3,3", "0,1 5,1", "0,3", 10),
    ("0,2 3,2", "0,0 5,0", "0,2", 10),
    ("0,3 3,3", "0,1 5,1", "8,3 11,3", 14),
    ("0,4 3,4", "0,2 3,2 3,0", "6,2 6,0", 13),
  )
  marks = [
    "ann CRACK 1 a web 3 {on_web}",
    "ann CRACK 1 b plate 3 {on_plate}",
    "ann CRACK 1 c web 3 {beyond}",
  ]
  expect size_on(page_after(patched_bridge(4), marks)) == size
}

// The random bridges in joins.tests found this one.
test "so is one that crosses several joins at cells where it also lies along them" {
  bridge = Bridge(
    file_with(
      ["girder web 5 7", "girder lug 2 5"],
      [
        "web 0,0 0,2  lug 0,2 0,4",
        "lug 1,2 1,4  web 3,6 1,6",
        "lug 0,4 1,4  lug 0,3 0,2",
        "web 1,2 1,3  web 0,6 1,6",
      ],
    )
  )
  page = page_after(bridge, [
    "ann CRACK 1 a web 3 2,2 2,6",
    "ann CRACK 1 b lug 3 1,3 0,3 0,4",
    "ann CRACK 1 c web 3 1,2 0,2 0,6",
  ])
  expect size_on(page) == 14
}

// ## Faces that are one cell high

test "a crack along a flange's edge is one crack across a splice" {
  page = page_after(Bridge(spliced_file("e1 5,0 5,0  e2 0,0 0,0")), [
    "ann CRACK 1 a e1 3 2,0 5,0",
    "ann CRACK 1 b e2 3 0,0 3,0",
    all_checked,
  ])
  expect lines_of(page, "MEMBER girder") == ["damaged grade=D checked=48/48 trend=new was=-"]
  expect lines_of(page, "DEFECT")
    == ["crack@e1:2,0 severity=3 size=8 at=e1:2,0:5,0+e2:0,0:3,0 by=ann trend=new was=-"]
}
