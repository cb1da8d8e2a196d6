// The bridges and the tablet that the tests share. The footbridge and Mill Lane have no member's or
// face's name in common, so a request shows which one it's for.
import json
import ./bridge { Bridge }
import ./bridge_file { BridgeFile, Edge, Face, Member, Row }

// The foot meets the bottom of the stem, and the brace's right end meets the stem's column 5. The
// brace is drawn upside down.
pub const footbridge_json = """
  \{
    "name": "footbridge",
    "leads": ["ann"],
    "members": [
      \{"name": "truss", "kind": "main", "faces": [
        \{"name": "stem", "width": 8, "height": 4},
        \{"name": "foot", "width": 8, "height": 2}
      ]},
      \{"name": "brace", "kind": "cross", "faces": [\{"name": "rib", "width": 5, "height": 3}]}
    ],
    "joins": [
      [\{"face": "stem", "from": [0, 3], "to": [7, 3]}, \{"face": "foot", "from": [0, 0], "to": [7, 0]}],
      [\{"face": "stem", "from": [5, 0], "to": [5, 2]}, \{"face": "rib", "from": [4, 2], "to": [4, 0]}]
    ],
    "grades": ["A", "B", "C", "D"],
    "table": [
      \{"damage": "crack", "kind": "main", "severity": 3, "size": 4, "grade": "D"},
      \{"damage": "crack", "grade": "C"},
      \{"damage": "rust", "grade": "A"},
      \{"damage": "rust", "severity": 2, "grade": "B"},
      \{"damage": "rust", "percent": 40, "grade": "C"}
    ]
  }
  """

// README.md's bridge. Its girder has a web and a flange, and its beam has a side.
pub const mill_lane_json: Str = embed "../examples/mill-lane.json"

pub fn read_bridge(text: Str) -> Bridge { Bridge(json.decode_strict<BridgeFile>(text)) }

pub fn footbridge_file() -> BridgeFile { json.decode_strict<BridgeFile>(footbridge_json) }

pub fn footbridge() -> Bridge { Bridge(footbridge_file()) }

pub fn mill_lane() -> Bridge { read_bridge(mill_lane_json) }

// The requests that check all of a bridge. Their labels are c1, c2 and so on.
pub fn checks_of_every_face(bridge: Bridge, inspection: Int) -> List<Text> {
  List.filled_by(bridge.faces.size, i => {
    face = bridge.faces[i]
    "CHECK {inspection} c{i + 1} {face.name} 0,0:{face.width - 1},{face.height - 1}"
  })
}

// A bridge whose table gives B for rust, C for a crack, and D for a long one. A face is written as
// in "girder web 12 3", and a join as in "web 0,2 11,2  flange 0,0 11,0".
pub fn file_with(faces: [Str], joins: [Str], long_crack: Size = 8) -> BridgeFile {
  BridgeFile {
    name: "drawn",
    leads: ["ann"],
    members: faces.map(face => face.words().list()).chunks_by(words => words[0]).map(member_of),
    joins: joins
      .map(join => join.words().list())
      .map(words => (edge_of(words[..3]), edge_of(words[3..]))),
    grades: ["A", "B", "C", "D"],
    table: [
      Row { damage: :rust, grade: "B" },
      Row { damage: :crack, grade: "C" },
      Row { damage: :crack, size: long_crack, grade: "D" },
    ],
  }
}

// Two lengths of flange, and their edges, which this join splices.
pub fn spliced_file(splice: Str) -> BridgeFile {
  file_with(
    ["girder f1 6 3", "girder f2 6 3", "girder e1 6 1", "girder e2 6 1"],
    ["f1 5,0 5,2  f2 0,0 0,2", "f1 0,2 5,2  e1 0,0 5,0", "f2 0,2 5,2  e2 0,0 5,0", splice],
  )
}

fn member_of(lines: [List<Str>]) -> Member {
  faces =
    lines.map(words => Face { name: words[1], width: number(words[2]), height: number(words[3]) })
  Member { name: lines[0][0], kind: "main", faces }
}

fn edge_of(words: [Str]) -> Edge {
  (from, to) = (words[1].split(',').map(number), words[2].split(',').map(number))
  Edge { face: words[0], from: (from[0], from[1]), to: (to[0], to[1]) }
}

fn number(word: Str) -> Int { word.to_int() else panic("that isn't a number") }

// A tablet's copy of the sheet.
pub data Tablet { lines: Map<Text, Text> = Map() }

pub fn Tablet.receive(edit self, received: [Text]) {
  for line in received {
    match line.words().list()[..] {
      ["OK" | "UPDATE", _] => {}
      ["DROP", kind, id] => expect @lines.swap_remove("{kind} {id}") is not none
      ["INSPECTION", ..] => @lines["INSPECTION"] = line
      ["ROW", face, y, ..] => @lines["ROW {face} {y}"] = line
      [kind, id, ..] => @lines["{kind} {id}"] = line
      else => panic("that isn't a line of the sheet")
    }
  }
}

pub fn Tablet.shown(self) -> List<Text> { @lines.values().sorted() }
