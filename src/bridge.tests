import json
import ./samples { footbridge_json, read_bridge, footbridge, spliced_file }

// Returns what's wrong with the sample file after an edit.
fn mistake_after(from: Str, to: Str) -> Text {
  _ = read_bridge(footbridge_json.replace(from, to)) catch Mistake(mistake) {
    return mistake.reason
  }

  "nothing"
}

test "cells are numbered face by face" {
  bridge = footbridge()
  expect bridge.faces.map(face => face.first_cell) == [0, 32, 48]
  expect bridge.members.map(member => (member.first_cell, member.end_cell)) == [(0, 48), (48, 63)]
}

test "a file whose members or faces don't make sense is refused" {
  expect mistake_after(`"name": "brace"`, `"name": "truss"`) == "two members are named truss"
  expect mistake_after(`"name": "rib"`, `"name": "stem"`) == "two faces are named stem"
  expect mistake_after(`{"name": "rib", "width": 5, "height": 3}`, "") == "brace has no faces"
  expect mistake_after(`5, "height": 3`, `1000, "height": 1000`) == "there are over 1000000 cells"
  expect read_bridge(footbridge_json.replace(`"width": 5`, `"width": 0`)) fails json.Error { .. }
}

test "a file whose joins don't make sense is refused" {
  expect mistake_after(`"face": "rib"`, `"face": "top"`) == "a join names top, which isn't a face"
  expect mistake_after("[7, 0]", "[8, 0]") == "a join runs off foot"
  expect mistake_after("[7, 0]", each("[7, 1]", "[0, 0]"))
    == "a join on foot isn't two or more cells of one row or column"
  expect mistake_after("[7, 0]", "[6, 0]")
    == "stem and foot are joined by edges of different lengths"
}

test "cells touch each other both ways" {
  bridge = footbridge()
  for cell in 0..bridge.cell_count {
    expect bridge.neighbors(cell).all(other => bridge.neighbors(other).has(cell))
  }
}

test "cells touch around a splice just as if the faces were whole" {
  spliced = Bridge(spliced_file(each("e1 5,0 5,0  e2 0,0 0,0", "e2 0,0 0,0  e1 5,0 5,0")))
  corners = List.filled_by(4, face => (face % 2 * 6, face / 2 * 3))
  places = List.filled_by(spliced.cell_count, cell => {
    face = spliced.face_of(cell)
    point = spliced.faces[face].point_at(cell)
    (corners[face].0 + point.x, corners[face].1 + point.y)
  })

  for a, (x, y) in places {
    for b, other in places {
      expect spliced.neighbors(a).has(b) == ((x - other.0).abs() <= 1 and (y - other.1).abs() <= 1)
    }
  }
}

test "a file whose grading table doesn't make sense is refused" {
  expect mistake_after(`["A", "B"`, `["B", "B"`) == "a grade is listed twice"
  expect mistake_after(`"grade": "D"`, `"grade": "E"`) == "the table gives E, which isn't a grade"
  expect mistake_after(`"main", "severity"`, `"mian", "severity"`)
    == "the table has a row for mian, but no member is of that kind"
  expect mistake_after(`"crack", "grade"`, `"crack", "kind": "main", "grade"`)
    == "the table has no row for the slightest crack on a cross member"
}
