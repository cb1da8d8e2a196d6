import json
import ./samples { bridge_json, read_bridge, sample_bridge }

// Returns what's wrong with the sample file after an edit.
fn mistake_after(from: Str, to: Str) -> Text {
  _ = read_bridge(bridge_json.replace(from, to)) catch Mistake(mistake) { return mistake.reason }
  "nothing"
}

test "cells are numbered face by face" {
  bridge = sample_bridge()
  expect bridge.faces.map(face => face.first_cell) == [0, 32, 48]
  expect bridge.members.map(member => (member.first_cell, member.end_cell)) == [(0, 48), (48, 63)]
}

test "a file whose members or faces don't make sense is refused" {
  expect mistake_after(`"name": "beam"`, `"name": "girder"`) == "two members are named girder"
  expect mistake_after(`"name": "side"`, `"name": "web"`) == "two faces are named web"
  expect mistake_after(`{"name": "side", "width": 5, "height": 3}`, "") == "beam has no faces"
  expect mistake_after(`5, "height": 3`, `1000, "height": 1000`) == "there are over 1000000 cells"
  expect read_bridge(bridge_json.replace(`"width": 5`, `"width": 0`)) fails json.Error { .. }
}
