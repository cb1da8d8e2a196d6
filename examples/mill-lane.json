{
  "name": "mill-lane",
  "leads": ["ann"],
  "members": [
    {"name": "girder", "kind": "main", "faces": [
      {"name": "web", "width": 12, "height": 3},
      {"name": "flange", "width": 12, "height": 2}
    ]},
    {"name": "beam", "kind": "cross", "faces": [{"name": "side", "width": 6, "height": 2}]}
  ],
  "joins": [
    [{"face": "web", "from": [0, 2], "to": [11, 2]}, {"face": "flange", "from": [0, 0], "to": [11, 0]}],
    [{"face": "web", "from": [9, 0], "to": [9, 1]}, {"face": "side", "from": [0, 0], "to": [0, 1]}]
  ],
  "grades": ["A", "B", "C", "D"],
  "table": [
    {"damage": "rust", "grade": "B"},
    {"damage": "rust", "severity": 4, "grade": "C"},
    {"damage": "rust", "percent": 25, "grade": "C"},
    {"damage": "crack", "grade": "C"},
    {"damage": "crack", "kind": "main", "severity": 3, "size": 4, "grade": "D"}
  ]
}
