// The small bridge that the tests share.
import json
import ./bridge { Bridge }
import ./bridge_file { BridgeFile }

pub const bridge_json = """
  \{
    "name": "mill-lane",
    "members": [
      \{"name": "girder", "kind": "main", "faces": [
        \{"name": "web", "width": 8, "height": 4},
        \{"name": "flange", "width": 8, "height": 2}
      ]},
      \{"name": "beam", "kind": "cross", "faces": [\{"name": "side", "width": 5, "height": 3}]}
    ]
  }
  """

pub fn read_bridge(text: Str) -> Bridge { Bridge(json.decode_strict<BridgeFile>(text)) }

pub fn sample_bridge() -> Bridge { read_bridge(bridge_json) }
