// The file in which the railway describes a bridge, as it's written. bridge.stet checks that its
// parts fit together.
import json { Json }
import ./grid { Coordinate, Side }
import ./names { Name }

pub data BridgeFile is Json { name: Name, members: List<Member>, joins: List<Join> = [] }

pub data Member is Json { name: Name, kind: Name, faces: List<Face> }

pub data Face is Json { name: Name, width: Side, height: Side }

// Two faces meet along these edges. The first cell of one touches the first of the other, and so
// on.
pub type Join = (Edge, Edge)

// A stretch of one row or column. It can be in the middle of a face, where another member abuts.
pub data Edge is Json { face: Name, from: (Coordinate, Coordinate), to: (Coordinate, Coordinate) }

// What's wrong with the file, in words for whoever wrote it.
pub data Mistake { reason: Text }
