// The file in which the railway describes a bridge, as it's written. bridge.stet and
// grading.stet check that its parts fit together.
import json { Json }
import ./entries { Damage, Severity }
import ./grid { Coordinate, Side }
import ./names { Name }

pub data BridgeFile is Json {
  name: Name,
  leads: List<Name>,  // Those who may close, reopen, repair and dismiss. One has to have a token.
  members: List<Member>,
  joins: List<Join> = [],
  grades: List<Name>,  // From best to worst.
  table: List<Row>,
}

pub data Member is Json { name: Name, kind: Name, faces: List<Face> }

pub data Face is Json { name: Name, width: Side, height: Side }

// Two faces meet along these edges. The first cell of one touches the first of the other, and so
// on.
pub type Join = (Edge, Edge)

// A stretch of one row or column. It can be in the middle of a face, where another member abuts.
// It has two cells or more, unless it's an end of a face that's one cell high or wide.
pub data Edge is Json { face: Name, from: (Coordinate, Coordinate), to: (Coordinate, Coordinate) }

pub type Percent = Int where 0 <= it <= 100

// A row of the grading table. Each number is the least that it applies to.
pub data Row is Json {
  kind: Name? = none,  // It applies to every kind of member if this is left out.
  damage: Damage,
  severity: Severity = 1,
  size: Size = 1,
  percent: Percent = 0,
  grade: Name,
}

// What's wrong with the file, in words for whoever wrote it.
pub data Mistake { reason: Text }
