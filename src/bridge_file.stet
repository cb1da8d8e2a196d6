// The file in which the railway describes a bridge, as it's written. bridge.stet checks that its
// parts fit together.
import json { Json }
import ./grid { Side }
import ./names { Name }

pub data BridgeFile is Json { name: Name, members: List<Member> }

pub data Member is Json { name: Name, kind: Name, faces: List<Face> }

pub data Face is Json { name: Name, width: Side, height: Side }

// What's wrong with the file, in words for whoever wrote it.
pub data Mistake { reason: Text }
