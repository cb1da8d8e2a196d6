// What an inspector records on a face.
import ./bridge { Face }
import ./grid { Area }
import ./names { Name }

// A check says that the inspector examined those areas, and drew all the damage found there.
pub type Finding = check(areas: List<Area>)

pub data Entry { face: Name, finding: Finding }

pub fn Finding.fits(self, face: Face) -> Bool {
  match self {
    :check(areas) => areas.all(area => face.has(area.last))
  }
}
