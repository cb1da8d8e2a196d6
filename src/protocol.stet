// Parses a line into a request. README.md lists the commands.
import ./entries { Entry, Finding, Severity }
import ./grid { Area, Coordinate, Point }
import ./names { Name }
import ./rejection { Rejection }

pub type Request = write(Write) | entries(inspection: Int) | bridge | sheet | watch

pub type Write =
  | record(inspection: Int, label: Name, entry: Entry)
  | withdraw(inspection: Int, label: Name)
  | close(inspection: Int)
  | reopen(inspection: Int)

pub fn parse(line: [u8]) -> Request {
  text = line.utf8() else fail Rejection.unknown
  words = text.words().list()
  match words[..] {
    ["CHECK", _, _, _, _, ..] => parse_record(words, :check(words[4..].map(parse_area)))
    ["CRACK", _, _, _, severity, _, ..] =>
      parse_record(words, :crack(parse_severity(severity), words[5..].map(parse_point)))
    ["RUST", _, _, _, severity, _, ..] =>
      parse_record(words, :rust(parse_severity(severity), words[5..].map(parse_area)))
    ["REPAIR", _, _, _, _, ..] =>
      parse_record(words, :resolution(:repair, words[4..].map(parse_area)))
    ["DISMISS", _, _, _, _, ..] =>
      parse_record(words, :resolution(:dismissal, words[4..].map(parse_area)))
    ["WITHDRAW", inspection, label] =>
      :write(:withdraw(parse_number(inspection), parse_name(label)))
    ["CLOSE", inspection] => :write(:close(parse_number(inspection)))
    ["REOPEN", inspection] => :write(:reopen(parse_number(inspection)))
    ["ENTRIES", inspection] => :entries(parse_number(inspection))
    ["BRIDGE"] => :bridge
    ["SHEET"] => :sheet
    ["WATCH"] => :watch
    ["CHECK" | "CRACK" | "RUST" | "REPAIR" | "DISMISS", ..] => fail Rejection.bad
    ["WITHDRAW" | "CLOSE" | "REOPEN", ..] => fail Rejection.bad
    ["ENTRIES" | "BRIDGE" | "SHEET" | "WATCH", ..] => fail Rejection.bad
    else => fail Rejection.unknown
  }
}

// Each command that records an entry continues with an inspection, a label and a face.
fn parse_record(words: [Str], take finding: Finding) -> Request {
  entry = Entry { face: parse_name(words[3]), finding }
  :write(:record(parse_number(words[1]), parse_name(words[2]), entry))
}

fn parse_number(word: Str) -> Int { word.parse_digits(10) else fail Rejection.bad }

fn parse_name(word: Str) -> Name { Name.of(word) else fail Rejection.bad }

fn parse_severity(word: Str) -> Severity { Severity.of(parse_number(word)) else fail Rejection.bad }

fn parse_coordinate(word: Str) -> Coordinate {
  Coordinate.of(parse_number(word)) else fail Rejection.bad
}

// Reads "3,4".
fn parse_point(word: Str) -> Point {
  (x, y) = word.cut(',')
  Point { x: parse_coordinate(x), y: parse_coordinate(y else fail Rejection.bad) }
}

// Reads two opposite corners, as in "3,4:5,9", or a single cell.
fn parse_area(word: Str) -> Area {
  (corner, opposite) = word.cut(':')
  Area.between(parse_point(corner), parse_point(opposite else corner))
}
