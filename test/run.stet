// Runs the built server on the largest bridges that it allows, with real sockets and a real disk.
//
// This starts in an empty folder, with the program's path in PROGRAM and a free port in PORT.
import exec
import io
import net
import settings
import unix

const inspector_count = 8

const bridge_json = """
  \{
    "name": "largest",
    "leads": ["i0"],
    "members": [
      \{"name": "deck", "kind": "slab", "faces": [\{"name": "top", "width": 1000, "height": 1000}]}
    ],
    "grades": ["A", "B", "C"],
    "table": [
      \{"damage": "rust", "grade": "B"},
      \{"damage": "crack", "grade": "B"},
      \{"damage": "rust", "percent": 50, "grade": "C"}
    ]
  }
  """

type Tablet { socket: net.Conn, input: List<u8> = [], taken: Size = 0 }

fn token_of(inspector: Int) -> Text { "token-0123456789abcdef-{inspector}" }

fn Tablet.new(port: net.Port, inspector: Int) -> Tablet {
  var tablet = Tablet { socket: net.connect("127.0.0.1", port) }
  _ = tablet.ask("HELLO {token_of(inspector)}")
  tablet
}

fn Tablet.read_line(edit self) -> Text {
  loop {
    if @input[@taken..].find('\n') is some(size) {
      line = @input[@taken..@taken + size].utf8_lossy()
      @taken += size + 1
      return line
    }

    @input.remove_range(0, @taken)
    @taken = 0
    @input.extend(@socket.next() else panic("the server hung up"))
  }
}

// Returns what follows "OK".
fn Tablet.ask(edit self, request: Str) -> Text {
  @socket.add("{request}\n".bytes)
  reply = @read_line()
  reply.strip_prefix("OK ") else panic("{request.first_bytes(40)} got {reply}")
}

fn Tablet.read_lines(edit self, count: Str) -> List<Text> {
  List.filled_by(count.to_int() else panic("{count} isn't a count"), _ => @read_line())
}

fn Tablet.list(edit self, request: Str) -> List<Text> {
  count = @ask(request)
  @read_lines(count)
}

fn expect_line(lines: [Text], expected: Str) {
  if not lines.has(expected) { panic("no line says {expected}") }
}

// Everyone uses all of their quota, on one patch of rust that covers the bridge.
fn cover_with_rust(edit tablets: List<Tablet>) {
  for i, edit tablet in tablets {
    _ = tablet.ask("CHECK 1 all top 0,0:999,999")
    for coat in 0..3 { _ = tablet.ask("RUST 1 r{coat} top {1 + i % 4} 0,0:999,999") }
  }

  sheet = tablets[0].list("SHEET")
  expect_line(sheet, "MEMBER deck damaged grade=C checked=1000000/1000000 trend=new was=-")
  expect_line(
    sheet,
    "DEFECT rust@top:0,0 severity=4 size=1000000 at=top:0,0:999,999 by=i0,i1,i2,i3,i4,i5,i6,i7 trend=new was=-",
  )
}

// The rust breaks up into as many separate defects as will fit, while a tablet watches.
fn scatter_rust(edit drawer: Tablet, edit watcher: Tablet) {
  _ = watcher.list("WATCH")
  _ = drawer.ask("CHECK 2 all top 0,0:999,999")
  var revision = ""
  for y in 0..1_000 by 2 {
    cells = List.filled_by(500, i => "{2 * i},{y}")
    revision = drawer.ask("RUST 2 r{y} top 1 {cells.join(" ")}")
  }

  sheet = drawer.list("SHEET")
  expect_line(sheet, "MEMBER deck damaged grade=B checked=1000000/1000000 trend=improved was=C")
  if sheet.count(line => line.starts_with("DEFECT ")) != 250_000 { panic("defects are missing") }
  if drawer.list("ENTRIES 2").size != 501 { panic("entries are missing") }

  // The watcher hasn't been reading, which mustn't have held anyone up. Now it catches up.
  loop {
    heading = watcher.read_line()
    update = watcher.read_lines(heading.trim_prefix("UPDATE "))
    if update[0] == "INSPECTION 2 revision={revision}" { return }
  }
}

// Both the old damage that comes back and the damage that it replaces reach all over the bridge.
fn close_and_reopen(edit lead: Tablet) {
  before = lead.list("SHEET")
  _ = lead.ask("CLOSE 2")
  revision = lead.ask("REOPEN 2")

  after = lead.list("SHEET")
  expect_line(after, "INSPECTION 2 revision={revision}")
  if after[1..] != before[1..] { panic("the reopened sheet isn't as it was") }
}

// Cracks cross the whole bridge, and are then redrawn a row lower. One stops short and turns down.
fn move_cracks(edit tablet: Tablet) {
  _ = tablet.ask("CHECK 3 all top 0,0:999,999")
  for y in 0..1_000 by 4 { _ = tablet.ask("CRACK 3 k{y} top 2 0,{y} 999,{y}") }
  _ = tablet.ask("CLOSE 3")

  _ = tablet.ask("CHECK 4 all top 0,0:999,999")
  _ = tablet.ask("CRACK 4 turned top 2 0,1 500,1 500,2")
  _ = tablet.ask("REPAIR 4 rest top 502,0:999,0")
  for y in 5..1_000 by 4 { _ = tablet.ask("CRACK 4 k{y} top 2 0,{y} 999,{y}") }

  sheet = tablet.list("SHEET")
  expect_line(
    sheet,
    "DEFECT crack@top:0,1 severity=2 size=502 at=top:0,1:500,2 by=i0 trend=worse was=2/1000",
  )
  if sheet.count(line => line.ends_with(" trend=same was=2/1000")) != 249 {
    panic("a crack that only moved a row isn't the same")
  }
}

// A blanket check misses all those cracks. Then repairs cover nearly all the area that a lead's
// quota allows.
fn repair_cracks(edit lead: Tablet, edit checker: Tablet) {
  _ = checker.ask("CHECK 5 all top 0,0:999,999")
  missed = checker.list("SHEET")
  expect_line(
    missed,
    "MISSED crack@top:0,1 severity=2 size=502 at=top:0,1:500,2 look=top:0,1:500,2",
  )
  if missed.count(line => line.starts_with("MISSED ")) != 250 { panic("a crack isn't missed") }

  for i in 0..3 { _ = lead.ask("REPAIR 5 all{i} top 0,0:999,999") }
  for i in 3..1_000 { _ = lead.ask("REPAIR 5 w{i} top {i},0:{i},999") }

  sheet = lead.list("SHEET")
  expect_line(sheet, "MEMBER deck sound grade=A checked=1000000/1000000 trend=improved was=B")

  // The last inspection's repair is clear too.
  if sheet.count(line => line.ends_with(" state=clear")) != 1_001 { panic("a repair isn't clear") }

  _ = lead.ask("CLOSE 5")
  expect_line(lead.list("SHEET"), "REPAIR 5/i0/all0 at=top:0,0:999,999 state=unchecked")
}

// As many faces as a bridge may have, each one cell high, and spliced end to end.
const edge_count = 10_000

fn spliced_json() -> Text {
  faces = List.filled_by(edge_count, i => "\{\"name\": \"e{i}\", \"width\": 100, \"height\": 1}")
  joins = List.filled_by(edge_count - 1, i => "[{end_json(i, 99)}, {end_json(i + 1, 0)}]")
  bridge_json
    .replace(`{"name": "top", "width": 1000, "height": 1000}`, faces.join(","))
    .replace(`"grades"`, "\"joins\": [{joins.join(",")}], \"grades\"")
}

fn end_json(face: Int, x: Int) -> Text {
  "\{\"face\": \"e{face}\", \"from\": [{x}, 0], \"to\": [{x}, 0]}"
}

// One crack runs along all of them. Then the first is repaired, and the crack goes on beside it.
fn crack_every_edge(edit lead: Tablet) {
  for batch in 0..edge_count by 100 {
    for i in batch..batch + 100 { lead.socket.add("CRACK 1 k{i} e{i} 2 0,0 99,0\n".bytes) }
    if not lead.read_lines("100").all(reply => reply.starts_with("OK ")) { panic("a mark failed") }
  }

  if not lead.list("SHEET")[2].starts_with("DEFECT crack@e0:0,0 severity=2 size=1000000 ") {
    panic("the crack isn't whole")
  }

  for request in ["CLOSE 1", "REPAIR 2 w e0 0,0:99,0", "CHECK 2 c e0 0,0:99,0", "CLOSE 2"] {
    _ = lead.ask(request)
  }

  expect_line(lead.list("SHEET"), "REPAIR 2/i0/w at=e0:0,0:99,0 state=cracked")
}

// Runs the server on this bridge, with its data in this folder.
fn start_server(data: Str, bridge: Str, port: net.Port) -> exec.Child {
  program = Env.get("PROGRAM") else panic("PROGRAM isn't set")
  io.save("bridge.json", bridge)
  tokens = List.filled_by(inspector_count, i => "i{i}:{token_of(i)}").join(",")
  command = exec.any_program(program, [
    "--listen",
    "127.0.0.1:{port}",
    "--bridge",
    "bridge.json",
    "--data",
    data,
  ])
  :started(server) = exec.start(command, exec.Start {
    output: :pipe,
    error: :inherit,
    env: [exec.Variable { name: "TOKENS", value: tokens }],
  }) else panic("the server didn't start")

  if Exec.stream(server, :output)?.next() is none { panic("the server didn't start") }
  server
}

fn stop_server(take server: exec.Child) {
  // On Windows, :term is a kill.
  stopped = exec.stop(server, :term, 10s)
  if stopped is not :exited(0) and Process.system() is not :windows {
    panic("the server didn't stop cleanly")
  }
}

fn main() {
  port = settings.port("PORT") else panic("PORT isn't set")
  server = start_server("slab", bridge_json, port)
  var tablets = List.filled_by(inspector_count, i => Tablet(port, i))
  cover_with_rust(edit tablets)
  _ = tablets[0].ask("CLOSE 1")
  scatter_rust(edit tablets[0], edit tablets[1])
  close_and_reopen(edit tablets[0])
  _ = tablets[0].ask("CLOSE 2")
  move_cracks(edit tablets[0])
  _ = tablets[0].ask("CLOSE 4")
  repair_cracks(edit tablets[0], edit tablets[2])
  stop_server(server)

  spliced = start_server("spliced", spliced_json(), port)
  var lead = Tablet(port, 0)
  crack_every_edge(edit lead)
  stop_server(spliced)
}
