// Runs the real main on a simulated network, disk and clock. The tests in scenes/ use these helpers
// too.
import server/scenarios { checkpoint, close, send_sigterm, start, wait, write_bytes, write_file }
import ./samples { checks_of_every_face, footbridge_json, mill_lane, mill_lane_json, Tablet }

with scenarios

pub const inspectors: List<Str> = ["ann", "bob", "cy"]

fn token_of(inspector: Str) -> Text { "{inspector}-0123456789abcdef" }

// The setting that gives each of these inspectors a token.
fn tokens_for(names: [Str]) -> Text {
  "TOKENS=" + names.map(name => "{name}:{token_of(name)}").join(",")
}

// Runs a server on this bridge's file. Each inspector is signed in, on a connection of that name.
pub fn with_server(file: Str, scenario: fn()) {
  tokens = tokens_for(inspectors)
  settings: List<Str> = ["--listen", "127.0.0.1:8090", "--bridge", "bridge.json", tokens]
  scenarios.run(main, settings: settings, files: [("bridge.json", file.bytes)], () => {
    for inspector in inspectors { sign_in(inspector) }
    scenario()
  })
}

// Stops the server if it's running, and starts it on this bridge's file and the same data. Returns
// whether it accepted the file, in which case those who have tokens are signed in again.
pub fn restart_on(file: Str, with_tokens: [Str] = inspectors) -> Bool {
  write_file("bridge.json", file)
  since = checkpoint()
  start([tokens_for(with_tokens)])
  failures = since.exit_codes().filter(code => code != 0)
  if not failures.is_empty() {
    expect failures == [2]
    return false
  }

  for inspector in with_tokens { sign_in_again(inspector) }
  true
}

// Runs on Mill Lane, whose first inspection checked everything and found one crack.
pub fn with_old_crack(scenario: fn()) {
  with_server(mill_lane_json, () => {
    expect send("ann", "CRACK 1 k web 4 2,0 8,0") == "OK 1"
    check_mill_lane(1)
    expect send("ann", "CLOSE 1") == "OK 5"
    scenario()
  })
}

pub fn check_mill_lane(inspection: Int) {
  for check in checks_of_every_face(mill_lane(), inspection) {
    expect send("ann", check).starts_with("OK ")
  }
}

// Sends a request on the named connection, which stays open. Returns all that arrives, which is
// nothing if there's no reply.
pub fn send(connection: Str, request: Str) -> Text {
  write_bytes(connection, "{request}\n", 10s).bytes().utf8_lossy().trim_end()
}

pub fn receive(connection: Str) -> Text {
  write_bytes(connection, "", 1s).bytes().utf8_lossy().trim_end()
}

fn sign_in(inspector: Str) {
  expect send(inspector, "HELLO {token_of(inspector)}").starts_with("OK {inspector} ")
}

pub fn sign_in_again(inspector: Str) {
  close(inspector)
  sign_in(inspector)
}

// Returns the sorted lines that a tablet shows after it has received all this.
pub fn shown_after(received: Str) -> List<Text> {
  var tablet = Tablet {}
  tablet.receive(received.lines().map(line => Text(line)))
  tablet.shown()
}

// ## Signing in, and plain requests

test "nothing runs until a tablet has signed in" {
  with_server(footbridge_json, () => {
    for (first_line, refusal) in [("HELLO guess", "token"), ("CHECK 1 a stem 0,0", "hello")] {
      reply = write_bytes(refusal, "{first_line}\nCHECK 1 b stem 0,0\n", 1s)
      expect reply.bytes() == "ERR {refusal}\n" and reply.is_closed()
    }

    expect send("late", "HELLO ann-0123456789abcdef") == "OK ann 1"
    expect send("late", "CHECK 1 c stem 0,0") == "OK 1"
  })
}

test "a bad request is told why, and changes nothing" {
  with_server(footbridge_json, () => {
    for (request, rejection) in [
      ("CHECK 1 a stem", "bad"),
      ("CHECK one a stem 0,0", "bad"),
      ("CHECK 1 a,b stem 0,0", "bad"),
      ("CHECK 1 a stem 0", "bad"),
      ("CHECK 1 a stem 0,0:", "bad"),
      ("CHECK 1 a stem -1,0", "bad"),
      ("CHECK 1 a stem 0,99999999999999999999", "bad"),
      ("CRACK 1 a stem 3", "bad"),
      ("CRACK 1 a stem 0 0,0", "bad"),
      ("CRACK 1 a stem 3 0,0:1,1", "bad"),
      ("RUST 1 a stem 6 0,0", "bad"),
      ("REPAIR 1 a stem", "bad"),
      ("DISMISS 1 a stem", "bad"),
      ("DISMISS 1 a stem 3 0,0", "bad"),
      ("ENTRIES", "bad"),
      ("CRACK 1 a stem 3 0,0 8,0 1,1", "outside"),
      ("RUST 1 a foot 3 0,0:0,2", "outside"),
      ("CHECK 1 a deck 0,0", "face"),
      ("CHECK 1 a stem 0,0 0,0:8,3", "outside"),
      ("CHECK 1 a stem 0,4", "outside"),
      ("CHECK 2 a stem 0,0", "closed"),
      ("REPAIR 1 a deck 0,0", "face"),
      ("REPAIR 1 a stem 0,0", "uncracked"),
    ] {
      expect send("ann", request) == "ERR {rejection}"
    }

    expect send("ann", "CHECK 1 a stem 0,0") == "OK 1"
  })
}

test "a label begins with a letter or digit, and a withdrawal that comes first doesn't stop its entry" {
  with_server(mill_lane_json, () => {
    for label in ["-a", "_a"] { expect send("ann", "CHECK 1 {label} side 0,0") == "ERR bad" }
    expect send("ann", "WITHDRAW 1 a-") == "ERR missing"
    expect send("ann", "CHECK 1 a- side 0,0:5,1") == "OK 1"
    expect send("ann", "SHEET")
      .lines()
      .has("MEMBER beam sound grade=A checked=12/12 trend=new was=-")
  })
}

test "a line that isn't a command, or is too long, closes the connection" {
  with_server(footbridge_json, () => {
    for (line, refusal) in [(Text("EAT pears"), "unknown"), ("x".repeat(5_000), "long")] {
      reply = write_bytes("ann", "{line}\nCHECK 1 a stem 0,0\n", 1s)
      expect reply.bytes() == "ERR {refusal}\n" and reply.is_closed()
      sign_in_again("ann")
    }
  })
}

test "a quiet tablet stays connected, but doesn't hold up a shutdown" {
  with_server(footbridge_json, () => {
    wait(3h, jumps: 5)
    expect send("ann", "CHECK 1 a stem 0,0") == "OK 1"
    expect send("ann", "WATCH").starts_with("OK ")

    since = checkpoint()
    send_sigterm()
    expect since.exit_codes() == [0]
    expect checkpoint().at - since.at < 1_000
  })
}

test "a tablet can ask for the drawings" {
  with_server(footbridge_json, () => {
    expect send("ann", "BRIDGE") == """
      OK 4
      BRIDGE footbridge grades=A,B,C,D
      FACE stem 8x4 member=truss kind=main
      FACE foot 8x2 member=truss kind=main
      FACE rib 5x3 member=brace kind=cross
      """
  })
}

test "inspectors can read back their own entries" {
  with_server(footbridge_json, () => {
    expect send("ann", "RUST 1 r foot 2 3,1:0,0 7,1") == "OK 1"
    expect send("ann", "CRACK 1 k stem 3 4,0 6,3") == "OK 2"
    expect send("bob", "CHECK 1 k stem 0,0:7,3") == "OK 3"

    expect send("ann", "ENTRIES 1") == "OK 2\nCRACK 1 k stem 3 4,0 6,3\nRUST 1 r foot 2 0,0:3,1 7,1"
    expect send("bob", "ENTRIES 1") == "OK 1\nCHECK 1 k stem 0,0:7,3"
    expect send("bob", "ENTRIES 2") == "OK 0"
  })
}

test "inspectors can withdraw only their own entries, and a retry can't bring one back" {
  with_server(footbridge_json, () => {
    expect send("ann", "CRACK 1 k stem 3 4,0 4,3") == "OK 1"
    expect send("bob", "CRACK 1 k stem 2 4,0 4,3") == "OK 2"
    expect send("cy", "WITHDRAW 1 k") == "ERR missing"
    expect send("ann", "WITHDRAW 2 k") == "ERR closed"

    for _ in 0..2 { expect send("ann", "WITHDRAW 1 k") == "OK 3" }
    expect send("ann", "CRACK 1 k stem 3 4,0 4,3") == "ERR withdrawn"
    expect send("ann", "ENTRIES 1") == "OK 0"
    expect send("bob", "ENTRIES 1") == "OK 1\nCRACK 1 k stem 2 4,0 4,3"
  })
}

test "one inspector's sheet shows what another has drawn" {
  with_server(footbridge_json, () => {
    expect send("ann", "CRACK 1 k rib 3 1,2 3,2") == "OK 1"
    expect send("bob", "SHEET").ends_with("\nROW rib 2 crack=?ccc? rust=?????")
  })
}
