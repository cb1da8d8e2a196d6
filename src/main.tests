// These tests run the real main on a simulated network, disk and clock.
import json
import tasks
import server/scenarios {
  checkpoint, close, power_loss, send_sigterm, set_disk_fault, start, wait, write_bytes, write_file,
}
import ./samples {
  checks_of_every_face, footbridge_json, mill_lane, mill_lane_json, spliced_file, Tablet,
}

with scenarios

const inspectors: List<Str> = ["ann", "bob", "cy"]

fn token_of(inspector: Str) -> Text { "{inspector}-0123456789abcdef" }

// The setting that gives each of these inspectors a token.
fn tokens_for(names: [Str]) -> Text {
  "TOKENS=" + names.map(name => "{name}:{token_of(name)}").join(",")
}

// Runs a server on this bridge's file. Each inspector is signed in, on a connection of that name.
fn with_server(file: Str, scenario: fn()) {
  tokens = tokens_for(inspectors)
  settings: List<Str> = ["--listen", "127.0.0.1:8090", "--bridge", "bridge.json", tokens]
  scenarios.run(main, settings: settings, files: [("bridge.json", file.bytes)], () => {
    for inspector in inspectors { sign_in(inspector) }
    scenario()
  })
}

// Stops the server if it's running, and starts it on this bridge's file and the same data. Returns
// whether it accepted the file, in which case the inspectors are signed in again.
fn restart_on(file: Str) -> Bool {
  write_file("bridge.json", file)
  since = checkpoint()
  start([])
  failures = since.exit_codes().filter(code => code != 0)
  if not failures.is_empty() {
    expect failures == [2]
    return false
  }

  for inspector in inspectors { sign_in_again(inspector) }
  true
}

// Runs on Mill Lane, whose first inspection checked everything and found one crack.
fn with_old_crack(scenario: fn()) {
  with_server(mill_lane_json, () => {
    expect send("ann", "CRACK 1 k web 4 2,0 8,0") == "OK 1"
    check_mill_lane(1)
    expect send("ann", "CLOSE 1") == "OK 5"
    scenario()
  })
}

fn check_mill_lane(inspection: Int) {
  for check in checks_of_every_face(mill_lane(), inspection) {
    expect send("ann", check).starts_with("OK ")
  }
}

// Sends a request on the named connection, which stays open. Returns all that arrives, which is
// nothing if there's no reply.
fn send(connection: Str, request: Str) -> Text {
  write_bytes(connection, "{request}\n", 10s).bytes().utf8_lossy().trim_end()
}

fn receive(connection: Str) -> Text {
  write_bytes(connection, "", 1s).bytes().utf8_lossy().trim_end()
}

fn sign_in(inspector: Str) {
  expect send(inspector, "HELLO {token_of(inspector)}").starts_with("OK {inspector} ")
}

fn sign_in_again(inspector: Str) {
  close(inspector)
  sign_in(inspector)
}

// Returns the sorted lines that a tablet shows after it has received all this.
fn shown_after(received: Str) -> List<Text> {
  var tablet = Tablet {}
  tablet.receive(received.lines().map(line => Text(line)))
  tablet.shown()
}

test "nothing runs until a tablet has signed in" {
  with_server(footbridge_json, () => {
    for (first_line, refusal) in [("HELLO guess", "token"), ("CHECK 1 a stem 0,0", "hello")] {
      reply = write_bytes(refusal, "{first_line}\nCHECK 1 b stem 0,0\n", 1s)
      expect reply.bytes() == "ERR {refusal}\n" and reply.is_closed()
    }

    expect send("late", "HELLO ann-0123456789abcdef") == "OK ann 1"
    expect send("late", "CHECK 1 c stem 0,0") == "OK 1"
  })
}

test "a bad request is told why, and changes nothing" {
  with_server(footbridge_json, () => {
    for (request, rejection) in [
      ("CHECK 1 a stem", "bad"),
      ("CHECK one a stem 0,0", "bad"),
      ("CHECK 1 a,b stem 0,0", "bad"),
      ("CHECK 1 a stem 0", "bad"),
      ("CHECK 1 a stem 0,0:", "bad"),
      ("CHECK 1 a stem -1,0", "bad"),
      ("CHECK 1 a stem 0,99999999999999999999", "bad"),
      ("CRACK 1 a stem 3", "bad"),
      ("CRACK 1 a stem 0 0,0", "bad"),
      ("CRACK 1 a stem 3 0,0:1,1", "bad"),
      ("RUST 1 a stem 6 0,0", "bad"),
      ("REPAIR 1 a stem", "bad"),
      ("DISMISS 1 a stem", "bad"),
      ("DISMISS 1 a stem 3 0,0", "bad"),
      ("ENTRIES", "bad"),
      ("CRACK 1 a stem 3 0,0 8,0 1,1", "outside"),
      ("RUST 1 a foot 3 0,0:0,2", "outside"),
      ("CHECK 1 a deck 0,0", "face"),
      ("CHECK 1 a stem 0,0 0,0:8,3", "outside"),
      ("CHECK 1 a stem 0,4", "outside"),
      ("CHECK 2 a stem 0,0", "closed"),
      ("REPAIR 1 a deck 0,0", "face"),
      ("REPAIR 1 a stem 0,0", "uncracked"),
    ] {
      expect send("ann", request) == "ERR {rejection}"
    }

    expect send("ann", "CHECK 1 a stem 0,0") == "OK 1"
  })
}

test "a line that isn't a command, or is too long, closes the connection" {
  with_server(footbridge_json, () => {
    for (line, refusal) in [(Text("EAT pears"), "unknown"), ("x".repeat(5_000), "long")] {
      reply = write_bytes("ann", "{line}\nCHECK 1 a stem 0,0\n", 1s)
      expect reply.bytes() == "ERR {refusal}\n" and reply.is_closed()
      sign_in_again("ann")
    }
  })
}

test "a confirmed entry survives a power failure, and sending it again is harmless" {
  with_server(footbridge_json, () => {
    expect send("ann", "CHECK 1 a stem 0,0:3,2") == "OK 1"

    power_loss()
    start([])
    for inspector in inspectors { sign_in_again(inspector) }
    expect send("ann", "CHECK 1 a stem 0,0:1,1") == "ERR exists"
    expect send("ann", "CHECK 1 a stem 0,0:3,2") == "OK 1"
    expect send("bob", "CHECK 1 a stem 0,0:1,1") == "OK 2"
  })
}

test "a quiet tablet stays connected, but doesn't hold up a shutdown" {
  with_server(footbridge_json, () => {
    wait(3h, jumps: 5)
    expect send("ann", "CHECK 1 a stem 0,0") == "OK 1"
    expect send("ann", "WATCH").starts_with("OK ")

    since = checkpoint()
    send_sigterm()
    expect since.exit_codes() == [0]
    expect checkpoint().at - since.at < 1_000
  })
}

test "a tablet can ask for the drawings" {
  with_server(footbridge_json, () => {
    expect send("ann", "BRIDGE") == """
      OK 4
      BRIDGE footbridge grades=A,B,C,D
      FACE stem 8x4 member=truss kind=main
      FACE foot 8x2 member=truss kind=main
      FACE rib 5x3 member=brace kind=cross
      """
  })
}

test "the bridge's file can be edited, but not so that saved inspections would be misread" {
  (from, to, is_allowed) = each(
    (`"width": 5`, `"width": 6`, true),
    (`"height": 4`, `"height": 5`, false),
    (`"stem"`, `"plate"`, false),
    ("footbridge", "canal", false),
    (`"D"`, `"E"`, true),
    (`"C"`, `"E"`, false),
  )
  edited = footbridge_json.replace(from, to)
  with_server(footbridge_json, () => {
    expect send("ann", "CRACK 1 a stem 1 0,0\nCLOSE 1") == "OK 1\nOK 2"
    expect restart_on(edited) == is_allowed
    if not is_allowed { return }

    expect send("ann", "SHEET").contains("\nROW stem 0 crack=a??????? ")
  })
}

test "the server starts with a join of one cell only if it's between the ends of two narrow faces" {
  (splice, is_allowed) = each(
    ("e1 5,0 5,0  e2 0,0 0,0", true),
    ("e1 4,0 4,0  e2 0,0 0,0", false),
    ("e1 5,0 5,0  f2 0,0 0,0", false),
  )
  edited = json.encode(spliced_file(splice))
  with_server(footbridge_json, () => { expect restart_on(edited) == is_allowed })
}

test "the last inspection's damage and grades keep their places when the file is rearranged" {
  post = `{"name": "post", "kind": "cross", "faces": [{"name": "front", "width": 3, "height": 1}]}`
  edited = footbridge_json
    .replace(`"members": [`, `"members": [` + post + ",")
    .replace(`["A", "B"`, `["A", "A2", "B"`)
  with_server(footbridge_json, () => {
    expect send("ann", "CRACK 1 k foot 2 1,1 2,1\nRUST 1 r rib 3 0,2\nCLOSE 1")
      == "OK 1\nOK 2\nOK 3"
    before = send("ann", "SHEET").lines()
    expect before.has("MEMBER brace damaged grade=B? checked=0/15 trend=unchecked was=B")
    expect restart_on(edited)

    after = send("ann", "SHEET").lines()
    expect before[1..].all(line => after.has(line))
    expect after[1..].filter(line => not before.has(line)) == [
      "MEMBER post unchecked grade=? checked=0/3 trend=unchecked was=-",
      "ROW front 0 crack=??? rust=???",
    ]
  })
}

test "inspectors can read back their own entries" {
  with_server(footbridge_json, () => {
    expect send("ann", "RUST 1 r foot 2 3,1:0,0 7,1") == "OK 1"
    expect send("ann", "CRACK 1 k stem 3 4,0 6,3") == "OK 2"
    expect send("bob", "CHECK 1 k stem 0,0:7,3") == "OK 3"

    expect send("ann", "ENTRIES 1") == "OK 2\nCRACK 1 k stem 3 4,0 6,3\nRUST 1 r foot 2 0,0:3,1 7,1"
    expect send("bob", "ENTRIES 1") == "OK 1\nCHECK 1 k stem 0,0:7,3"
    expect send("bob", "ENTRIES 2") == "OK 0"
  })
}

test "inspectors can withdraw only their own entries, and a retry can't bring one back" {
  with_server(footbridge_json, () => {
    expect send("ann", "CRACK 1 k stem 3 4,0 4,3") == "OK 1"
    expect send("bob", "CRACK 1 k stem 2 4,0 4,3") == "OK 2"
    expect send("cy", "WITHDRAW 1 k") == "ERR missing"
    expect send("ann", "WITHDRAW 2 k") == "ERR closed"

    for _ in 0..2 { expect send("ann", "WITHDRAW 1 k") == "OK 3" }
    expect send("ann", "CRACK 1 k stem 3 4,0 4,3") == "ERR withdrawn"
    expect send("ann", "ENTRIES 1") == "OK 0"
    expect send("bob", "ENTRIES 1") == "OK 1\nCRACK 1 k stem 2 4,0 4,3"
  })
}

test "one inspector's sheet shows what another has drawn" {
  with_server(footbridge_json, () => {
    expect send("ann", "CRACK 1 k rib 3 1,2 3,2") == "OK 1"
    expect send("bob", "SHEET").ends_with("\nROW rib 2 crack=?ccc? rust=?????")
  })
}

test "only a lead can close an inspection, which can then be read but not changed" {
  with_server(footbridge_json, () => {
    expect send("bob", "CRACK 1 k stem 3 0,0") == "OK 1"
    expect send("bob", "CLOSE 1") == "ERR forbidden"
    expect send("ann", "CLOSE 1") == "OK 2"

    expect send("ann", "CLOSE 1") == "ERR closed"
    expect send("bob", "CHECK 1 late stem 0,0") == "ERR closed"
    expect send("bob", "WITHDRAW 1 k") == "ERR closed"
    expect send("bob", "WITHDRAW 2 k") == "ERR missing"
    expect send("bob", "ENTRIES 1") == "OK 1\nCRACK 1 k stem 3 0,0"
    expect send("late", "HELLO cy-0123456789abcdef") == "OK cy 2"
  })
}

test "the server doesn't start if no lead has a token, and leaves the saved data alone" {
  edited = footbridge_json.replace(`["ann"]`, each("[]", `["anne"]`))
  with_server(footbridge_json, () => {
    expect send("ann", "CRACK 1 k stem 3 0,0") == "OK 1"
    sheet = send("ann", "SHEET")
    since = checkpoint()
    expect not restart_on(edited)
    expect since.was_logged("no lead has a token")

    expect restart_on(footbridge_json)
    expect send("bob", "SHEET") == sheet
  })
}

test "one lead with a token is enough" {
  with_server(mill_lane_json.replace(`["ann"]`, `["anne", "bob"]`), () => {
    expect send("bob", "CLOSE 1") == "OK 1"
  })
}

test "whoever the leads are, the server starts exactly when somebody could close an inspection" {
  names = inspectors + ["Ann", "an", "ann-0123456789abcdef"]
  leads = names.filter(_ => each(false, true)).map(name => Text(name))
  edited = footbridge_json.replace(`["ann"]`, json.encode(leads))
  with_server(footbridge_json, () => {
    if not restart_on(edited) {
      expect not inspectors.any(inspector => leads.has(inspector))
      return
    }

    expect inspectors.any(inspector => send(inspector, "CLOSE 1") == "OK 1")
  })
}

test "only a lead can repair or dismiss, and only an old crack" {
  with_old_crack(() => {
    for command in ["REPAIR", "DISMISS"] {
      expect send("bob", "{command} 2 w web 2,0:8,0") == "ERR forbidden"
      expect send("bob", "{command} 1 w deck 0,0") == "ERR forbidden"
      expect send("ann", "{command} 2 w web 2,1:8,2") == "ERR uncracked"
      expect send("ann", "{command} 2 w flange 2,0:8,0") == "ERR uncracked"
      expect send("ann", "{command} 2 w web 2,0:12,0") == "ERR outside"
      expect send("ann", "{command} 1 w web 2,0") == "ERR closed"
    }

    for _ in 0..2 { expect send("ann", "REPAIR 2 w web 8,0:2,0") == "OK 6" }
    expect send("ann", "DISMISS 2 w web 2,0:8,0") == "ERR exists"
    expect send("ann", "REPAIR 2 w web 0,2") == "ERR exists"
    expect send("ann", "ENTRIES 2") == "OK 1\nREPAIR 2 w web 2,0:8,0"

    expect send("bob", "WITHDRAW 2 w") == "ERR missing"
    expect send("ann", "WITHDRAW 2 w") == "OK 7"
    expect send("ann", "REPAIR 2 w web 2,0:8,0") == "ERR withdrawn"
    expect send("ann", "DISMISS 2 d web 0,2 8,0:9,1") == "OK 8"
    expect send("ann", "ENTRIES 2") == "OK 1\nDISMISS 2 d web 0,2 8,0:9,1"
  })
}

test "neither old rust nor a crack that was found in the open inspection can be repaired" {
  with_server(footbridge_json, () => {
    expect send("ann", "RUST 1 r rib 2 0,0\nCLOSE 1\nCRACK 2 k rib 2 1,0") == "OK 1\nOK 2\nOK 3"
    expect send("ann", "REPAIR 2 w rib 0,0:1,0") == "ERR uncracked"
    expect send("ann", "CLOSE 2\nREPAIR 3 w rib 0,0:1,0") == "OK 4\nOK 5"
  })
}

test "a watching tablet is sent the lines that change, and can still send requests" {
  with_server(footbridge_json, () => {
    sheet = send("bob", "SHEET")
    expect sheet.starts_with("OK 12\nINSPECTION 1 revision=0\n")
    expect send("bob", "WATCH") == sheet

    expect send("ann", "CRACK 1 k rib 3 1,2 2,2") == "OK 1"
    expect receive("bob") == """
      UPDATE 4
      INSPECTION 1 revision=1
      MEMBER brace damaged grade=C? checked=0/15 trend=unchecked was=-
      DEFECT crack@rib:1,2 severity=3 size=2 at=rib:1,2:2,2 by=ann trend=new was=-
      ROW rib 2 crack=?cc?? rust=?????
      """

    expect send("ann", "WITHDRAW 1 k") == "OK 2"
    expect receive("bob") == """
      UPDATE 4
      INSPECTION 1 revision=2
      MEMBER brace unchecked grade=? checked=0/15 trend=unchecked was=-
      ROW rib 2 crack=????? rust=?????
      DROP DEFECT crack@rib:1,2
      """

    expect send("bob", "CHECK 1 c stem 0,0")
      .starts_with("OK 3\nUPDATE 3\nINSPECTION 1 revision=3\n")
    expect receive("ann") == ""
  })
}

test "a watching tablet sees a crack get worse as an unchecked branch is drawn, until it's withdrawn" {
  with_server(mill_lane_json, () => {
    expect send("ann", "CRACK 1 k web 2 0,0 8,0 8,2\nCLOSE 1") == "OK 1\nOK 2"
    expect send("ann", "WATCH").starts_with("OK ")

    crack = "DEFECT crack@web:0,0 severity=2 size=11 at=web:0,0:8,2"
    expect send("bob", "CRACK 2 b web 1 4,0 4,2") == "OK 3"
    expect receive("ann").lines().has("{crack} by=bob trend=worse was=2/11")
    expect send("bob", "WITHDRAW 2 b") == "OK 4"
    expect receive("ann").lines().has("{crack} by=- trend=unchecked was=2/11")
  })
}

test "a watching tablet is told when a crack is missed, and when it's found" {
  with_old_crack(() => {
    missed = "MISSED crack@web:2,0 severity=4 size=7 at=web:2,0:8,0 look=web:6,0:8,0"
    expect send("cy", "WATCH").starts_with("OK ")
    expect send("ann", "CRACK 2 k web 2 2,0 4,0") == "OK 6"
    check_mill_lane(2)
    expect receive("cy").lines().has(missed)
    expect send("bob", "CRACK 2 k web 4 5,0 8,0") == "OK 10"
    expect receive("cy").lines().has("DROP MISSED crack@web:2,0")
    expect send("bob", "WITHDRAW 2 k") == "OK 11"
    expect receive("cy").lines().has(missed)
  })
}

test "a watching tablet sees a repair crack at a corner across a join, until that's withdrawn" {
  with_server(mill_lane_json, () => {
    expect send("ann", "CRACK 1 k web 4 2,2 4,2\nCLOSE 1\nREPAIR 2 w web 2,2:4,2")
      == "OK 1\nOK 2\nOK 3"
    check_mill_lane(2)

    repair = "REPAIR 2/ann/w at=web:2,2:4,2"
    expect send("bob", "WATCH").lines().has("{repair} state=clear")
    expect send("ann", "CRACK 2 k flange 2 5,0 5,1") == "OK 7"
    expect receive("bob").lines().has("{repair} state=cracked")
    expect send("ann", "WITHDRAW 2 k") == "OK 8"
    expect receive("bob").lines().has("{repair} state=clear")
  })
}

test "a repair stays on the sheet through closes and a restart, and shows a crack that comes back" {
  with_old_crack(() => {
    expect send("ann", "REPAIR 2 w17 web 2,0:8,1") == "OK 6"
    check_mill_lane(2)
    expect send("ann", "CLOSE 2") == "OK 10"
    expect restart_on(mill_lane_json)

    repair = "REPAIR 2/ann/w17 at=web:2,0:8,1"
    expect send("ann", "SHEET").lines().has("{repair} state=unchecked")

    crack = "crack@web:5,1 severity=1 size=2 at=web:5,1:6,1"
    expect send("ann", "CRACK 3 k web 1 5,1 6,1") == "OK 11"
    found = send("ann", "SHEET").lines()
    expect found.has("{repair} state=cracked")
    expect found.has("DEFECT {crack} by=ann trend=new was=-")

    expect send("ann", "CLOSE 3") == "OK 12"
    check_mill_lane(4)
    missed = send("ann", "SHEET").lines()
    expect missed.has("{repair} state=cracked")
    expect missed.has("MEMBER girder damaged grade=C? checked=58/60 trend=unchecked was=C")
    expect missed.has("MISSED {crack} look=web:5,1:6,1")
  })
}

test "reopening brings back the sheet from before the close, and closing again the one after it" {
  with_old_crack(() => {
    closed = send("ann", "SHEET")
    watched = send("bob", "WATCH")
    for _ in 0..2 { expect send("ann", "REOPEN 1") == "OK 6" }
    expect send("late", "HELLO bob-0123456789abcdef") == "OK bob 1"

    sheet = shown_after(send("ann", "SHEET"))
    expect shown_after("{watched}\n{receive("bob")}") == sheet
    for line in [
      "INSPECTION 1 revision=6",
      "MEMBER girder damaged grade=D checked=60/60 trend=new was=-",
      "MEMBER beam sound grade=A checked=12/12 trend=new was=-",
      "DEFECT crack@web:2,0 severity=4 size=7 at=web:2,0:8,0 by=ann trend=new was=-",
      "ROW web 0 crack=..4444444... rust=............",
    ] {
      expect sheet.has(line)
    }

    expect send("ann", "CLOSE 1") == "OK 7"
    expect send("ann", "SHEET") == closed.replace("revision=5", "revision=7")
    expect send("ann", "REOPEN 1\nCLOSE 1") == "OK 8\nOK 9"
    expect send("ann", "SHEET") == closed.replace("revision=5", "revision=9")
  })
}

test "a late mark is accepted once its inspection is reopened, through restarts" {
  with_old_crack(() => {
    expect restart_on(mill_lane_json)
    expect send("bob", "CRACK 1 j side 2 3,0 5,0") == "ERR closed"
    expect send("ann", "REOPEN 1") == "OK 6"
    expect restart_on(mill_lane_json)
    expect send("bob", "CRACK 1 j side 2 3,0 5,0") == "OK 7"
    expect send("ann", "CLOSE 1") == "OK 8"

    sheet = send("ann", "SHEET").lines()
    expect sheet.has("MEMBER beam damaged grade=C? checked=0/12 trend=unchecked was=C")
    expect sheet.has(
      "DEFECT crack@side:3,0 severity=2 size=3 at=side:3,0:5,0 by=- trend=unchecked was=2/3"
    )
  })
}

test "no damage or grade is left over from a close that was undone" {
  with_old_crack(() => {
    expect send("ann", "REOPEN 1\nWITHDRAW 1 k\nWITHDRAW 1 c1\nCLOSE 1") == "OK 6\nOK 7\nOK 8\nOK 9"
    sheet = send("ann", "SHEET").lines()
    expect not sheet.any(line => line.starts_with("DEFECT "))
    expect sheet.has("MEMBER girder unchecked grade=? checked=0/60 trend=unchecked was=-")
    expect sheet.has("MEMBER beam unchecked grade=? checked=0/12 trend=unchecked was=A")
  })
}

test "a reopened inspection has its old cracks and its dismissals back" {
  with_old_crack(() => {
    expect send("ann", "DISMISS 2 d web 2,0:8,0") == "OK 6"
    check_mill_lane(2)
    expect send("ann", "CLOSE 2\nREOPEN 2") == "OK 10\nOK 11"

    crack = "crack@web:2,0 severity=4 size=7 at=web:2,0:8,0"
    reopened = send("ann", "SHEET").lines()
    expect reopened.has("INSPECTION 2 revision=11")
    expect reopened.has("MEMBER girder sound grade=A checked=60/60 trend=improved was=D")
    expect reopened.has("GONE {crack}")
    expect reopened.has("DISMISS 2/ann/d at=web:2,0:8,0 state=clear")

    expect send("ann", "WITHDRAW 2 d") == "OK 12"
    missed = send("ann", "SHEET").lines()
    expect missed.has("MISSED {crack} look=web:2,0:8,0")
    expect missed.has("MEMBER girder damaged grade=D? checked=53/60 trend=unchecked was=D")

    expect send("ann", "REPAIR 2 w web 2,0:8,0") == "OK 13"
    expect send("ann", "SHEET").lines().has("GONE {crack}")
  })
}

test "a reopened inspection's labels are still taken" {
  with_server(mill_lane_json, () => {
    expect send("ann", "RUST 1 r web 1 0,0\nWITHDRAW 1 r") == "OK 1\nOK 2"
    expect send("ann", "CRACK 1 k web 4 2,0 8,0") == "OK 3"
    check_mill_lane(1)
    expect send("ann", "CLOSE 1\nREOPEN 1") == "OK 7\nOK 8"
    expect send("ann", "RUST 1 r web 1 0,0") == "ERR withdrawn"
    expect send("ann", "RUST 1 k web 1 0,0") == "ERR exists"
  })
}

test "only a lead can reopen, and only one step back" {
  with_server(mill_lane_json, () => {
    expect send("ann", "REOPEN") == "ERR bad"
    expect send("ann", "REOPEN 0") == "ERR closed"
    expect send("ann", "REOPEN 1") == "OK 0"
    expect send("ann", "CLOSE 1\nCLOSE 2") == "OK 1\nOK 2"

    for inspection in [2, 3, 9] { expect send("bob", "REOPEN {inspection}") == "ERR forbidden" }
    for inspection in [1, 4] { expect send("ann", "REOPEN {inspection}") == "ERR closed" }
    expect send("ann", "REOPEN 2") == "OK 3"
    for request in ["REOPEN 1", "REOPEN 3", "CHECK 3 c web 0,0"] {
      expect send("ann", request) == "ERR closed"
    }
  })
}

test "an inspection can't be reopened until the next one's entries are withdrawn" {
  entry = each(
    "CRACK 2 e side 5 0,0",
    "RUST 2 e side 1 0,0",
    "CHECK 2 e side 0,0",
    "REPAIR 2 e web 2,0",
    "DISMISS 2 e web 2,0",
  )
  with_old_crack(() => {
    expect send("ann", entry) == "OK 6"
    sheet = send("ann", "SHEET")
    expect send("bob", "REOPEN 1") == "ERR forbidden"
    expect send("ann", "REOPEN 1") == "ERR started"
    expect send("ann", "REOPEN 0") == "ERR closed"
    expect send("ann", "REOPEN 2") == "OK 6"
    expect send("ann", "SHEET") == sheet

    expect send("ann", "WITHDRAW 2 e\nREOPEN 1\nCLOSE 1") == "OK 7\nOK 8\nOK 9"
    expect send("ann", entry) == "ERR withdrawn"
  })
}

test "the bridge's file can't drop a grade while reopening could bring it back" {
  is_closed_for_good = each(false, true)
  edited = footbridge_json.replace(`"B"`, `"E"`)
  with_server(footbridge_json, () => {
    expect send("ann", "RUST 1 r rib 2 0,0\nCLOSE 1") == "OK 1\nOK 2"
    expect send("ann", "CHECK 2 c rib 0,0:4,2\nCLOSE 2") == "OK 3\nOK 4"
    if is_closed_for_good { expect send("ann", "CLOSE 3") == "OK 5" }
    expect restart_on(edited) == is_closed_for_good
  })
}

test "a reopened sheet shows an edit to the bridge's file" {
  edited = footbridge_json.replace(`"brace"`, `"joist"`)
  with_server(footbridge_json, () => {
    expect send("ann", "RUST 1 r rib 2 0,0\nCRACK 1 k stem 1 0,0\nCLOSE 1") == "OK 1\nOK 2\nOK 3"
    before = send("ann", "SHEET")
    expect send("ann", "CLOSE 2") == "OK 4"
    expect restart_on(edited)

    expect send("ann", "REOPEN 2") == "OK 5"
    expect send("ann", "SHEET")
      == before
        .replace("revision=3", "revision=5")
        .replace("brace", "joist")
        .replace("was=B", "was=-")
  })
}

test "a sheet shows the write that came just before it" {
  with_server(footbridge_json, () => {
    reply = simulate(only: [], () => send("ann", "CHECK 1 c rib 0,0:4,2\nSHEET"))
    expect reply.starts_with("OK 1\nOK 12\nINSPECTION 1 revision=1\n")
  })
}

test "when inspectors draw and withdraw at once, every tablet ends up with the same sheet" {
  with_server(footbridge_json, () => {
    received = simulate(only: [], () => tasks.map_index(3, i => {
      crack = "CRACK 1 k stem {i + 1} {i},1 {i + 2},1"
      send(inspectors[i], "WATCH\nRUST 1 r rib 2 0,0\n{crack}\nWITHDRAW 1 r")
    }))

    sheet = shown_after(send("late", "HELLO cy-0123456789abcdef\nSHEET").cut('\n').1 else "")
    expect sheet.filter(line => line.starts_with("DEFECT "))
      == ["DEFECT crack@stem:0,1 severity=3 size=5 at=stem:0,1:4,1 by=ann,bob,cy trend=new was=-"]
    for i, inspector in inspectors {
      expect shown_after("{received[i]}\n{receive(inspector)}") == sheet
    }
  })
}

test "a repair, a check and a mark that are sent at once give every tablet the same sheet" {
  with_old_crack(() => {
    writes: List<Str> = ["REPAIR 2 w web 2,0:5,0", "CHECK 2 c web 0,0:11,2", "CRACK 2 k web 1 5,0"]
    received =
      simulate(only: [], () => tasks.map_index(3, i => send(inspectors[i], "WATCH\n{writes[i]}")))

    sheet = shown_after(send("late", "HELLO cy-0123456789abcdef\nSHEET").cut('\n').1 else "")
    expect sheet.has("MISSED crack@web:2,0 severity=4 size=7 at=web:2,0:8,0 look=web:7,0:8,0")
    expect sheet.has("REPAIR 2/ann/w at=web:2,0:5,0 state=cracked")
    for i, inspector in inspectors {
      expect shown_after("{received[i]}\n{receive(inspector)}") == sheet
    }
  })
}

test "a watching tablet that also asks for the sheet isn't left with a withdrawn mark" {
  large = footbridge_json.replace(`"width": 5, "height": 3`, `"width": 1000, "height": 100`)
  with_server(large, () => {
    expect send("slow", "HELLO ann-0123456789abcdef") == "OK ann 1"
    first = send("slow", "WATCH")

    // The sheet is too large to send at once, and the mark is withdrawn while it's on its way.
    begun = write_bytes("slow", "CRACK 1 k stem 3 0,0\nSHEET\n", 0s).bytes().utf8_lossy()
    wait(1s)
    expect send("ann", "WITHDRAW 1 k") == "OK 2"
    lines = (begun + receive("slow")).lines().map(line => Text(line))
    at = lines.find("OK 110") else panic("the listing didn't have the mark")

    // It makes no difference whether the tablet replaces its copy with the listing, or skips it.
    sheet = shown_after(send("ann", "SHEET"))
    expect shown_after(lines[at..].join("\n")) == sheet
    expect shown_after(first + "\n" + (lines[..at] + lines[at + 111..]).join("\n")) == sheet
  })
}

test "a mark that races the closing of an inspection is either carried over or refused" {
  with_server(footbridge_json, () => {
    (_, reply) = simulate(
      only: [],
      () => tasks.all(() => send("ann", "CLOSE 1"), () => send("bob", "CRACK 1 k stem 3 0,0")),
    )

    expect reply is "OK 1" | "ERR closed"
    expect send("ann", "SHEET").contains("\nDEFECT ") == (reply == "OK 1")
  })
}

test "when a mark in the next inspection races a reopening, just one of them is accepted" {
  with_old_crack(() => {
    (reopened, marked) = simulate(
      only: [],
      () => tasks.all(() => send("ann", "REOPEN 1"), () => send("bob", "CRACK 2 j side 2 3,0")),
    )

    expect (reopened, marked) is ("OK 6", "ERR closed") | ("ERR started", "OK 6")
    expect send("ann", "SHEET").contains("\nDEFECT crack@side:3,0 ") == (marked == "OK 6")
  })
}

test "a write that can't be saved isn't shown to anyone" {
  with_server(footbridge_json, () => {
    expect send("ann", "CHECK 1 a stem 0,0") == "OK 1"
    sheet = send("bob", "WATCH")
    set_disk_fault(:full)
    expect send("ann", "CHECK 1 c rib 0,0:4,2") == "ERR down"
    expect send("bob", "SHEET") == sheet

    set_disk_fault(:ok)
    expect send("bob", "CHECK 1 c stem 0,0").starts_with("OK 2\n")
  })
}

// This runs many times, each with a different fault inside `simulate`: a crash, a power loss, a
// full disk or a failed sync, at each write and sync in turn.
test "whatever fails, a confirmed write is kept, and an inspection closes whole or not at all" {
  set_time_limit(120s)
  with_server(footbridge_json, () => {
    (marked, closed) =
      simulate(() => (send("ann", "CRACK 1 k rib 3 0,1 3,1"), send("ann", "CLOSE 1")))

    sheet = send("reader", "HELLO bob-0123456789abcdef\nSHEET")
    has_crack = sheet.contains("\nROW rib 1 crack=cccc? ")
    is_closed = sheet.starts_with("OK bob 2\n")
    expect has_crack or marked != "OK 1"
    expect is_closed or not closed.starts_with("OK")
    expect sheet.contains(" trend=unchecked was=3/4\n") == (has_crack and is_closed)
    expect sheet.contains(" trend=unchecked was=C\n") == (has_crack and is_closed)
  })
}

test "whatever fails, an inspection reopens whole or not at all" {
  set_time_limit(120s)
  with_server(footbridge_json, () => {
    expect send("ann", "RUST 1 r rib 2 0,0\nCLOSE 1\nCRACK 2 k stem 3 0,0") == "OK 1\nOK 2\nOK 3"
    reopened = send("ann", "SHEET").replace("revision=3", "revision=5")
    expect send("ann", "CLOSE 2") == "OK 4"
    closed = send("ann", "SHEET")
    reply = simulate(() => send("ann", "REOPEN 2"))

    shown = send("reader", "HELLO bob-0123456789abcdef\nSHEET")
    expect shown == "OK bob 2\n{reopened}" or (reply != "OK 5" and shown == "OK bob 3\n{closed}")
  })
}
