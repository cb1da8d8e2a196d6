// Which bridges' files the server starts on, and what new settings do to the saved data.
import json
import server/scenarios { checkpoint }
import ../bridge_file { BridgeFile }
import ../main { check_mill_lane, inspectors, restart_on, send, with_old_crack, with_server }
import ../samples { footbridge_json, mill_lane_json, spliced_file }

with scenarios

test "the server doesn't start if no lead has a token, and leaves the saved data alone" {
  edited = footbridge_json.replace(`["ann"]`, each("[]", `["anne"]`))
  with_server(footbridge_json, () => {
    expect send("ann", "CRACK 1 k stem 3 0,0") == "OK 1"
    sheet = send("ann", "SHEET")
    since = checkpoint()
    expect not restart_on(edited)
    expect since.was_logged("no lead has a token")

    expect restart_on(footbridge_json)
    expect send("bob", "SHEET") == sheet
  })
}

test "one lead with a token is enough" {
  with_server(mill_lane_json.replace(`["ann"]`, `["anne", "bob"]`), () => {
    expect send("bob", "CLOSE 1") == "OK 1"
  })
}

test "whoever the leads are, the server starts exactly when somebody could close an inspection" {
  names = inspectors + ["Ann", "an", "ann-0123456789abcdef"]
  leads = names.filter(_ => each(false, true)).map(name => Text(name))
  edited = footbridge_json.replace(`["ann"]`, json.encode(leads))
  with_server(footbridge_json, () => {
    if not restart_on(edited) {
      expect not inspectors.any(inspector => leads.has(inspector))
      return
    }

    expect inspectors.any(inspector => send(inspector, "CLOSE 1") == "OK 1")
  })
}

test "the server starts with a join of one cell only if it's between the ends of two narrow faces" {
  (splice, is_allowed) = each(
    ("e1 5,0 5,0  e2 0,0 0,0", true),
    ("e1 4,0 4,0  e2 0,0 0,0", false),
    ("e1 5,0 5,0  f2 0,0 0,0", false),
  )
  edited = json.encode(spliced_file(splice))
  with_server(footbridge_json, () => { expect restart_on(edited) == is_allowed })
}

test "the bridge's file can be edited, but not so that saved inspections would be misread" {
  (from, to, is_allowed) = each(
    (`"width": 5`, `"width": 6`, true),
    (`"height": 4`, `"height": 5`, false),
    (`"stem"`, `"plate"`, false),
    ("footbridge", "canal", false),
    (`"D"`, `"E"`, true),
    (`"C"`, `"E"`, false),
  )
  edited = footbridge_json.replace(from, to)
  with_server(footbridge_json, () => {
    expect send("ann", "CRACK 1 a stem 1 0,0\nCLOSE 1") == "OK 1\nOK 2"
    expect restart_on(edited) == is_allowed
    if not is_allowed { return }

    expect send("ann", "SHEET").contains("\nROW stem 0 crack=a??????? ")
  })
}

test "the last inspection's damage and grades keep their places when the file is rearranged" {
  post = `{"name": "post", "kind": "cross", "faces": [{"name": "front", "width": 3, "height": 1}]}`
  edited = footbridge_json
    .replace(`"members": [`, `"members": [` + post + ",")
    .replace(`["A", "B"`, `["A", "A2", "B"`)
  with_server(footbridge_json, () => {
    expect send("ann", "CRACK 1 k foot 2 1,1 2,1\nRUST 1 r rib 3 0,2\nCLOSE 1")
      == "OK 1\nOK 2\nOK 3"
    before = send("ann", "SHEET").lines()
    expect before.has("MEMBER brace damaged grade=B? checked=0/15 trend=unchecked was=B")
    expect restart_on(edited)

    after = send("ann", "SHEET").lines()
    expect before[1..].all(line => after.has(line))
    expect after[1..].filter(line => not before.has(line)) == [
      "MEMBER post unchecked grade=? checked=0/3 trend=unchecked was=-",
      "ROW front 0 crack=??? rust=???",
    ]
  })
}

test "the bridge's file can't drop a grade while reopening could bring it back" {
  is_closed_for_good = each(false, true)
  edited = footbridge_json.replace(`"B"`, `"E"`)
  with_server(footbridge_json, () => {
    expect send("ann", "RUST 1 r rib 2 0,0\nCLOSE 1") == "OK 1\nOK 2"
    expect send("ann", "CHECK 2 c rib 0,0:4,2\nCLOSE 2") == "OK 3\nOK 4"
    if is_closed_for_good { expect send("ann", "CLOSE 3") == "OK 5" }
    expect restart_on(edited) == is_closed_for_good
  })
}

test "a reopened sheet shows an edit to the bridge's file" {
  edited = footbridge_json.replace(`"brace"`, `"joist"`)
  with_server(footbridge_json, () => {
    expect send("ann", "RUST 1 r rib 2 0,0\nCRACK 1 k stem 1 0,0\nCLOSE 1") == "OK 1\nOK 2\nOK 3"
    before = send("ann", "SHEET")
    expect send("ann", "CLOSE 2") == "OK 4"
    expect restart_on(edited)

    expect send("ann", "REOPEN 2") == "OK 5"
    expect send("ann", "SHEET")
      == before
        .replace("revision=3", "revision=5")
        .replace("brace", "joist")
        .replace("was=B", "was=-")
  })
}

test "the entries of someone whose token is removed still count, until they can withdraw them" {
  with_server(mill_lane_json, () => {
    expect send("bob", "CHECK 1 c side 0,0:5,1") == "OK 1"
    expect restart_on(mill_lane_json, with_tokens: ["ann"])
    expect send("late", "HELLO bob-0123456789abcdef") == "ERR token"
    expect send("ann", "WITHDRAW 1 c") == "ERR missing"
    expect send("ann", "SHEET")
      .lines()
      .has("MEMBER beam sound grade=A checked=12/12 trend=new was=-")

    expect restart_on(mill_lane_json, with_tokens: ["ann", "bob"])
    expect send("bob", "WITHDRAW 1 c") == "OK 2"
    sheet = send("ann", "SHEET").lines()
    expect sheet.has("MEMBER beam unchecked grade=? checked=0/12 trend=unchecked was=-")
  })
}

test "a former lead's repair stands, and they can withdraw it but not send it again" {
  with_old_crack(() => {
    repair = "REPAIR 2 w web 2,0:8,0"
    expect send("ann", repair) == "OK 6"
    check_mill_lane(2)
    expect restart_on(mill_lane_json.replace(`["ann"]`, `["bob"]`))

    repaired = send("ann", "SHEET").lines()
    expect repaired.has("MEMBER girder sound grade=A checked=60/60 trend=improved was=D")
    expect repaired.has("REPAIR 2/ann/w at=web:2,0:8,0 state=clear")
    expect send("ann", repair) == "ERR forbidden"
    expect send("ann", "WITHDRAW 2 w") == "OK 10"

    missed = send("ann", "SHEET").lines()
    expect not missed.any(line => line.starts_with("REPAIR "))
    expect missed.has("MEMBER girder damaged grade=D? checked=53/60 trend=unchecked was=D")
    expect missed.has("MISSED crack@web:2,0 severity=4 size=7 at=web:2,0:8,0 look=web:2,0:8,0")
  })
}

test "easing the table can make a member improved with the same damage" {
  var eased = json.decode_strict<BridgeFile>(mill_lane_json)
  _ = eased.table.pop()
  with_old_crack(() => {
    expect send("ann", "CRACK 2 k web 4 2,0 8,0") == "OK 6"
    check_mill_lane(2)
    expect send("ann", "SHEET")
      .lines()
      .has("MEMBER girder damaged grade=D checked=60/60 trend=same was=D")
    expect restart_on(json.encode(eased))

    sheet = send("ann", "SHEET").lines()
    expect sheet.has("MEMBER girder damaged grade=C checked=60/60 trend=improved was=D")
    expect sheet.has(
      "DEFECT crack@web:2,0 severity=4 size=7 at=web:2,0:8,0 by=ann trend=same was=4/7"
    )
  })
}
