// Closing an inspection, and reopening it.
import server/scenarios
import ../main {
  check_mill_lane, receive, restart_on, send, shown_after, with_old_crack, with_server,
}
import ../samples { footbridge_json, mill_lane_json }

with scenarios

test "only a lead can close an inspection, which can then be read but not changed" {
  with_server(footbridge_json, () => {
    expect send("bob", "CRACK 1 k stem 3 0,0") == "OK 1"
    expect send("bob", "CLOSE 1") == "ERR forbidden"
    expect send("ann", "CLOSE 1") == "OK 2"

    expect send("ann", "CLOSE 1") == "ERR closed"
    expect send("bob", "CHECK 1 late stem 0,0") == "ERR closed"
    expect send("bob", "WITHDRAW 1 k") == "ERR closed"
    expect send("bob", "WITHDRAW 2 k") == "ERR missing"
    expect send("bob", "ENTRIES 1") == "OK 1\nCRACK 1 k stem 3 0,0"
    expect send("late", "HELLO cy-0123456789abcdef") == "OK cy 2"
  })
}

test "reopening brings back the sheet from before the close, and closing again the one after it" {
  with_old_crack(() => {
    closed = send("ann", "SHEET")
    watched = send("bob", "WATCH")
    for _ in 0..2 { expect send("ann", "REOPEN 1") == "OK 6" }
    expect send("late", "HELLO bob-0123456789abcdef") == "OK bob 1"

    sheet = shown_after(send("ann", "SHEET"))
    expect shown_after("{watched}\n{receive("bob")}") == sheet
    for line in [
      "INSPECTION 1 revision=6",
      "MEMBER girder damaged grade=D checked=60/60 trend=new was=-",
      "MEMBER beam sound grade=A checked=12/12 trend=new was=-",
      "DEFECT crack@web:2,0 severity=4 size=7 at=web:2,0:8,0 by=ann trend=new was=-",
      "ROW web 0 crack=..4444444... rust=............",
    ] {
      expect sheet.has(line)
    }

    expect send("ann", "CLOSE 1") == "OK 7"
    expect send("ann", "SHEET") == closed.replace("revision=5", "revision=7")
    expect send("ann", "REOPEN 1\nCLOSE 1") == "OK 8\nOK 9"
    expect send("ann", "SHEET") == closed.replace("revision=5", "revision=9")
  })
}

test "a late mark is accepted once its inspection is reopened, through restarts" {
  with_old_crack(() => {
    expect restart_on(mill_lane_json)
    expect send("bob", "CRACK 1 j side 2 3,0 5,0") == "ERR closed"
    expect send("ann", "REOPEN 1") == "OK 6"
    expect restart_on(mill_lane_json)
    expect send("bob", "CRACK 1 j side 2 3,0 5,0") == "OK 7"
    expect send("ann", "CLOSE 1") == "OK 8"

    sheet = send("ann", "SHEET").lines()
    expect sheet.has("MEMBER beam damaged grade=C? checked=0/12 trend=unchecked was=C")
    expect sheet.has(
      "DEFECT crack@side:3,0 severity=2 size=3 at=side:3,0:5,0 by=- trend=unchecked was=2/3"
    )
  })
}

test "no damage or grade is left over from a close that was undone" {
  with_old_crack(() => {
    expect send("ann", "REOPEN 1\nWITHDRAW 1 k\nWITHDRAW 1 c1\nCLOSE 1") == "OK 6\nOK 7\nOK 8\nOK 9"
    sheet = send("ann", "SHEET").lines()
    expect not sheet.any(line => line.starts_with("DEFECT "))
    expect sheet.has("MEMBER girder unchecked grade=? checked=0/60 trend=unchecked was=-")
    expect sheet.has("MEMBER beam unchecked grade=? checked=0/12 trend=unchecked was=A")
  })
}

test "a reopened inspection has its old cracks and its dismissals back" {
  with_old_crack(() => {
    expect send("ann", "DISMISS 2 d web 2,0:8,0") == "OK 6"
    check_mill_lane(2)
    expect send("ann", "CLOSE 2\nREOPEN 2") == "OK 10\nOK 11"

    crack = "crack@web:2,0 severity=4 size=7 at=web:2,0:8,0"
    reopened = send("ann", "SHEET").lines()
    expect reopened.has("INSPECTION 2 revision=11")
    expect reopened.has("MEMBER girder sound grade=A checked=60/60 trend=improved was=D")
    expect reopened.has("GONE {crack}")
    expect reopened.has("DISMISS 2/ann/d at=web:2,0:8,0 state=clear")

    expect send("ann", "WITHDRAW 2 d") == "OK 12"
    missed = send("ann", "SHEET").lines()
    expect missed.has("MISSED {crack} look=web:2,0:8,0")
    expect missed.has("MEMBER girder damaged grade=D? checked=53/60 trend=unchecked was=D")

    expect send("ann", "REPAIR 2 w web 2,0:8,0") == "OK 13"
    expect send("ann", "SHEET").lines().has("GONE {crack}")
  })
}

test "a reopened inspection's labels are still taken" {
  with_server(mill_lane_json, () => {
    expect send("ann", "RUST 1 r web 1 0,0\nWITHDRAW 1 r") == "OK 1\nOK 2"
    expect send("ann", "CRACK 1 k web 4 2,0 8,0") == "OK 3"
    check_mill_lane(1)
    expect send("ann", "CLOSE 1\nREOPEN 1") == "OK 7\nOK 8"
    expect send("ann", "RUST 1 r web 1 0,0") == "ERR withdrawn"
    expect send("ann", "RUST 1 k web 1 0,0") == "ERR exists"
  })
}

test "only a lead can reopen, and only one step back" {
  with_server(mill_lane_json, () => {
    expect send("ann", "REOPEN") == "ERR bad"
    expect send("ann", "REOPEN 0") == "ERR closed"
    expect send("ann", "REOPEN 1") == "OK 0"
    expect send("ann", "CLOSE 1\nCLOSE 2") == "OK 1\nOK 2"

    for inspection in [2, 3, 9] { expect send("bob", "REOPEN {inspection}") == "ERR forbidden" }
    for inspection in [1, 4] { expect send("ann", "REOPEN {inspection}") == "ERR closed" }
    expect send("ann", "REOPEN 2") == "OK 3"
    for request in ["REOPEN 1", "REOPEN 3", "CHECK 3 c web 0,0"] {
      expect send("ann", request) == "ERR closed"
    }
  })
}

test "an inspection can't be reopened until the next one's entries are withdrawn" {
  entry = each(
    "CRACK 2 e side 5 0,0",
    "RUST 2 e side 1 0,0",
    "CHECK 2 e side 0,0",
    "REPAIR 2 e web 2,0",
    "DISMISS 2 e web 2,0",
  )
  with_old_crack(() => {
    expect send("ann", entry) == "OK 6"
    sheet = send("ann", "SHEET")
    expect send("bob", "REOPEN 1") == "ERR forbidden"
    expect send("ann", "REOPEN 1") == "ERR started"
    expect send("ann", "REOPEN 0") == "ERR closed"
    expect send("ann", "REOPEN 2") == "OK 6"
    expect send("ann", "SHEET") == sheet

    expect send("ann", "WITHDRAW 2 e\nREOPEN 1\nCLOSE 1") == "OK 7\nOK 8\nOK 9"
    expect send("ann", entry) == "ERR withdrawn"
  })
}
