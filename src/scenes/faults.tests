// Crashes, power failures and full disks.
import server/scenarios { power_loss, set_disk_fault, start }
import ../main { inspectors, send, sign_in_again, with_server }
import ../samples { footbridge_json }

with scenarios

test "a confirmed entry survives a power failure, and sending it again is harmless" {
  with_server(footbridge_json, () => {
    expect send("ann", "CHECK 1 a stem 0,0:3,2") == "OK 1"

    power_loss()
    start([])
    for inspector in inspectors { sign_in_again(inspector) }
    expect send("ann", "CHECK 1 a stem 0,0:1,1") == "ERR exists"
    expect send("ann", "CHECK 1 a stem 0,0:3,2") == "OK 1"
    expect send("bob", "CHECK 1 a stem 0,0:1,1") == "OK 2"
  })
}

test "a write that can't be saved isn't shown to anyone" {
  with_server(footbridge_json, () => {
    expect send("ann", "CHECK 1 a stem 0,0") == "OK 1"
    sheet = send("bob", "WATCH")
    set_disk_fault(:full)
    expect send("ann", "CHECK 1 c rib 0,0:4,2") == "ERR down"
    expect send("bob", "SHEET") == sheet

    set_disk_fault(:ok)
    expect send("bob", "CHECK 1 c stem 0,0").starts_with("OK 2\n")
  })
}

// This runs many times, each with a different fault inside `simulate`: a crash, a power loss, a
// full disk or a failed sync, at each write and sync in turn.
test "whatever fails, a confirmed write is kept, and an inspection closes whole or not at all" {
  set_time_limit(120s)
  with_server(footbridge_json, () => {
    (marked, closed) =
      simulate(() => (send("ann", "CRACK 1 k rib 3 0,1 3,1"), send("ann", "CLOSE 1")))

    sheet = send("reader", "HELLO bob-0123456789abcdef\nSHEET")
    has_crack = sheet.contains("\nROW rib 1 crack=cccc? ")
    is_closed = sheet.starts_with("OK bob 2\n")
    expect has_crack or marked != "OK 1"
    expect is_closed or not closed.starts_with("OK")
    expect sheet.contains(" trend=unchecked was=3/4\n") == (has_crack and is_closed)
    expect sheet.contains(" trend=unchecked was=C\n") == (has_crack and is_closed)
  })
}

test "whatever fails, an inspection reopens whole or not at all" {
  set_time_limit(120s)
  with_server(footbridge_json, () => {
    expect send("ann", "RUST 1 r rib 2 0,0\nCLOSE 1\nCRACK 2 k stem 3 0,0") == "OK 1\nOK 2\nOK 3"
    reopened = send("ann", "SHEET").replace("revision=3", "revision=5")
    expect send("ann", "CLOSE 2") == "OK 4"
    closed = send("ann", "SHEET")
    reply = simulate(() => send("ann", "REOPEN 2"))

    shown = send("reader", "HELLO bob-0123456789abcdef\nSHEET")
    expect shown == "OK bob 2\n{reopened}" or (reply != "OK 5" and shown == "OK bob 3\n{closed}")
  })
}
