// Requests that arrive at once.
import tasks
import server/scenarios
import ../main { inspectors, receive, send, shown_after, with_old_crack, with_server }
import ../samples { footbridge_json }

with scenarios

test "a sheet shows the write that came just before it" {
  with_server(footbridge_json, () => {
    reply = simulate(only: [], () => send("ann", "CHECK 1 c rib 0,0:4,2\nSHEET"))
    expect reply.starts_with("OK 1\nOK 12\nINSPECTION 1 revision=1\n")
  })
}

test "when inspectors draw and withdraw at once, every tablet ends up with the same sheet" {
  with_server(footbridge_json, () => {
    received = simulate(only: [], () => tasks.map_index(3, i => {
      crack = "CRACK 1 k stem {i + 1} {i},1 {i + 2},1"
      send(inspectors[i], "WATCH\nRUST 1 r rib 2 0,0\n{crack}\nWITHDRAW 1 r")
    }))

    sheet = shown_after(send("late", "HELLO cy-0123456789abcdef\nSHEET").cut('\n').1 else "")
    expect sheet.filter(line => line.starts_with("DEFECT "))
      == ["DEFECT crack@stem:0,1 severity=3 size=5 at=stem:0,1:4,1 by=ann,bob,cy trend=new was=-"]
    for i, inspector in inspectors {
      expect shown_after("{received[i]}\n{receive(inspector)}") == sheet
    }
  })
}

test "a repair, a check and a mark that are sent at once give every tablet the same sheet" {
  with_old_crack(() => {
    writes: List<Str> = ["REPAIR 2 w web 2,0:5,0", "CHECK 2 c web 0,0:11,2", "CRACK 2 k web 1 5,0"]
    received =
      simulate(only: [], () => tasks.map_index(3, i => send(inspectors[i], "WATCH\n{writes[i]}")))

    sheet = shown_after(send("late", "HELLO cy-0123456789abcdef\nSHEET").cut('\n').1 else "")
    expect sheet.has("MISSED crack@web:2,0 severity=4 size=7 at=web:2,0:8,0 look=web:7,0:8,0")
    expect sheet.has("REPAIR 2/ann/w at=web:2,0:5,0 state=cracked")
    for i, inspector in inspectors {
      expect shown_after("{received[i]}\n{receive(inspector)}") == sheet
    }
  })
}

test "a mark that races the closing of an inspection is either carried over or refused" {
  with_server(footbridge_json, () => {
    (_, reply) = simulate(
      only: [],
      () => tasks.all(() => send("ann", "CLOSE 1"), () => send("bob", "CRACK 1 k stem 3 0,0")),
    )

    expect reply is "OK 1" | "ERR closed"
    expect send("ann", "SHEET").contains("\nDEFECT ") == (reply == "OK 1")
  })
}

test "when a mark in the next inspection races a reopening, just one of them is accepted" {
  with_old_crack(() => {
    (reopened, marked) = simulate(
      only: [],
      () => tasks.all(() => send("ann", "REOPEN 1"), () => send("bob", "CRACK 2 j side 2 3,0")),
    )

    expect (reopened, marked) is ("OK 6", "ERR closed") | ("ERR started", "OK 6")
    expect send("ann", "SHEET").contains("\nDEFECT crack@side:3,0 ") == (marked == "OK 6")
  })
}
