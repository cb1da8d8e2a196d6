// Who can record a repair or dismissal, and how long it stands.
import server/scenarios
import ../main { check_mill_lane, restart_on, send, with_old_crack, with_server }
import ../samples { footbridge_json, mill_lane_json }

with scenarios

test "only a lead can repair or dismiss, and only an old crack" {
  with_old_crack(() => {
    for command in ["REPAIR", "DISMISS"] {
      expect send("bob", "{command} 2 w web 2,0:8,0") == "ERR forbidden"
      expect send("bob", "{command} 1 w deck 0,0") == "ERR forbidden"
      expect send("ann", "{command} 2 w web 2,1:8,2") == "ERR uncracked"
      expect send("ann", "{command} 2 w flange 2,0:8,0") == "ERR uncracked"
      expect send("ann", "{command} 2 w web 2,0:12,0") == "ERR outside"
      expect send("ann", "{command} 1 w web 2,0") == "ERR closed"
    }

    for _ in 0..2 { expect send("ann", "REPAIR 2 w web 8,0:2,0") == "OK 6" }
    expect send("ann", "DISMISS 2 w web 2,0:8,0") == "ERR exists"
    expect send("ann", "REPAIR 2 w web 0,2") == "ERR exists"
    expect send("ann", "ENTRIES 2") == "OK 1\nREPAIR 2 w web 2,0:8,0"

    expect send("bob", "WITHDRAW 2 w") == "ERR missing"
    expect send("ann", "WITHDRAW 2 w") == "OK 7"
    expect send("ann", "REPAIR 2 w web 2,0:8,0") == "ERR withdrawn"
    expect send("ann", "DISMISS 2 d web 0,2 8,0:9,1") == "OK 8"
    expect send("ann", "ENTRIES 2") == "OK 1\nDISMISS 2 d web 0,2 8,0:9,1"
  })
}

test "neither old rust nor a crack that was found in the open inspection can be repaired" {
  with_server(footbridge_json, () => {
    expect send("ann", "RUST 1 r rib 2 0,0\nCLOSE 1\nCRACK 2 k rib 2 1,0") == "OK 1\nOK 2\nOK 3"
    expect send("ann", "REPAIR 2 w rib 0,0:1,0") == "ERR uncracked"
    expect send("ann", "CLOSE 2\nREPAIR 3 w rib 0,0:1,0") == "OK 4\nOK 5"
  })
}

test "a repair stays on the sheet through closes and a restart, and shows a crack that comes back" {
  with_old_crack(() => {
    expect send("ann", "REPAIR 2 w17 web 2,0:8,1") == "OK 6"
    check_mill_lane(2)
    expect send("ann", "CLOSE 2") == "OK 10"
    expect restart_on(mill_lane_json)

    repair = "REPAIR 2/ann/w17 at=web:2,0:8,1"
    expect send("ann", "SHEET").lines().has("{repair} state=unchecked")

    crack = "crack@web:5,1 severity=1 size=2 at=web:5,1:6,1"
    expect send("ann", "CRACK 3 k web 1 5,1 6,1") == "OK 11"
    found = send("ann", "SHEET").lines()
    expect found.has("{repair} state=cracked")
    expect found.has("DEFECT {crack} by=ann trend=new was=-")

    expect send("ann", "CLOSE 3") == "OK 12"
    check_mill_lane(4)
    missed = send("ann", "SHEET").lines()
    expect missed.has("{repair} state=cracked")
    expect missed.has("MEMBER girder damaged grade=C? checked=58/60 trend=unchecked was=C")
    expect missed.has("MISSED {crack} look=web:5,1:6,1")
  })
}
