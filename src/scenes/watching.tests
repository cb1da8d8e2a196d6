// What a tablet is sent after WATCH.
import server/scenarios { wait, write_bytes }
import ../main { check_mill_lane, receive, send, shown_after, with_old_crack, with_server }
import ../samples { footbridge_json, mill_lane_json }

with scenarios

test "a watching tablet is sent the lines that change, and can still send requests" {
  with_server(footbridge_json, () => {
    sheet = send("bob", "SHEET")
    expect sheet.starts_with("OK 12\nINSPECTION 1 revision=0\n")
    expect send("bob", "WATCH") == sheet

    expect send("ann", "CRACK 1 k rib 3 1,2 2,2") == "OK 1"
    expect receive("bob") == """
      UPDATE 4
      INSPECTION 1 revision=1
      MEMBER brace damaged grade=C? checked=0/15 trend=unchecked was=-
      DEFECT crack@rib:1,2 severity=3 size=2 at=rib:1,2:2,2 by=ann trend=new was=-
      ROW rib 2 crack=?cc?? rust=?????
      """

    expect send("ann", "WITHDRAW 1 k") == "OK 2"
    expect receive("bob") == """
      UPDATE 4
      INSPECTION 1 revision=2
      MEMBER brace unchecked grade=? checked=0/15 trend=unchecked was=-
      ROW rib 2 crack=????? rust=?????
      DROP DEFECT crack@rib:1,2
      """

    expect send("bob", "CHECK 1 c stem 0,0")
      .starts_with("OK 3\nUPDATE 3\nINSPECTION 1 revision=3\n")
    expect receive("ann") == ""
  })
}

test "a watching tablet sees a crack get worse as an unchecked branch is drawn, until it's withdrawn" {
  with_server(mill_lane_json, () => {
    expect send("ann", "CRACK 1 k web 2 0,0 8,0 8,2\nCLOSE 1") == "OK 1\nOK 2"
    expect send("ann", "WATCH").starts_with("OK ")

    crack = "DEFECT crack@web:0,0 severity=2 size=11 at=web:0,0:8,2"
    expect send("bob", "CRACK 2 b web 1 4,0 4,2") == "OK 3"
    expect receive("ann").lines().has("{crack} by=bob trend=worse was=2/11")
    expect send("bob", "WITHDRAW 2 b") == "OK 4"
    expect receive("ann").lines().has("{crack} by=- trend=unchecked was=2/11")
  })
}

test "a watching tablet is told when a crack is missed, and when it's found" {
  with_old_crack(() => {
    missed = "MISSED crack@web:2,0 severity=4 size=7 at=web:2,0:8,0 look=web:6,0:8,0"
    expect send("cy", "WATCH").starts_with("OK ")
    expect send("ann", "CRACK 2 k web 2 2,0 4,0") == "OK 6"
    check_mill_lane(2)
    expect receive("cy").lines().has(missed)
    expect send("bob", "CRACK 2 k web 4 5,0 8,0") == "OK 10"
    expect receive("cy").lines().has("DROP MISSED crack@web:2,0")
    expect send("bob", "WITHDRAW 2 k") == "OK 11"
    expect receive("cy").lines().has(missed)
  })
}

test "a watching tablet sees a repair crack at a corner across a join, until that's withdrawn" {
  with_server(mill_lane_json, () => {
    expect send("ann", "CRACK 1 k web 4 2,2 4,2\nCLOSE 1\nREPAIR 2 w web 2,2:4,2")
      == "OK 1\nOK 2\nOK 3"
    check_mill_lane(2)

    repair = "REPAIR 2/ann/w at=web:2,2:4,2"
    expect send("bob", "WATCH").lines().has("{repair} state=clear")
    expect send("ann", "CRACK 2 k flange 2 5,0 5,1") == "OK 7"
    expect receive("bob").lines().has("{repair} state=cracked")
    expect send("ann", "WITHDRAW 2 k") == "OK 8"
    expect receive("bob").lines().has("{repair} state=clear")
  })
}

test "a watching tablet that also asks for the sheet isn't left with a withdrawn mark" {
  large = footbridge_json.replace(`"width": 5, "height": 3`, `"width": 1000, "height": 100`)
  with_server(large, () => {
    expect send("slow", "HELLO ann-0123456789abcdef") == "OK ann 1"
    first = send("slow", "WATCH")

    // The sheet is too large to send at once, and the mark is withdrawn while it's on its way.
    begun = write_bytes("slow", "CRACK 1 k stem 3 0,0\nSHEET\n", 0s).bytes().utf8_lossy()
    wait(1s)
    expect send("ann", "WITHDRAW 1 k") == "OK 2"
    lines = (begun + receive("slow")).lines().map(line => Text(line))
    at = lines.find("OK 110") else panic("the listing didn't have the mark")

    // It makes no difference whether the tablet replaces its copy with the listing, or skips it.
    sheet = shown_after(send("ann", "SHEET"))
    expect shown_after(lines[at..].join("\n")) == sheet
    expect shown_after(first + "\n" + (lines[..at] + lines[at + 111..]).join("\n")) == sheet
  })
}
