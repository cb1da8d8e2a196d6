// A member's condition and grade. trends.tests compares them with the last inspection's.
import ./pages { lines_of, page_after }
import ./samples { footbridge }

// Returns the brace's line, once it has been checked all over and has these marks.
fn checked_brace_with(marks: [Text]) -> Text {
  lines_of(page_after(footbridge(), marks + ["cy CHECK 1 c rib 0,0:4,2"]), "MEMBER brace")[0]
}

test "a member is sound only once every cell of every face is checked" {
  most: List<Text> = ["ann CHECK 1 c stem 0,0:7,3", "bob CHECK 1 c foot 0,0:7,0 0,0:6,1"]
  expect lines_of(page_after(footbridge(), most), "MEMBER") == [
    "truss unchecked grade=? checked=47/48 trend=unchecked was=-",
    "brace unchecked grade=? checked=0/15 trend=unchecked was=-",
  ]
  expect lines_of(page_after(footbridge(), most + ["cy CHECK 1 c foot 7,1"]), "MEMBER truss")
    == ["sound grade=A checked=48/48 trend=new was=-"]
}

test "the worst row of the table that applies gives the grade" {
  expect checked_brace_with(["ann RUST 1 r rib 1 0,0:4,0"])
    == "damaged grade=A checked=15/15 trend=new was=-"
  expect checked_brace_with(["ann RUST 1 r rib 2 0,0"])
    == "damaged grade=B checked=15/15 trend=new was=-"
  expect checked_brace_with(["ann RUST 1 r rib 1 0,0:4,0 0,2"])
    == "damaged grade=C checked=15/15 trend=new was=-"
  expect checked_brace_with(["ann CRACK 1 k rib 5 0,0 4,0"])
    == "damaged grade=C checked=15/15 trend=new was=-"
}

test "rust that two people marked counts once toward the share of a member that's rusty" {
  expect checked_brace_with(["ann RUST 1 r rib 1 0,0:4,0", "bob RUST 1 r rib 1 0,0:4,0"])
    == "damaged grade=A checked=15/15 trend=new was=-"
}

test "damage grades a member before it's all checked, but never with the best grade" {
  expect lines_of(page_after(footbridge(), ["ann RUST 1 r rib 1 0,0"]), "MEMBER brace")
    == ["damaged grade=? checked=0/15 trend=unchecked was=-"]
  expect lines_of(page_after(footbridge(), ["ann RUST 1 r rib 2 0,0"]), "MEMBER brace")
    == ["damaged grade=B? checked=0/15 trend=unchecked was=-"]
}

test "a crack counts in full against each member that it reaches" {
  page = page_after(footbridge(), ["ann CRACK 1 k stem 1 5,1", "bob CRACK 1 k rib 3 2,1 4,1"])
  expect lines_of(page, "MEMBER") == [
    "truss damaged grade=D? checked=0/48 trend=unchecked was=-",
    "brace damaged grade=C? checked=0/15 trend=unchecked was=-",
  ]
}
