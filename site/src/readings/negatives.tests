// A negative is read as a plain "not" is, however it's put.
import ./creek { expect_read }
import ./voters { meeting_of, row }

test "an item that wasn't approved isn't Approved" {
  notes = each("Item 3. Roof wasn't approved.", "Item 3 was not formally approved.")
  expect_read(meeting_of(notes), ["3 Motion failed"])
}

test "if neither of two items was approved, both are unresolved" {
  notes = each("Neither item 3 nor item 4 was approved.", "Items 3 and 4 were not approved.")
  expect row(notes, each("3", "4"))
    == "Unresolved | It came up, but the notes don't say how it ended."
}

test "if neither of two members opposed, nobody is a no" {
  notes = "Item 3. Chen moved approval, Diaz seconded. Carried. Neither Ford nor Lind opposed."
  expect row(notes, "3") == "Approved | Not recorded: Chen, Diaz, Ford, Lind, Moss."
}
