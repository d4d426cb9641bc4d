// Approving the agenda never approves an item that it removes or moves.
import ./town { approved, carried, carried_over, expect_reading, vote }

test "approving the agenda with a change approves the agenda alone" {
  notes = each(
    "Item 2. {carried("approval with item 5 removed")}",
    "Item 2. {carried("approval with item 5 moved up")}",
    "Approval of the agenda\nItem 5 was removed at staff request.\n{vote}",
  )

  expect_reading(notes, [approved("2")])
  expect carried_over(notes).has("5")
}

test "an item that was moved up is decided by its own motion" {
  own = "Item 5. Ford moved approval, Lind seconded. Failed 2-3."
  expect_reading("Item 2. {carried("to approve with item 5 moved up")}\n{own}", [
    approved("2"),
    "5 Motion failed, Ford / Lind, 2–3",
  ])
}
