// A length of time names no item.
import ./town { approved, expect_reading, vote }

test "a remark on how long something took doesn't turn to the minutes" {
  remark = each("Discussion lasted 20 minutes.", "Recess for 10 minutes.")
  expect_reading("Item 4.\n{remark}\n{vote}", [approved("4")])
}
