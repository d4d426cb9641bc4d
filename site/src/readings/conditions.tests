// A motion isn't on an item that's only in its condition.
import ./town { approved, carried, expect_reading }

test "a condition doesn't take the motion" {
  wording = each("to approve per the staff report", "to approve subject to item 6 passing")
  expect_reading("Item 4. {carried(wording)}", [approved("4")])
}
