// A motion that does one thing to one item, and another to a second.
import ./town { approved, carried, expect_reading }

test "the fence isn't approved by a motion to approve the roof and deny the fence" {
  expect_reading(carried("to approve the roof and deny the fence"), [approved("4")])
}
