// An abbreviation's full stop doesn't part an item from the words that leave it out.
import ./town { carried_over, expect_reading }

const all_but_trees: List<Text> = ["3a Approved, 5–0", "3b Approved, 5–0"]

test "an item that an abbreviation leaves out isn't approved" {
  notes = each("Consent approved excl. 3c, 5-0.", "Consent approved, not incl. 3c, 5-0.")
  expect_reading(notes, all_but_trees)
  expect carried_over(notes).has("3c")
}
