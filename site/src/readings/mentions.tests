// While the item under discussion has no outcome, a mention of another doesn't take its vote.
import ./town { carried, carried_over, vote }

test "an item that's only mentioned isn't approved" {
  (notes, mentioned) = each(
    ("Item 4.\nStaff report by Jones.\n{vote}", "7"),
    ("Item 4.\nSame contractor as item 5.\n{vote}", "5"),
    ("Item 4.\nFunded by item 6.\n{vote}", "6"),
    ("Item 4. {carried("to approve the contract")}", "3c"),
    ("Item 4.\nLong discussion.\n{carried("to approve the fence")}", "5"),
  )

  expect (notes, carried_over(notes).has(mentioned)) == (notes, true)
}
