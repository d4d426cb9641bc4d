// A roll call is attendance, or else the vote on the pending motion.
import ./council { expect_decided, moved }

test "a roll call decides the pending motion, and attendance is noted" {
  attendance = "Roll call: Chen, Diaz, Ford, Park present."
  expect_decided("{attendance} {moved} Roll call: Chen Y, Diaz Y, Park Y, Ford N. Passed.", [
    "1 Noted",
    "3 Approved, Chen / Diaz",
  ])

  expect_decided("{moved} Roll call: Chen Y, Park Y, Ford N. Passed.", ["3 Approved, Chen / Diaz"])
  expect_decided("{moved} Roll call 4-1.", ["3 Approved, Chen / Diaz, 4–1"])
}
