// Two figures decide a motion only where nothing suggests that they mean something else.
import ./council { expect_decided, moved }

test "figures that aren't a passing vote don't approve the item" {
  expect_decided("{moved} Motion does not pass, 3-2.", ["3 Motion failed, Chen / Diaz, 3–2"])
  doubtful = each(
    "Straw poll, 3-2.",
    "Vote 3-2, four needed.",
    "Ordinance 27-03.",
    "Vote 2-2. Mayor broke the tie in favor.",
  )

  expect_decided("{moved} {doubtful}", [])
}
