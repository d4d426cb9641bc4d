// Why a motion was lost.
import ./council { expect_decided, moved }

test "a motion that lacks a majority has failed, and one that lacks a second has no second" {
  expect_decided("{moved} Vote 3-2. Motion failed for lack of a two-thirds majority.", [
    "3 Motion failed, Chen / Diaz, 3–2",
  ])
  expect_decided("{moved} Motion failed for lack of a second.", ["3 No second, Chen / Diaz"])
}
