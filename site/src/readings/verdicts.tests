// A result may tell of the motion or of the item, which differ unless the motion is to approve.
import ./council { expect_decided, moved }

test "a motion to deny or to table isn't carried by words that say otherwise" {
  expect_decided(
    "Item 3. Chen moved to deny. {each("Motion rejected.", "Item 3 approved 4-1.")}",
    [],
  )
  lapse = each("Nobody seconded.", "Ruled out of order.")
  expect_decided("{moved} Ford moved to table. {lapse} Carried 4-0.", [
    "3 Approved, Chen / Diaz, 4–0",
  ])
}
