// A vote on an amendment never passes or fails the main motion.
import ../meeting { Meeting }
import ../review { Review }
import ../summary { actions }
import ./council { agenda, expect_decided, moved }

test "an amendment to the main motion isn't the main motion" {
  amended = "{moved} Ford moved to amend, Lind seconded. Amendment to the main motion"
  expect_decided("{amended} failed 2-3. Main motion carried 4-1.", ["3 Approved, Chen / Diaz, 4–1"])
  expect_decided("{amended} carried 3-2. Main motion failed 2-3.", [
    "3 Motion failed, Chen / Diaz, 2–3",
  ])
}

test "a motion that's amended has yet to be voted on" {
  amended = "{moved} Motion amended to cap the cost, 3-2."
  expect_decided(amended, [])

  notes = "{amended} Motion as amended carried 5-0."
  expect_decided(notes, ["3 Approved as amended, Chen / Diaz, 5–0"])
  expect actions(Review(Meeting { agenda, notes }))[4].detail
    == "Moved approval. Amendment: to cap the cost."
}
