// Only a motion that's withdrawn or ruled out of order leaves the floor.
import ../review { Review }
import ./council { moved }
import ./creek { expect_read }
import ./voters { meeting_of }

const amended = "{moved} Ford moved to amend to cap the cost, Lind seconded."

test "a withdrawn objection leaves the vote to the motion to table" {
  meeting = meeting_of(
    "{moved} Ford moved to table, Lind seconded. Chen withdrew her objection. Carried 5-0."
  )

  expect_read(meeting, ["3 Tabled, Ford / Lind, 5–0"])
  expect Review(meeting).carried_over().has(4)
}

test "a speaker, a bid or a second leaves the vote to the amendment" {
  told = each(
    "A speaker was ruled out of order.",
    "Apex has withdrawn its bid.",
    "Lind withdrew her second. Moss seconded.",
  )

  notes = "{amended} {told} Carried 3-2."
  expect_read(meeting_of(notes), [])
  expect_read(meeting_of("{notes} Main motion carried 4-1."), [
    "3 Approved as amended, Chen / Diaz, 4–1",
  ])
}

test "an amendment that's withdrawn leaves the vote to the main motion" {
  told = each("Ford withdrew his amendment.", "Amendment ruled out of order.", "Withdrawn.")
  expect_read(meeting_of("{amended} {told} Carried 3-2."), ["3 Approved, Chen / Diaz, 3–2"])
}
