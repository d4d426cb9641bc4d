// A motion's words may be on a later line than its mover.
import ../review { Review }
import ../summary { actions, carried_business }
import ./creek { expect_read }
import ./voters { meeting_of }

fn under_mover(wording: Str) -> Text {
  "Item 3\nMoved by Chen, seconded by Diaz\nTHAT the roof be {wording}.\nCARRIED 5-0"
}

test "a motion takes its words from the line below its mover" {
  expect_read(meeting_of(under_mover("refused")), ["3 Denied, Chen / Diaz, 5–0"])
  expect_read(meeting_of(under_mover("approved")), ["3 Approved, Chen / Diaz, 5–0"])

  meeting = meeting_of(under_mover("deferred to February 9"))
  expect_read(meeting, ["3 Postponed, Chen / Diaz, 5–0"])
  expect actions(Review(meeting))[4].detail == "Moved THAT the roof be deferred to February 9."
  expect carried_business(Review(meeting))
    .any(it => (it.title, it.status) == ("Library roof", "Postponed"))
}

test "a motion that breaks off takes the next line" {
  expect_read(meeting_of("Item 3. Chen moved to\npostpone the roof, Diaz seconded. Carried 5-0."), [
    "3 Postponed, Chen / Diaz, 5–0",
  ])
}

test "a verb after the word Motion isn't a mover's name" {
  expect_read(meeting_of("Item 3. Motion: Deny, Chen/Diaz. Carried 5-0."), [
    "3 Denied, Chen / Diaz, 5–0",
  ])
}
