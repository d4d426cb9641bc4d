// A motion with no words approves, unless the notes show that it may have been for something else.
import ../review { Review }
import ./creek { expect_read }
import ./voters { meeting_of }

const so_moved = "So moved by Ford, seconded by Diaz. Carried 5-0."

test "she's asked about a motion with no words, after a call for one to postpone" {
  meeting = meeting_of("Item 3. The mayor asked for a motion to postpone. {so_moved}")
  expect_read(meeting, [])
  expect Review(meeting).questions.has(:no_outcome(4))
}

test "it approves if nothing speaks against that but history, and so does one that has words" {
  notes = each(
    "Item 3\nMoved by Chen, seconded by Diaz\nCARRIED 5-0",
    "Item 3. Postponed from December. Moved by Chen, seconded by Diaz. Carried 5-0.",
    "Item 3. Neighbors urged denial. Chen moved approval, Diaz seconded. Carried 5-0.",
  )

  expect_read(meeting_of(notes), ["3 Approved, Chen / Diaz, 5–0"])
}
