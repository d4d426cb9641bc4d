// A heading in capitals is read as it is with a colon.
import ../review { Review }
import ./creek { expect_read }
import ./voters { meeting_of }

const lost_roof = "Item 3. Lind moved approval, Ford seconded. Failed 2-3."
const vote = "Chen moved approval, Diaz seconded. Carried 5-0."

test "a motion under an unlisted heading in capitals isn't on the item before it" {
  meeting = meeting_of("{lost_roof}\nSNOWPLOW RENTAL\n{vote}")
  expect_read(meeting, [
    "3 Motion failed, Lind / Ford, 2–3",
    " Approved, Chen / Diaz, 5–0",
    "not listed?",
  ])

  expect Review(meeting).items[6].title == "SNOWPLOW RENTAL"
}

test "a heading that could be under any item leaves the meeting where it is" {
  expect_read(meeting_of("{lost_roof}\nDISCUSSION\n{vote}"), ["3 Approved, Chen / Diaz, 5–0"])
}
