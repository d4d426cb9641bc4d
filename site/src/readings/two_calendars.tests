// A vote on one consent calendar approves nothing on another.
import ../meeting { Meeting }
import ../review { Review }
import ../summary { entries }
import ./council { brief, top }
import ./creek { expect_read }

const outline = """
  1. Roll call
  2. Consent calendar
     a. Minutes
     b. Bills
  3. Library roof
  4. Water district consent calendar
     a. Pump repair
     b. Meter order
  """

const vote = "Chen moved approval, Diaz seconded. Carried 5-0."

fn meeting_of(notes: Str) -> Meeting { Meeting { agenda: "{top}\n{outline}", notes } }

fn approved(calendar: Int, by: Str = "Chen / Diaz, 5–0") -> List<Text> {
  ["{calendar}a Approved, {by}", "{calendar}b Approved, {by}"]
}

test "a vote on one calendar leaves the other unresolved" {
  expect_read(meeting_of("Item 2. {vote}"), approved(2))
  expect_read(meeting_of("Water district consent calendar. {vote}"), approved(4))
}

test "each calendar keeps its own vote" {
  meeting = meeting_of("Item 2. {vote}\nItem 4. Lind moved approval, Ford seconded. Carried 3-2.")
  expect_read(meeting, approved(2) + approved(4, by: "Lind / Ford, 3–2"))
  grouped = entries(Review(meeting), true).filter(entry => entry.listed.size == 2)
  expect grouped.map(entry => brief(entry))
    == ["2 Approved, Chen / Diaz, 5–0", "4 Approved, Lind / Ford, 3–2"]
}
