// A council whose clerk lays her notes out under headings, with lists of names and no full stops.
import ../rules/meeting { Meeting }
import ../rules/review { Review }
import ../rules/summary { actions, attendance_lines }
import ./council { top }
import ./town { reading_of }

pub const agenda = """
  1. Roll call
  2. Public comment
  3. Consent calendar
     a. Minutes
     b. Bills
  4. Library roof
  5. Dog park fence
  """

pub const roof = "Item 4. Lind moved approval, Ford seconded."
pub const passed = "Chen moved approval, Diaz seconded. Carried 4-0."

pub fn with_members(notes: Str) -> Meeting { Meeting { agenda: "{top}\n{agenda}", notes } }
pub fn without_members(notes: Str) -> Meeting { Meeting { agenda, notes } }

pub fn expect_read(meeting: Meeting, expected: [Text]) {
  expect (meeting.notes, reading_of(meeting).join("; ")) == (meeting.notes, expected.join("; "))
}

pub fn attendance(meeting: Meeting) -> Text { attendance_lines(Review(meeting)).join(" ") }

pub fn voters(meeting: Meeting, number: Str) -> Text {
  actions(Review(meeting)).first_where(row => row.number == number)?.voters else ""
}
