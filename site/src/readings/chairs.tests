// Whoever chairs the meeting is present, though the list of those present leaves her off.
import ../meeting { Meeting }
import ../review { Review }
import ../sample { sample }
import ../summary { actions, attendance_lines }
import ./council { moved }
import ./voters { meeting_of, row }

const everyone = "Present: Chen, Diaz, Ford, Lind, Moss."

fn attendance(notes: Str) -> Text { attendance_lines(Review(meeting_of(notes))).join(" ") }

test "the mayor is at her own meeting" {
  opening = each(
    "Mayor Chen called the meeting to order at 7:00.\nCouncil members present: Diaz, Ford, Lind, Moss.",
    "Meeting called to order by Mayor Chen at 7:00 with Diaz, Ford, Lind and Moss present.",
    "Presiding: Mayor Chen\nPresent: Diaz, Ford, Lind, Moss",
    "Present: Cllrs Diaz, Ford, Lind, Moss\nCllr Chen in the chair.",
    "Mayor Chen called the meeting to order.",
  )

  notes = "{opening}\n{moved} Carried unanimously."
  expect attendance(notes) == everyone
  expect row(notes, "3") == "Approved | 5–0 | Ayes: Chen, Diaz, Ford, Lind, Moss."
}

test "whoever presides in her absence is present, and she isn't" {
  notes = """
    In Mayor Chen's absence, Diaz presided.
    Present: Ford, Lind, Moss.
    Item 3. Ford moved approval, Lind seconded. Carried unanimously.
    """
  expect row(notes, "3") == "Approved | 4–0 | Ayes: Diaz, Ford, Lind, Moss. Absent: Chen."
}

test "the sample keeps its votes if the mayor only calls it to order" {
  notes = sample.notes.replace(
    "Called to order 7:02. Present: Chen, ",
    "Mayor Chen called the meeting to order. Council members present: ",
  )

  expect notes != sample.notes
  expect actions(Review(Meeting { ..sample, notes })) == actions(Review(sample))
}
