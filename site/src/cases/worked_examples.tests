// README.md's example, and a worked case of each of several rules and limits.
import ../rules/floor { Place }
import ../rules/meeting { Meeting }
import ../rules/review { Review }
import ../rules/summary { summary_text }
import ../testing/agendas { short, top }
import ../testing/read_back { attendance_at, expect_read, row, row_in }
import ../testing/sentences { moved }

const example_notes = """
  All present.
  Diaz pulled 2c.
  Chen moved the consent calendar, Diaz seconded. Carried 5-0.
  Item 3. Chen moved approval, Diaz seconded.
  Ford moved to amend to cap the cost, Lind seconded. Carried 3-2.
  Item 4. Lind moved to postpone, Moss seconded. Carried 4-1 (Ford no).
  """

const example_summary = """
  Alder Creek Town Council
  ACTION SUMMARY
  Draft, with 2 questions still open

  Present: Chen, Diaz, Ford, Lind, Moss.

  1 Roll call: Noted

  2a Minutes: Approved
      In a bundle. Chen / Diaz. Vote: 5–0.
      Ayes: Chen, Diaz, Ford, Lind, Moss.

  2b Bills: Approved
      In a bundle. Chen / Diaz. Vote: 5–0.
      Ayes: Chen, Diaz, Ford, Lind, Moss.

  2c Tree contract: Unresolved
      It was pulled from the bundle, so the bundle's vote doesn't count for it.

  3 Library roof: Unresolved
      It was moved, but the notes have no vote on the main motion.

  4 Dog park fence: Postponed
      Moved to postpone. Lind / Moss. Vote: 4–1.
      Ayes: Chen, Diaz, Lind, Moss. Noes: Ford.

  CARRIED OVER
  - Tree contract: Unresolved
  - Library roof: Unresolved
  - Dog park fence: Postponed

  """

const unanimous = "Chen moved approval, Diaz seconded. Carried unanimously."

test "README.md's example gives the summary that it shows" {
  review = Review(short.with_members(example_notes))
  expect summary_text(review) == example_summary
  expect review.questions == [:no_outcome(3), :no_outcome(4)]
}

test "a member who steps out misses just the vote that's taken meanwhile" {
  (label, left, returned) = each(
    ("Voting members", "stepped out", "came back"),
    ("Council members", "departed", "rejoined"),
  )
  meeting = Meeting {
    agenda: "{top.replace("Members", label)}\n{short.text}",
    notes: """
      All present.
      Ford {left} 7:40.
      Item 3. {unanimous}
      Ford {returned} 7:55.
      Item 4. {unanimous}
      """,
  }

  expect attendance_at(meeting)
    == "Present: Chen, Diaz, Ford (left 7:40, returned 7:55), Lind, Moss."
  expect row_in(meeting, "3") == "Approved | 4–0 | Ayes: Chen, Diaz, Lind, Moss. Absent: Ford."
  expect row_in(meeting, "4") == "Approved | 5–0 | Ayes: Chen, Diaz, Ford, Lind, Moss."
}

const two_calendars = """
  {top}
  1. Roll call
  2. Consent calendar
  a. Minutes
  b. Bills
  3. Library roof
  4. Water district consent calendar
  a. Pump repair
  b. Meter order
  """

test "a motion on both calendars is listed as not on the agenda" {
  notes =
    "Chen moved to approve {each("both calendars", "items 2 and 4")}, Diaz seconded. Carried 5-0."
  expect_read(Meeting { agenda: two_calendars, notes }, [
    " Approved, Chen / Diaz, 5–0",
    "not listed?",
  ])
}

test "a recusal from consent is from both calendars" {
  notes =
    "Ford recused from consent.\nItem 2. {unanimous}\nItem 3. {unanimous}\nItem 4. {unanimous}"
  meeting = Meeting { agenda: two_calendars, notes }
  expect row_in(meeting, each("2a", "2b", "4a", "4b"))
    == "Approved | 4–0 | Ayes: Chen, Diaz, Lind, Moss. Recused: Ford."
  expect row_in(meeting, "3") == "Approved | 5–0 | Ayes: Chen, Diaz, Ford, Lind, Moss."
}

fn roof_needing(need: Str) -> Text {
  var meeting = short.with_members("{moved} Carried 3-2.")
  meeting.agenda = meeting.agenda.replace("Library roof", "Library roof ({need})")
  row_in(meeting, "3")
}

test "a fraction sets the votes that an item needs, and a bare supermajority doesn't" {
  expect roof_needing("supermajority required")
    == "Approved | 3–2 | Not recorded: Chen, Diaz, Ford, Lind, Moss."
  expect roof_needing("4/5 vote") == "Unresolved | It had 3 ayes and needs 4."
}

test "an amendment still takes the vote once its mover withdraws his idea" {
  amended = "{moved} Ford moved to amend to cap the cost, Lind seconded."
  expect row("{amended} Ford withdrew his idea. Carried 3-2.", "3")
    == "Unresolved | It was moved, but the notes have no vote on the main motion."
}

test "a motion with no words approves, though staff was against it" {
  notes = "Item 3. Staff was against it. So moved by Ford, seconded by Diaz. Carried 5-0."
  expect_read(short.with_members(notes), ["3 Approved, Ford / Diaz, 5–0"])
}

test "a motion under STAFF REPORT isn't the item's until she pairs the two" {
  var meeting =
    short.with_members("Item 3\nSTAFF REPORT\nChen moved approval, Diaz seconded. Carried 5-0.")
  expect_read(meeting, [" Approved, Chen / Diaz, 5–0", "not listed?"])
  review = Review(meeting)
  expect (review.items[6].title, review.unlisted[0].guess) == ("STAFF REPORT", 4)

  meeting.mark(Place { line: 2, clause: 0 }, :item(review.items[4].key))
  expect_read(meeting, ["3 Approved, Chen / Diaz, 5–0"])
}
