// A list of names ends at the next heading, though it has no full stop.
import ../../reading/words/words { capitalized }
import ../../testing/agendas { with_comment }
import ../../testing/drawing { made_up }
import ../../testing/read_back { attendance_at, expect_read, reading_of, voters }
import ../../testing/sentences { passed, roof }

const without_moss = "Present: Chen, Diaz, Ford, Lind. Absent: Moss."

test "the vote under a heading doesn't go to the item whose lists are above it" {
  failed = "{roof}\nMotion failed by the following vote:\nAYES: Ford, Lind\nNOES: Chen, Diaz"
  fence = "DOG PARK FENCE\n{passed}"
  expect_read(with_comment.with_members("{failed}\nABSENT: Moss\n\n{fence}"), [
    "1 Noted",
    "4 Motion failed, Lind / Ford, 2–2",
    "5 Approved, Chen / Diaz, 4–0",
  ])

  expect_read(with_comment.with_members("{failed}, Moss\nABSENT: None\n\n{fence}"), [
    "4 Motion failed, Lind / Ford, 2–3",
    "5 Approved, Chen / Diaz, 4–0",
  ])
}

test "the headings after the roll call are taken up" {
  headings = ["Roll Call", "Public Comment", "Consent Calendar"]
  is_in_capitals = each(false, true)
  (colon, gap) = (each("", ":"), each("\n\n", "\n"))
  [roll, comment, consent] = headings.map(
    it => "{if is_in_capitals { it.upper_ascii() } else { Text(it) }}{colon}"
  ) else panic("there are three")
  lists = "Present: Chen, Diaz, Ford, Lind\nAbsent: Moss"
  meeting = with_comment.with_members("{roll}\n{lists}{gap}{comment}\nNone{gap}{consent}\n{passed}")
  expect_read(meeting, [
    "1 Noted",
    "2 Noted",
    "3a Approved, Chen / Diaz, 4–0",
    "3b Approved, Chen / Diaz, 4–0",
  ])

  expect voters(meeting, each("3a", "3b")) == "Ayes: Chen, Diaz, Ford, Lind. Absent: Moss."
}

test "members who are named under a heading aren't on the list above it" {
  lists = "Present: Chen, Diaz, Ford, Lind\nAbsent: Moss"
  meeting = with_comment.with_members("{lists}\nLibrary Roof\nChen/Diaz\nApproved 4-0")
  expect attendance_at(meeting) == without_moss
  expect_read(meeting, ["1 Noted", "4 Approved, 4–0"])
}

test "a list may run over blank lines and other people's names" {
  list = "Present: Mayor Chen\nLuis Diaz\nClerk Okafor\nPat Ford\n\nEva Lind"
  meeting = with_comment.with_members("{list}\nNew Business\nLibrary Roof\n{passed}")
  expect attendance_at(meeting) == without_moss
  expect_read(meeting, ["1 Noted", "4 Approved, Chen / Diaz, 4–0"])
}

fn attendance_around(line: Str) -> Text {
  var meeting = with_comment.with_members("Present: Chen, Diaz\n{line}\nFord\nLind")
  meeting.agenda.add("\n6. Town manager's report\n7. Clerk's report\n8. Moss\n9. Clerk's pay")
  attendance_at(meeting)
}

const only_two = "Present: Chen, Diaz. Absent: Ford, Lind, Moss."

test attendance_around {
  "Town Manager Lee"      => without_moss
  "Clerk: Okafor"         => without_moss
  "JO SMITH"              => without_moss
  "Councilmembers:"       => without_moss
  "Moss"                  => "Present: Chen, Diaz, Ford, Lind, Moss."
  "Moss:"                 => only_two
  "Town Manager's Update" => only_two
  "Clerk's Pay Review"    => only_two
  "Bill Jones"            => only_two
}

test "a title after a bare roll call is taken up, even on the same line" {
  meeting = with_comment.with_members("Roll call.{each(" ", "\n")}Library Roof. {passed}")
  expect_read(meeting, ["1 Noted", "4 Approved, Chen / Diaz, 4–0"])
}

test "a mover and a seconder end a list, whatever their heading was taken for" {
  expect attendance_at(
    with_comment.with_members("Absent: Moss\nSnowplow Rental\nChen/Diaz\nApproved")
  ) == without_moss
  expect attendance_at(with_comment.with_members("Absent:\nFord/Moss"))
    .ends_with("Absent: Ford, Moss.")
}

const name_lists: List<Text> = [
  "Present: Chen, Diaz, Ford, Lind",
  "Present:\nChen\nDiaz\nClerk Okafor\nFord",
  "Roll call: Chen, Diaz, Ford, Lind",
  "All present except Moss",
  "Absent: Moss",
  "ABSENT: None",
  "Apologies from Moss (ill)",
  "Recused: Moss",
  "{roof}\nFailed by the following vote:\nAYES: Ford, Lind\nNOES: Chen, Diaz",
  "{roof}\nFailed 2-2\nAyes: Ford, Lind\nNoes: Chen, Diaz\nAbstain: None",
  "{roof}\nFailed 2-2\nAyes: Ford, Lind\nNoes: Chen, Diaz\nAbsent: Moss",
]

// The last item of the agenda is drawn, and its title stands for TITLE.
const titles: List<Text> = [
  "TITLE", "TITLE:", "Back To TITLE", "TITLE Continued", "TITLE - Chen/Diaz", "Fence", "Minutes",
  "Public Comment: None", "Consent Calendar", "Ford Truck Lease", "Clerk's Report", "New Business",
  "IV. Old Business", "Announcements", "Finance", "Snowplow Rental:",
]

const sequels: List<Text> = [passed, "Chen/Diaz\nApproved 4-0", "Pat Ford\nTabled", "None"]

test "from a heading on, the notes are read as if the list above it had a full stop" (
  list: u8,
  heading: u8,
  sequel: u8,
  letters: List<u8>,
  is_in_capitals: Bool,
  has_gap: Bool,
) {
  title = "{capitalized(made_up(letters))} Plan"
  more = "6. Finance\na. Ford truck lease\n7. Clerk's report\n8. {title}"
  line = titles[heading % titles.size].replace("TITLE", title)
  rest =
    "{if is_in_capitals { line.upper_ascii() } else { line }}\n{sequels[sequel % sequels.size]}"
  [open, stopped] = ["", "."].map(stop => {
    var meeting = with_comment.with_members(
      "{name_lists[list % name_lists.size]}{stop}\n{if has_gap { "\n" } else { "" }}{rest}"
    )
    meeting.agenda.add("\n{more}")
    (meeting.notes, reading_of(meeting), attendance_at(meeting), voters(meeting, "4"))
  }) else panic("there are two")

  expect open == (open.0, stopped.1, stopped.2, stopped.3)
}
