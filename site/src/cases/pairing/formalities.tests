// The call to order, the roll call, the pledge and public comment take only a motion that names
// them.
import ../../rules/clerk_answers { Choice }
import ../../rules/meeting { Meeting }
import ../../rules/review { Review }
import ../../testing/agendas { with_comment }
import ../../testing/drawing { made_up }
import ../../testing/read_back { expect_read, reading_of }
import ../../testing/sentences { passed }

const referral = """
  Public comment.
  Resident asked about a crosswalk.
  Chen moved to refer it to staff, Diaz seconded. Carried 5-0.
  """

test "what a resident asked for is referred, and public comment isn't" {
  meeting = each(with_comment.with_members(referral), with_comment.meeting(referral))
  expect_read(meeting, ["2 Noted", " Referred, Chen / Diaz, 5–0", "not listed?"])
  expect not Review(meeting).carried_over().has(1)
}

test "the roll call isn't approved by a motion on something else" {
  expect_read(with_comment.with_members("Roll call.\nSnowplow rental.\n{passed}"), [
    "1 Noted",
    " Approved, Chen / Diaz, 4–0",
    "not listed?",
  ])
}

test "a motion that names public comment is on it" {
  moved = "Public comment.\nChen moved to ~ public comment, Diaz seconded. Carried 5-0."
  expect_read(with_comment.with_members(moved.replace("~", "postpone")), [
    "2 Postponed, Chen / Diaz, 5–0",
  ])
  expect_read(with_comment.with_members(moved.replace("~", "close")), ["2 Noted"])
}

fn read(notes: Str) -> Text { reading_of(with_comment.with_members(notes)).join("; ") }

test read {
  "Roll call.\nChen moved to postpone the roll call, Diaz seconded. Carried." => "1 Postponed, Chen / Diaz"
  "Public comment.\nChen moved to table item 2. Carried."       => "2 Tabled, Chen"
  "Public comment: postponed."                                  => "2 Postponed"
  "Public comment.\nReferred to staff."                         => "2 Noted;  Referred; not listed?"
  "Public comment.\nChen moved to postpone the fence. Carried." => "2 Noted; 5 Postponed, Chen"
  "Public comment.\nChen moved approval.\nFord moved to table it. Carried." => "2 Noted;  Tabled, Ford; not listed?"
  "Public comment.\nChen moved to refer it. Failed.\nFord moved approval. Carried." => "2 Noted;  Approved, Ford; not listed?; not listed?"
}

test "she can pair such a motion with any item, or leave it out" {
  (choice, expected) = each(
    (Choice.item("public comment\n0"), "2 Referred, Chen / Diaz, 5–0"),
    (Choice.item("dog park fence\n0"), "2 Noted; 5 Referred, Chen / Diaz, 5–0"),
    (Choice.added, "2 Noted;  Referred, Chen / Diaz, 5–0"),
    (Choice.aside, "2 Noted"),
  )

  var meeting = with_comment.with_members(referral)
  meeting.mark(Review(meeting).unlisted[0].place, choice)
  expect reading_of(meeting).join("; ") == expected
}

test "other items that are only heard still take a motion that names nothing" {
  title = each("Manager's report", "Public comment policy", "Attendance report")
  meeting = Meeting { agenda: "1. {title}", notes: "Item 1.\n{passed}" }
  expect_read(meeting, ["1 Approved, Chen / Diaz, 4–0"])
}

test "a motion that doesn't name a formality is listed, and leaves it Noted" (letters: List<u8>) {
  title = each("Call to order", "Roll call", "Pledge of Allegiance", "Public comment period")
  matter = made_up(letters)
  motion = each(
    "Chen moved {each("approval", "to table it", "to postpone", "to refer her comments")}. Carried.",
    "Chen moved to call a {matter} election. {each("Carried", "Failed 1-4", "No second")}.",
    "Chen moved to pledge $500 to {matter}. Carried.",
    "Chen moved to refer the {matter} from {title.lower_ascii()} to staff. Carried.",
    "Chen moved approval by roll call. Carried.",
    each("Chen/Diaz, approved 5-0.", "{matter} referred to staff, 5-0."),
  )

  notes = "{each("{title}.\n", "Item 1.\nResident spoke.\n", "Item 1: ")}{motion}"
  review = Review(Meeting { agenda: "1. {title}\n2. Library roof", notes })
  expect (notes, review.fates[0].outcome(), review.unlisted.size) == (notes, :noted, 1)
}
