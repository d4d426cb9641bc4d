// The call to order, the roll call, the pledge and public comment take only a motion that names
// them.
import ../meeting { Meeting }
import ../review { Review }
import ./council { made_up }
import ./creek { expect_read, passed, with_members, without_members }

const referral = """
  Public comment.
  Resident asked about a crosswalk.
  Chen moved to refer it to staff, Diaz seconded. Carried 5-0.
  """

test "what a resident asked for is referred, and public comment isn't" {
  meeting = each(with_members(referral), without_members(referral))
  expect_read(meeting, ["2 Noted", " Referred, Chen / Diaz, 5–0", "not listed?"])
  expect not Review(meeting).carried_over().has(1)
}

test "the roll call isn't approved by a motion on something else" {
  expect_read(with_members("Roll call.\nSnowplow rental.\n{passed}"), [
    "1 Noted",
    " Approved, Chen / Diaz, 4–0",
    "not listed?",
  ])
}

test "a motion that names public comment is on it" {
  moved = "Public comment.\nChen moved to ~ public comment, Diaz seconded. Carried 5-0."
  expect_read(with_members(moved.replace("~", "postpone")), ["2 Postponed, Chen / Diaz, 5–0"])
  expect_read(with_members(moved.replace("~", "close")), ["2 Noted"])
}

test "a motion that doesn't name a formality is listed, and leaves it Noted" (letters: List<u8>) {
  title = each("Call to order", "Roll call", "Pledge of Allegiance", "Public comment period")
  matter = made_up(letters)
  motion = each(
    "Chen moved {each("approval", "to table it", "to postpone", "to refer her comments")}. Carried.",
    "Chen moved to call a {matter} election. {each("Carried", "Failed 1-4", "No second")}.",
    "Chen moved to pledge $500 to {matter}. Carried.",
    "Chen moved to refer the {matter} from {title.lower_ascii()} to staff. Carried.",
    "Chen moved approval by roll call. Carried.",
    each("Chen/Diaz, approved 5-0.", "{matter} referred to staff, 5-0."),
  )

  notes = "{each("{title}.\n", "Item 1.\nResident spoke.\n", "Item 1: ")}{motion}"
  review = Review(Meeting { agenda: "1. {title}\n2. Library roof", notes })
  expect (notes, review.fates[0].outcome(), review.unlisted.size) == (notes, :noted, 1)
}
