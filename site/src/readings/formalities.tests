// The call to order, the roll call, the pledge and public comment take only a motion that names
// them.
import ../review { Review }
import ./creek { expect_read, passed, with_members, without_members }

const referral = """
  Public comment.
  Resident asked about a crosswalk.
  Chen moved to refer it to staff, Diaz seconded. Carried 5-0.
  """

test "what a resident asked for is referred, and public comment isn't" {
  meeting = each(with_members(referral), without_members(referral))
  expect_read(meeting, ["2 Noted", " Referred, Chen / Diaz, 5–0", "not listed?"])
  expect not Review(meeting).carried_over().has(1)
}

test "the roll call isn't approved by a motion on something else" {
  expect_read(with_members("Roll call.\nSnowplow rental.\n{passed}"), [
    "1 Noted",
    " Approved, Chen / Diaz, 4–0",
    "not listed?",
  ])
}

test "a motion that names public comment is on it" {
  moved = "Public comment.\nChen moved to ~ public comment, Diaz seconded. Carried 5-0."
  expect_read(with_members(moved.replace("~", "postpone")), ["2 Postponed, Chen / Diaz, 5–0"])
  expect_read(with_members(moved.replace("~", "close")), ["2 Noted"])
}
