// Why a motion was lost.
import ../../testing/agendas { short }
import ../../testing/read_back { expect_read }
import ../../testing/sentences { moved }

test "a motion that lacks a majority has failed, and one that lacks a second has no second" {
  expect_read(short.meeting("{moved} Vote 3-2. Motion failed for lack of a two-thirds majority."), [
    "3 Motion failed, Chen / Diaz, 3–2",
  ])
  expect_read(short.meeting("{moved} Motion failed for lack of a second."), [
    "3 No second, Chen / Diaz",
  ])
}

test "the reason that's given for a failure never makes it anything but a failure" {
  verb = each("failed", "fails", "lost", "died")
  reason = each(
    "for lack of a majority",
    "for lack of a two-thirds majority",
    "for lack of four votes",
    "for want of a supermajority",
    "due to lack of a quorum",
    "because it needed four votes",
    "(two-thirds required)",
  )

  notes = each(
    "Vote 3-2. Motion {verb} {reason}.",
    "Vote 3-2, motion {verb} {reason}.",
    "Motion {verb} 3-2 {reason}.",
    "Motion {verb} {reason}, 3-2.",
  )

  expect_read(short.meeting("{moved} {notes}"), ["3 Motion failed, Chen / Diaz, 3–2"])
}

test "with no count, a motion has no second only if that's what it lacked" {
  verb = each("failed", "fails", "died", "dies")
  link = each("for lack of", "for want of", "due to lack of")
  motion = each("Motion", "Motion to approve")
  lost = "Item 3. Chen moved approval. {motion} {verb} {link}"
  expect_read(short.meeting("{lost} {each("a second", "second", "a seconder", "a 2nd")}."), [
    "3 No second, Chen",
  ])

  expect_read(short.meeting("{lost} {each("a majority", "votes", "a quorum")}."), [
    "3 Motion failed, Chen",
  ])
}
