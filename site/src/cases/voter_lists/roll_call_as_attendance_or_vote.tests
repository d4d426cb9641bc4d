// A roll call is attendance, or else the vote on the pending motion.
import ../../rules/review { Review }
import ../../testing/agendas { short }
import ../../testing/read_back { expect_read, reading_of }
import ../../testing/sentences { moved }

test "a roll call decides the pending motion, and attendance is noted" {
  attendance = "Roll call: Chen, Diaz, Ford, Park present."
  expect_read(
    short.meeting("{attendance} {moved} Roll call: Chen Y, Diaz Y, Park Y, Ford N. Passed."),
    ["1 Noted", "3 Approved, Chen / Diaz"],
  )

  expect_read(short.meeting("{moved} Roll call: Chen Y, Park Y, Ford N. Passed."), [
    "3 Approved, Chen / Diaz",
  ])
  expect_read(short.meeting("{moved} Roll call 4-1."), ["3 Approved, Chen / Diaz, 4–1"])
}

// Two of these voters share a word with an item.
fn each_roll_call() -> Text {
  opening = each("Roll call:", "Roll call vote -", "On a roll-call vote:", "Roll call.", "Vote:")
  ballots = each(
    "Chen Y, Park Y, Bills Y, Ford N",
    "Park aye; Bills aye; Chen aye; Ford nay",
    "Chen, Park and Bills yes, Ford no, Lind absent",
    "Ayes: Park, Bills, Chen. Nays: Ford",
    "Park - yes\nBills - yes\nChen - yes\nFord - no",
    "chen y, park y, bills y, ford n",
  )

  "{opening}{each(" ", "\n")}{ballots}"
}

test "notes come to the same with a roll call as without it" {
  roll_call = each_roll_call()
  joint = each(". ", ", ", " - ", "\n")
  before = each(
    Text(moved),
    "{moved} Ford moved to amend.",
    "{moved} Ford moved to table.",
    "Chen moved the consent calendar.",
  )

  verdict = each("Passed.", "Motion failed.", "Carried 3-1.")
  expect_read(
    short.meeting("{before} {roll_call}{joint}{verdict}"),
    reading_of(short.meeting("{before} {verdict}")),
  )
  expect_read(
    short.meeting("{before} {verdict} {roll_call}."),
    reading_of(short.meeting("{before} {verdict}")),
  )
}

test "a roll call with no verdict is counted" {
  roll_call = each_roll_call()
  expect_read(short.meeting("{moved} {roll_call}."), ["3 Approved, Chen / Diaz, 3–1"])
  expect_read(short.meeting("{moved} Ford moved to amend. {roll_call}."), [])
}

test "a roll call that doesn't give both sides isn't guessed at" {
  expect_read(
    short.meeting("{moved} Roll call: {each("Ford no, Park no", "Ford no, the rest yes")}."),
    [],
  )
  expect_read(short.meeting("{moved} Roll call: Chen Y, Park N, Ford N."), [
    "3 Motion failed, Chen / Diaz, 1–2",
  ])
}

test "a count by roll call is the motion's wherever it's written" {
  vote = each(
    "roll call 4-1",
    "roll call: 4-1",
    "roll call taken, 4-1",
    "on roll call, carried 4-1",
    "passed on roll call, 4-1",
    "carried. Roll call 4-1",
  )
  notes = "Item 3. Chen moved approval, Diaz seconded{each(". ", ", ", "\n")}{vote}."
  expect_read(short.meeting(notes), ["3 Approved, Chen / Diaz, 4–1"])
}

test "a roll call that names its item stands for a motion, as any count does" {
  vote =
    each("Item 3: roll call 4-1.", "Library roof, roll call 4-1.", "Roof passed by roll call, 4-1.")
  expect_read(short.meeting(vote), ["3 Approved, 4–1"])
}

test "a roll call with no motion approves nothing" {
  attendance = each("Roll call.", "Roll call 5-0.", "Roll call: Chen Y, Park Y, Ford N.")
  expect_read(short.meeting(attendance), ["1 Noted"])

  review = Review(short.meeting("Item 3. Roll call 4-1."))
  expect review.fates.all(fate => fate is :unresolved(_))
  expect review.questions[0] is :stray_vote(_)
}

test "a verdict that follows the last voter isn't taken for a voter" {
  verdict = each("Lost", "Defeated", "Denied")
  expect_read(short.meeting("{moved} Roll call: Chen Y, Park Y, Ford N. {verdict}."), [
    "3 Motion failed, Chen / Diaz",
  ])
}
