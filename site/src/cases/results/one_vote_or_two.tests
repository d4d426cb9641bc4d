// Results that stand side by side are one vote if they agree, and two if they can't be one.
import ../../rules/meeting { Meeting }
import ../../testing/agendas { long }
import ../../testing/read_back { expect_read, reading_of }
import ../../testing/sentences { approved, vote }

const moved = "Item 5. Chen moved approval, Diaz seconded."
const amending = "{moved} Ford moved to amend, Lind seconded."
const reconsidering = "Item 5. {vote}\nFord moved to reconsider, Lind seconded."

fn each_joint() -> Text { each(" ", "\n") }

fn each_all_ayes() -> Text {
  each("All in favor.", "All in favour.", "All were in favor.", "All ayes.")
}

test "a reconsideration that all were in favor of leaves the failure to the main motion" {
  (result, row) = each(
    ("Motion failed.", "5 Motion failed, Chen / Diaz"),
    ("Lost.", "5 Motion failed, Chen / Diaz"),
    ("Motion failed 2-3.", "5 Motion failed, Chen / Diaz, 2–3"),
    ("2-3.", "5 Motion failed, Chen / Diaz, 2–3"),
    ("Tabled.", "5 Tabled"),
  )

  expect_read(long.meeting("{reconsidering} {each_all_ayes()}{each_joint()}{result}"), [row])
}

test "so does an amendment, or a motion on procedure" {
  side = each("to amend", "to halve the cost", "to call the question")
  notes = "{moved} Ford moved {side}. {each_all_ayes()}{each_joint()}Motion failed."
  expect_read(long.meeting(notes), ["5 Motion failed, Chen / Diaz"])
}

test "all in favor, after a motion that was lost, is the vote on the one beneath it" {
  lost = "Ford moved {each("to amend", "to table")}. {each("Failed.", "No second.", "Lost 2-3.")}"
  expect_read(long.meeting("{moved} {lost}{each_joint()}{each_all_ayes()}"), [
    "5 Approved, Chen / Diaz, unanimous",
  ])
}

test "a lone motion that all were in favor of, and that failed, has no outcome" {
  result = each("All in favor. Motion failed.", "All in favor. Lost 2-3.", "Failed, all in favor.")
  expect reading_of(long.meeting("{moved} {result}")).filter(row => row != "loose end?") == []
  expect_read(long.meeting("{moved} Motion failed{each(" unanimously", ". Unanimous")}."), [
    "5 Motion failed, Chen / Diaz, unanimous",
  ])
}

test "an approval doesn't stand if a majority may have reconsidered it" {
  count = each("4-1.", "Unanimous.", "Roll call: Chen Y, Diaz Y, Ford N.")
  notes = each(
    "{count}{each_joint()}{each("Motion failed.", "Denied.")}",
    "All in favor{each(", motion failed.", ". Denied.")}",
  )

  expect_read(long.meeting("{reconsidering} {notes}"), ["loose end?"])
}

test "it stands if the motion to reconsider was plainly lost" {
  result = each(
    "Failed 3-2.",
    "2-3. Motion failed.",
    "Vote 3-2. Motion failed for lack of two-thirds.",
    "Roll call: Chen N, Diaz N, Ford Y. Motion failed.",
  )

  expect_read(long.meeting("{reconsidering} {result}"), [approved("5")])
}

test "a count in words and the same count in figures are one vote" {
  (words, figures) = each(
    (each("All in favor", "Unanimous"), each("5-0", "4-0-1")),
    ("All in favor except Ford", "4-1"),
  )

  (first, second) = each(
    ("Carried {figures}.", "{words}."),
    ("{words}.", "Motion carried {figures}."),
    ("{words}. None opposed.", "Motion carried {figures}."),
    ("{figures}.", "{words}. Motion carried."),
    ("Carried {figures}.", "Approved, {words}."),
  )

  result = "{first}{each_joint()}{second}"
  expect_read(long.meeting("{amending} {result}"), [])
  expect_read(long.meeting("{moved} {result}"), [
    "5 Approved, Chen / Diaz, {figures.replace("-", "–")}",
  ])
}

test "they're two if they differ, or if talk comes between them" {
  result = each("Carried 3-2.", "Carried 5-0. Long talk.")
  expect_read(long.meeting("{amending} {result} All in favor."), [
    "5 Approved as amended, Chen / Diaz, unanimous",
  ])
}

test "all in favor isn't unanimous if it goes on to say otherwise" {
  expect_read(long.meeting("{moved} All in favor except Ford."), ["5 Approved, Chen / Diaz"])
  expect_read(long.meeting("{moved} All in favor: 2. Opposed: 3."), [])
}

test "a count isn't joined to a result that needs no vote" {
  expect_read(long.meeting("{moved} 4-1.\nReport received."), [approved("5"), "7 Noted"])
  expect_read(long.meeting("{reconsidering} All in favor.\nWithdrawn."), [])
}

test "a result under the next item isn't joined to this one's vote" {
  turn = each("Item 5.", "5. Dog park fence", "The fence.", "Fence: long talk.", "Back to item 5.")
  (count, shown) = each(("4-1.", "4–1"), ("All in favor.", "unanimous"))
  (result, row) = each(
    ("Tabled.", "5 Tabled"),
    ("Approved.", "5 Approved"),
    ("Denied.", "5 Denied"),
    ("Failed.", "loose end?"),
  )

  roof = "Item 4. Chen moved approval, Diaz seconded."
  expect_read(long.meeting("{roof} {count}\n{turn}\n{result}"), [
    "4 Approved, Chen / Diaz, {shown}",
    row,
  ])
  expect_read(long.meeting("{roof} Carried.\n{turn}\n{count}"), [
    "4 Approved, Chen / Diaz",
    "loose end?",
  ])
}

test "nor is one under a heading that the agenda doesn't have" {
  notes = "{moved} 4-1.\n{each("Stop sign:", "Item 9.")}\nFailed."
  expect_read(long.meeting(notes), [approved("5"), "loose end?"])
}

test "a remark doesn't part an amendment's count from its verdict" {
  remark = each(
    "Ford explained her vote.",
    "Diaz asked whether this affects item 4.",
    "Opposed:\nFord and Lind.",
    "Ayes: Chen, Park, Bills.",
  )

  expect_read(long.meeting("{amending} Vote 3-2.\n{remark}\nMotion carried."), [])
}

test "a vote in three sentences is still one, though an item is called an amendment" {
  result = each("Vote 5-0. Amendment carried. All in favor.", "Vote 3-2. Amendment carried. 3-2.")
  expect_read(long.meeting("{amending} {result}"), [])
  expect_read(long.meeting("{amending} Vote 3-2.\nAmendment carried.\nMotion carried 4-1."), [
    "5 Approved as amended, Chen / Diaz, 4–1",
  ])
}

test "a count that begins a line is a vote, unless items are numbered like that" {
  expect_read(long.meeting("{amending}\n4-1. Main motion carried 5-2."), [
    "5 Approved as amended, Chen / Diaz, 5–2",
  ])

  notes = "Roof: Chen moved approval.\n4-2. Vans"
  expect reading_of(Meeting { agenda: "4-1. Roof\n4-2. Vans", notes }) == []
}

test "one that looks like a heading doesn't let the verdict pass the main motion" {
  remark = each("Abstained:", "Fence.", "Fence: Ford explained her vote.", "Item 5.")
  (first, second) = each(("Vote 3-2.", each("Motion carried.", "Approved.")), ("Carried.", "3-2."))
  expect_read(long.meeting("{amending} {first}\n{remark}\n{second}"), ["loose end?"])
}
