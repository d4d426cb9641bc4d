// Only a motion to approve approves.
import ../../rules/meeting { Meeting }
import ../../rules/review { Review }
import ../../rules/summary { actions, carried_business }
import ../../testing/agendas { short }
import ../../testing/drawing { made_up, pick }
import ../../testing/read_back { expect_read, outcomes_of }
import ../../testing/sentences { carried, moved }

test "an item that's put off is carried over" {
  for (wording, outcome) in [
    ("to continue the item", "Postponed"),
    ("to hold the fence until spring", "Postponed"),
    ("to send the fence back to the Parks Committee", "Referred"),
  ] {
    notes = "Item 4. {carried(wording)}"
    expect_read(short.meeting(notes), ["4 {outcome}, Chen / Diaz, 4–1"])
    expect carried_business(Review(short.meeting(notes))).last()?.status == outcome
  }
}

test "a motion that isn't understood is reported in its own words" {
  notes = "Item 4. {carried("to rethink the fence")}"
  expect_read(short.meeting(notes), ["4 Motion carried, Chen / Diaz, 4–1"])
  expect actions(Review(short.meeting(notes)))[5].detail == "Moved to rethink the fence."
}

test "so is one on a whole bundle" {
  row = actions(Review(Meeting {
    agenda: short.text,
    notes: carried("to rethink the consent calendar"),
  }))[1]

  expect (row.outcome, row.detail) == ("Motion carried", "Moved to rethink the consent calendar.")
}

test "a motion on the order of business approves nothing" {
  reordering = carried(
    each(
      "to consider item 4 next",
      "to add item 4 to the consent calendar",
      "to approve the agenda with item 4 removed",
      "to hear the library roof before the consent calendar",
    )
  )

  expect_read(short.meeting(reordering), [])
  expect_read(short.meeting("{reordering} {moved} Carried 4-1."), ["3 Approved, Chen / Diaz, 4–1"])
}

test "words that the page can't know never approve anything" (
  letters: List<u8>,
  form: u8,
  name: u8,
) {
  word = made_up(letters)
  item = pick(["item 4", "the fence", "the dog park fence"], name)
  notes = pick(
    [
      carried("to {word} {item}"),
      carried("that we {word} {item}"),
      carried("that {item} be {word}ed"),
      carried("a {word} of {item}"),
      carried("{item} to the {word}"),
      "Council voted 4-1 to {word} {item}.",
      "Motion to {word} {item} carried 4-1.",
      "Item 4 {word}ed, 4-1.",
      "Item 4: {word} it, carried 4-1.",
    ],
    form,
  )

  expect (notes, outcomes_of(short.meeting("Item 4.\n{notes}"))) == (notes, ["4 Motion carried"])
}

test "however an item is put off, it's carried over" {
  item = each("item 4", "the fence", "it")
  (wording, outcome) = each(
    ("to continue {item}", "Postponed"),
    ("to continue {item} for a month", "Postponed"),
    ("to hold {item}", "Postponed"),
    ("to hold {item} until spring", "Postponed"),
    ("to put {item} on hold", "Postponed"),
    ("to consider {item} at the next meeting", "Postponed"),
    ("to approve postponing {item}", "Postponed"),
    ("that the postponement of {item} be approved", "Postponed"),
    ("to grant a continuance of {item}", "Postponed"),
    ("to accept the request to table {item}", "Tabled"),
    ("to send {item} to the Parks Committee", "Referred"),
    ("to send {item} back to staff", "Referred"),
    ("to approve the referral of {item}", "Referred"),
  )

  pending = each("", "Ford moved approval.")
  expect (wording, outcomes_of(short.meeting("Item 4. {pending} {carried(wording)}")))
    == (wording, ["4 {outcome}"])
}

test "a delay that's noted only by its result isn't an approval" {
  notes = each(
    "Postponement of item 4 approved 4-1.",
    "Item 4 continuance passed 4-1.",
    "Request to postpone item 4 granted, 4-1.",
    "Item 4 continued, 4-1.",
    "Item 4. Chen moved approval. Continued, 4-1.",
    "Item 4. Chen moved approval, postponed 4-1.",
    "Item 4 held until spring, 4-1.",
  )

  expect_read(short.meeting(notes), ["4 Postponed, 4–1"])
}

test "however business is reordered, it's decided only by its own motion" {
  item = each("item 4", "the dog park fence", "2c", "the consent calendar")
  reordering = each(
    carried(
      "to {each("consider", "hear", "discuss", "take", "move", "put")} {item} {each("first", "before item 3")}"
    ),
    carried("to hear {item}"),
    carried("to place {item} on the consent calendar"),
    carried("that {item} be heard last"),
    carried("to add {item} to the agenda"),
    carried("to approve moving {item} up"),
    carried("to {each("approve", "adopt")} the agenda {each("with", "moving", "without")} {item}"),
    "Agenda with {item} moved up approved 4-1.",
    "Moving {item} up approved 4-1.",
  )

  expect_read(short.meeting(reordering), [])
  expect_read(short.meeting("{reordering}\nItem 4. {carried("approval")}"), [
    "4 Approved, Chen / Diaz, 4–1",
  ])
}

test "the agenda's own approval is still an item" {
  notes = carried("to approve the agenda{each("", " with item 2 removed", " without the roof")}")
  review = Review(Meeting { agenda: "1. Approval of the agenda\n2. Roof", notes })
  expect actions(review).map(row => row.outcome) == ["Approved", "Unresolved"]
}

test "everyday approvals approve" {
  wording = each(
    "to {each("award", "authorize", "fund", "buy", "build", "ratify", "renew", "sign for")} the fence",
    "to appoint Lee to oversee the fence",
    "to apply for a fence grant",
    "to approve the fence before spring",
    "to approve agenda item 4",
    "to approve item 4 and continue item 3",
    "to approve the fence and postpone the roof",
    "that the City Council approve item 4",
    "that the fence be awarded to Apex",
    "the fence",
    "item 4 as presented",
    "the staff recommendation",
    "Resolution 2027-04 on the fence",
  )

  expect_read(short.meeting("Item 4. {carried(wording)}"), ["4 Approved, Chen / Diaz, 4–1"])
}

test "an item that's called a deferral can be approved" {
  review =
    Review(Meeting { agenda: "1. Fee deferral", notes: carried("to approve the fee deferral") })
  expect actions(review)[0].outcome == "Approved"
}

test "a motion that wasn't understood doesn't stand in the way of an approval" {
  approval = "Item 4: {carried("approval")}"
  expect outcomes_of(short.meeting("{carried("to revisit item 4")}\n{approval}")) == ["4 Approved"]
  expect outcomes_of(short.meeting("{carried("to cancel item 4")}\n{approval}")) == []
  expect outcomes_of(short.meeting("Item 4. {carried("to rethink the fence")} Item approved."))
    == ["4 Motion carried"]
}

test "a result in the motion's own sentence says what was done" {
  notes = "On a motion by Chen, seconded by Diaz, the library roof bid from Apex was approved 4-1."
  expect_read(short.meeting(notes), ["3 Approved, Chen / Diaz, 4–1"])
  expect_read(short.meeting("On a motion by Chen, the fence was postponed 4-1."), [
    "4 Postponed, Chen, 4–1",
  ])
  expect_read(
    short.meeting("Item 3. Chen moved approval, {each("no vote taken", "no action")}."),
    [],
  )
}

test "the meeting turns to an item that's moved up, and not to one that a procedure mentions" {
  next = carried("approval")
  expect outcomes_of(short.meeting("Consent. {carried("to hear the roof before consent")} {next}"))
    == ["3 Approved"]
  expect outcomes_of(
    short.meeting("Item 3. {carried("to waive the dog park fence reading")} {next}")
  ) == ["3 Approved"]
}
