// The clerk is asked which of two items a motion was on, and the one that she picks gets it.
import ../../rules/floor { Fork }
import ../../rules/meeting { Meeting, Ruling }
import ../../rules/review { Review, fork_at }
import ../../rules/summary { actions }
import ../../testing/agendas { long }
import ../../testing/read_back { expect_read, reading_of }
import ../../testing/sentences { approved, carried, vote }

// The meeting once she has answered its first question.
fn answered(meeting: Meeting, side: fn(Fork) -> List<Int>) -> Meeting {
  review = Review(meeting)
  some(:which_item(at)) = review.questions.first() else panic("she isn't asked")
  fork = fork_at(review.log, at) else panic("there's no fork")
  var changed = copy meeting
  changed.mark(fork.place, :motion_on(side(fork).map(item => copy review.items[item].key)))
  changed
}

fn staying(notes: Str) -> List<Text> {
  reading_of(answered(long.meeting(notes), fork => fork.discussed))
}

fn moving_on(notes: Str) -> List<Text> {
  reading_of(answered(long.meeting(notes), fork => fork.other))
}

test "the one that she picks gets the outcome, movers and vote" {
  (middle, other) = each(
    ("Staff report by Jones.\n{vote}", "7"),
    ("Staff report received.\n{vote}", "7"),
    ("Same contractor as item 5.\n{vote}", "5"),
    ("Funded by item 6.\n{vote}", "6"),
    ("Same contractor as item 5. Funded by item 6. {vote}", "6"),
    ("As with item 6, {vote}", "6"),
    (carried("to approve the contract"), "3c"),
    ("Long discussion.\n{carried("to approve the fence")}", "5"),
    ("Fence approved 4-1 (Chen/Diaz)", "5"),
  )

  notes = "Item 4.{each(" ", "\n")}{middle}"
  expect_read(long.meeting(notes), ["4 or {other}?"])
  expect staying(notes) == [approved("4")]
  expect moving_on(notes) == [approved(other)]
}

test "if it stayed on its item, the notes come to the same as without the mention" {
  before = each(
    "Item 4.",
    "Consent calendar.",
    "Diaz flagged 3b.\nConsent calendar.",
    "Item 4. Ford moved approval, Lind seconded.",
    "Item 4. Ford moved approval, Lind seconded. Kim moved to amend. Carried 3-2.",
  )

  mention = each("Funded by item 6.", "Staff report by Jones.", "The fence.")
  after = if before.contains("moved") {
    each(
      "Carried 4-1.",
      "Main motion failed 2-3.",
      "Roll call: Chen Y, Park Y, Ford N. Passed.",
      "Roll call 4-1.",
      vote,
      "Tabled.",
    )
  } else {
    each(
      vote,
      "Approved 4-1.",
      "Withdrawn.",
      "{vote} Item approved.",
      "Ford moved approval. Failed. {carried("to deny")}",
    )
  }

  notes = "{before}\n{mention}\n{after}"
  expect (notes, staying(notes)) == (notes, reading_of(long.meeting("{before}\n{after}")))
}

test "motions that follow from the one in question wait for the same answer" {
  notes =
    "Item 4. Ford moved to approve the fence. Kim moved to amend. Carried. {carried("to table")}"
  expect_read(long.meeting(notes), ["4 or 5?"])
  expect staying(notes) == ["4 Tabled, Chen / Diaz, 4–1"]
  expect moving_on(notes) == ["5 Tabled, Chen / Diaz, 4–1"]
}

test "once it has had its vote, a few words find the next item" {
  notes = "Item 4.\nFunded by item 6.\n{vote}\n{carried("to approve the fence")}"
  expect_read(long.meeting(notes), [approved("5"), "4 or 6?"])
}

test "an item that has its own outcome keeps it, and isn't given the other motion's wording" {
  notes = "Item 5 approved 5-0.\nItem 4.\nSame contractor as item 5.\n{vote}"
  expect_read(long.meeting(notes), ["5 Approved, 5–0", "4 or 5?"])
  expect actions(Review(long.meeting(notes)))[long.position("5")].detail == "Item 5 approved."
  expect staying(notes) == [approved("4"), "5 Approved, 5–0"]
}

test "a bundle doesn't approve an item that the motion may have taken out of it" {
  notes = "Item 4. {carried("to deny the contract")}\nConsent approved."
  expect_read(long.meeting(notes), ["3a Approved", "3b Approved", "4 or 3c?"])
  expect staying(notes)
    == ["3a Approved", "3b Approved", "3c Approved", "4 Denied, Chen / Diaz, 4–1"]
}

test "the other may be the whole consent calendar" {
  notes = "Diaz flagged 3c.\nItem 4.\nWas on the consent calendar.\n{vote}"
  expect_read(long.meeting(notes), ["4 or 3a 3b 3c?", "3c pulled?"])
  expect moving_on(notes) == [approved("3a"), approved("3b"), "3c pulled?"]
}

test "her answer follows its line, and is dropped if she rewrites that" {
  var meeting = answered(long.meeting("Item 4.\nSee item 6.\n{vote}"), fork => fork.other)
  meeting.rewrite_line(0, "Item 4.\nLong discussion.")
  expect reading_of(meeting) == [approved("6")]
  meeting.rewrite_line(3, "Ford moved approval. Carried.")
  expect reading_of(meeting) == ["4 or 6?"]
}

test "she isn't asked once she has recorded both outcomes herself" {
  var meeting = long.meeting("Item 4.\nSee item 6.\n{vote}")
  items = Review(meeting).items
  meeting.rule(Ruling { item_key: items[long.position("6")].key, outcome: :not_reached })
  expect reading_of(meeting) == ["6 Not reached", "4 or 6?"]
  meeting.rule(Ruling { item_key: items[long.position("4")].key, outcome: :approved })
  expect reading_of(meeting) == ["4 Approved", "6 Not reached"]
}

test "her answer counts in a clause that also pulls something" {
  notes = "Item 4.\nConsent calendar pulled one, {vote}"
  expect not moving_on(notes).any(row => row.contains(" or "))
}

test "she can pick a motion that isn't on the agenda" {
  notes = "Kim moved to rent a snowplow, Lind seconded.\nItem 6 funds it.\nCarried 4-1."
  expect staying(notes) == [" Approved, Kim / Lind, 4–1", "not listed?"]
}
