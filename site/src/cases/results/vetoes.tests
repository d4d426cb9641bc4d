// An approval that's vetoed isn't published.
import ../../rules/meeting { Ruling }
import ../../rules/review { Review }
import ../../testing/agendas { short }
import ../../testing/drawing { made_up }
import ../../testing/read_back { expect_read, reading_of }
import ../../testing/sentences { moved }

test "a veto leaves the item unresolved, until the clerk records its outcome" {
  var meeting = short.meeting("{moved} Carried 4-1.\nMayor vetoed it.")
  review = Review(meeting)
  expect reading_of(meeting) == [] and review.questions.has(:no_outcome(4))
  expect review.carried_over().has(4)

  meeting.rule(Ruling { item_key: review.items[4].key, outcome: :approved })
  expect reading_of(meeting) == ["3 Approved"]
}

test "however a veto is told, just the item that it's on loses its approval" (letters: List<u8>) {
  word = made_up(letters)
  fence = "Item 4. Ford moved approval. Carried 5-0."
  roof = "{moved} Carried 4-1"
  notes = each(
    "{fence}\n{roof}{each(".", ",", ";", ".\nLong talk.")} Mayor {word} vetoed it.",
    "{fence}\n{roof}. {each("Vetoed by the mayor", "Mayor vetoes it over {word}", "Mayor's veto")}.",
    "{fence}\n{roof}. Ford mentioned the fence. The mayor then vetoed the {word} motion.",
    "{roof}.\n{fence}\n{each("Mayor vetoed the roof over {word}", "Mayor vetoed item 3", "The roof was later vetoed")}.",
    "{roof}.\nItem 4. Ford moved approval. Mayor said she vetoed the roof. Carried 5-0.",
    "{fence}\n{roof}. Mayor vetoed it. Item 3 approved.",
  )

  expect_read(short.meeting(notes), ["4 Approved, Ford, 5–0"])
}

test "a veto of a bundle, or of one of its items" {
  expect_read(short.meeting("Consent approved. Mayor vetoed it."), [], outcomes_only: true)
  expect_read(
    short.meeting("Consent approved. Mayor vetoed 2c."),
    ["2a Approved", "2b Approved"],
    outcomes_only: true,
  )
}

test "talk of a veto changes nothing" {
  talk = each(
    "Mayor {each("may", "threatened to", "did not")} veto it.",
    "Mayor has not vetoed it.",
    "Ford asked whether it could be vetoed.",
    "Mayor vetoed a like plan last year.",
    "Item 4. Mayor vetoed it.",
  )

  expect_read(short.meeting("{moved} Carried 4-1. {talk}"), ["3 Approved"], outcomes_only: true)
  expect_read(
    short.meeting("Item 3. Mayor vetoed it. Chen moved approval. Carried."),
    ["3 Approved"],
    outcomes_only: true,
  )
  expect_read(
    short.meeting("Item 3. Chen moved to approve the vetoed roof, carried."),
    ["3 Approved"],
    outcomes_only: true,
  )
  expect_read(
    short.meeting("Item 3 postponed. Mayor vetoed it."),
    ["3 Postponed"],
    outcomes_only: true,
  )
}

test "an item that was vetoed can be reconsidered" {
  notes = "{moved} Carried 4-1. Mayor vetoed it. Ford moved to reconsider. Carried. Carried 5-0."
  expect_read(short.meeting(notes), ["3 Approved, Chen / Diaz, 5–0"])
}
