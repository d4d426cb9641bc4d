// What's written under an item only describes it, and never takes its row.
import ../../rules/meeting { Meeting }
import ../../rules/review { Review }
import ../../rules/summary { carried_business }
import ../../testing/read_back { reading_of }

const agenda = """
  1. Roll call
  2. Library roof
     - Cost: $48,000
  3. Public comment
  Speakers are limited to 3 minutes.
  4. New business
     - Dog park fence
     - Snowplow
  """

const notes = """
  Roll call.
  Library roof. Chen moved approval, Diaz seconded. Carried 4-1.
  Public comment: none.
  """

fn expect_five_rows(meeting: Meeting) {
  review = Review(meeting)
  expect review.items.map(item => item.name())
    == ["1 Roll call", "2 Library roof", "3 Public comment", "Dog park fence", "Snowplow"]
  expect reading_of(meeting) == ["1 Noted", "2 Approved, Chen / Diaz, 4–1", "3 Noted"]
  expect carried_business(review).map(it => it.title) == ["Dog park fence", "Snowplow"]
}

test "an item that has details keeps its row, and gets its own vote" {
  expect_five_rows(Meeting { agenda, notes })
}

test "an item's number needs no space after it" {
  expect_five_rows(Meeting { agenda: agenda.replace(". ", "."), notes })
}
