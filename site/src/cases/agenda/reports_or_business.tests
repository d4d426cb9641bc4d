// Business isn't taken for a report, which would be Noted and never carried over.
import ../../rules/meeting { Meeting }
import ../../rules/review { Review }
import ../../rules/summary { carried_business }
import ../../testing/drawing { made_up }
import ../../testing/read_back { reading_of }

fn carried(meeting: Meeting) -> List<Text> { carried_business(Review(meeting)).map(it => it.title) }

test "a committee's business, and an update to the code, are carried over if they have no vote" {
  meeting = Meeting {
    agenda: "1. Finance committee report\na. Purchase of a snowplow\n2. Update to the parking code\n3. Manager's report",
    notes: "Item 1a. Long discussion.\nItem 2. Long discussion.\nItem 3. Heard.",
  }

  expect reading_of(meeting) == ["3 Noted"]
  expect carried(meeting) == ["Purchase of a snowplow", "Update to the parking code"]
}

test "whatever it's called, business that has no vote is carried over" (letters: List<u8>) {
  word = made_up(letters)
  heading = each(
    "Finance committee report",
    "Report of the {word} Committee",
    "{word} subcommittee's report:",
  )

  (agenda, number) = each(
    ("1. {heading}\na. {each(word, "Report on the {word}")}", "1a"),
    ("1. {each("Update", "Updates", "Annual update")} to the {word} code", "1"),
    ("1. Staff reports\na. Update to {word} fees", "1a"),
  )

  meeting = Meeting { agenda, notes: "Item {number}. Long discussion." }
  expect (agenda, carried(meeting).size) == (agenda, 1)
}

test "a report is still Noted once it's heard" {
  (agenda, number) = each(
    ("1. {each("Committee reports", "Manager's report")}\na. Roads", "1a"),
    ("1. Committee reports\na. Finance committee report", "1a"),
    ("1. {each("Update on the roof", "Manager's update to the council")}", "1"),
    ("1. Finance committee report\n- Budget to date", "1"),
  )

  expect reading_of(Meeting { agenda, notes: "Item {number}. Heard." }) == ["{number} Noted"]
}
