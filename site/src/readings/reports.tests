// Business isn't taken for a report, which would be Noted and never carried over.
import ../meeting { Meeting }
import ../review { Review }
import ../summary { carried_business }
import ./town { reading_of }

fn carried(meeting: Meeting) -> List<Text> { carried_business(Review(meeting)).map(it => it.title) }

test "a committee's business, and an update to the code, are carried over if they have no vote" {
  meeting = Meeting {
    agenda: "1. Finance committee report\na. Purchase of a snowplow\n2. Update to the parking code\n3. Manager's report",
    notes: "Item 1a. Long discussion.\nItem 2. Long discussion.\nItem 3. Heard.",
  }

  expect reading_of(meeting) == ["3 Noted"]
  expect carried(meeting) == ["Purchase of a snowplow", "Update to the parking code"]
}
