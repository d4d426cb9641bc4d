// Only a motion to approve approves.
import ../meeting { Meeting }
import ../review { Review }
import ../summary { actions, carried_business }
import ./council { agenda, expect_decided, moved }

fn carried(wording: Str) -> Text { "Chen moved {wording}, Diaz seconded. Carried 4-1." }

test "an item that's put off is carried over" {
  for (wording, outcome) in [
    ("to continue the item", "Postponed"),
    ("to hold the fence until spring", "Postponed"),
    ("to send the fence back to the Parks Committee", "Referred"),
  ] {
    notes = "Item 4. {carried(wording)}"
    expect_decided(notes, ["4 {outcome}, Chen / Diaz, 4–1"])
    expect carried_business(Review(Meeting { agenda, notes })).last()?.status == outcome
  }
}

test "a motion that isn't understood is reported in its own words" {
  notes = "Item 4. {carried("to rethink the fence")}"
  expect_decided(notes, ["4 Motion carried, Chen / Diaz, 4–1"])
  expect actions(Review(Meeting { agenda, notes }))[5].detail == "Moved to rethink the fence."
}

test "a motion on the order of business approves nothing" {
  reordering = carried(
    each(
      "to consider item 4 next",
      "to add item 4 to the consent calendar",
      "to approve the agenda with item 4 removed",
      "to hear the library roof before the consent calendar",
    )
  )

  expect_decided(reordering, [])
  expect_decided("{reordering} {moved} Carried 4-1.", ["3 Approved, Chen / Diaz, 4–1"])
}
