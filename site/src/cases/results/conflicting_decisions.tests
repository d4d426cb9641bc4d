// A different decision after a final one is a conflict, unless the item was reconsidered.
import ../../rules/floor { Place }
import ../../rules/review { Review }
import ../../testing/agendas { long }
import ../../testing/read_back { carried_over, expect_read, reading_of }
import ../../testing/sentences { approved, carried, vote }

const lost = "Ford moved approval, Lind seconded. Failed 2-3."

fn expect_conflict(notes: Str, number: Str) {
  review = Review(long.meeting(notes))
  expect (notes, review.fates[long.position(number)], review.unlisted)
    == (notes, :unresolved(:conflict), [])
}

test "however the notes come back to an item, a different decision on it is a conflict" {
  first = each("Item 5. {vote}", "Item 5 approved 5-0.", "Item 5. {carried("to cancel the fence")}")
  between = each("", "Item 4. {vote}", "Item 4. Long talk.")
  heading = each("Item 5.", "Item 5:", "Dog park fence\n", "Back to the fence.", "5. More talk.")
  second = each(lost, carried("to deny"), carried("to table"), "Denied 3-2.", "Postponed.")
  expect_conflict("{first}\n{between}\n{heading} {second}", "5")
}

test "so is one on a consent item, or on the whole calendar" {
  expect_conflict("Consent approved.\n{each("Item 3c.", "Consent calendar.")} {lost}", "3c")
}

test "a motion that agrees with the decision, or decides nothing, is no conflict" {
  again = "Item 5. {vote}\nItem 5."
  expect_read(long.meeting("{again} Ford moved to deny. Failed."), [approved("5")])
  expect_read(long.meeting("{again} Ford moved approval. Carried."), ["5 Approved, Ford"])
  expect_read(long.meeting("{again} Ford moved to reconsider. Carried. {lost}"), [
    "5 Motion failed, Ford / Lind, 2–3",
  ])
}

test "without a heading, or after its second vote, a motion isn't given to a decided item" {
  notes = each(
    "Item 5. {vote}",
    "Item 5. {vote}\nFence work starts in May.",
    "Item 5. {vote}\nItem 5. {vote}",
  )

  expect_read(long.meeting("{notes}\n{lost}"), [
    approved("5"),
    " Motion failed, Ford / Lind, 2–3",
    "not listed?",
  ])
}

test "another item's heading doesn't bring back one that's only mentioned" {
  notes = "Item 5. {vote}\nItem 4. {vote}\nItem 4.\nSame contractor as item 5.\n{lost}"
  expect reading_of(long.meeting(notes))[..2] == [approved("4"), approved("5")]
}

test "a line that the clerk pairs with a decided item is a heading for it" {
  var meeting = long.meeting("Item 5. {vote}\nMore on that.\n{lost}")
  meeting.mark(Place { line: 1, clause: 0 }, :item(Review(meeting).items[long.position("5")].key))
  expect Review(meeting).fates[long.position("5")] == :unresolved(:conflict)
}

test "the consent vote doesn't approve an item that has just been postponed" {
  notes = "Consent calendar. Tree contract postponed.\n{vote}"
  expect reading_of(long.meeting(notes)).has("3c Postponed")
    and carried_over(long.meeting(notes)).has("3c")
}

test "an item that has been put off stays so, until the notes come back to it" {
  (put_off, outcome) = each(
    ("Postponed to May.", "Postponed"),
    (carried("to table"), "Tabled"),
    ("Ford moved approval. {carried("to refer it to staff")}", "Referred"),
    ("Not reached.", "Not reached"),
  )

  for number in ["3c", "5"] {
    notes = "Item {number}. {put_off}"
    rows = reading_of(long.meeting("{notes}\n{each(vote, "Approved 5-0.", carried("to deny"))}"))
    expect rows[0].starts_with("{number} {outcome}") and rows.has("not listed?")
    expect_read(long.meeting("{notes}\nBack to item {number}. {vote}"), [approved(number)])
  }
}

test "an approval doesn't stand once it has been rescinded" {
  expect_read(long.meeting("Item 5. {vote}\nFord moved to rescind. Carried 3-2."), [])
}

test "each word for reopening an item is read as a motion to reconsider is" {
  first = "Item 5. {each(vote, carried("to table"))}"
  verb = each("rescind", "untable")
  object = each("", " it", " the approval", " the vote", " item 5")
  after = each("Carried 3-2.", "Failed 2-3.", "Carried 3-2. {lost}")
  expect (verb, object, reading_of(long.meeting("{first} Ford moved to {verb}{object}. {after}")))
    == (verb, object, reading_of(long.meeting("{first} Ford moved to reconsider{object}. {after}")))
}
