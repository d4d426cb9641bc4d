// A motion that does one thing to one item, and another to a second.
import ../../testing/agendas { long }
import ../../testing/drawing { made_up, pick }
import ../../testing/read_back { expect_read, reading_of }
import ../../testing/sentences { approved, carried }

test "the fence isn't approved by a motion to approve the roof and deny the fence" {
  expect_read(long.meeting(carried("to approve the roof and deny the fence")), [approved("4")])
}

test "whatever else a motion does to a second item, that item doesn't get the first's outcome" (
  letters: List<u8>,
  which: u8,
) {
  (verb, outcome) = each(("approve", "Approved"), ("deny", "Denied"), ("postpone", "Postponed"))
  (first, numbers) = each(("the roof", "4"), ("it", "4"), ("the consent calendar", "3a 3b"))
  second = if numbers == "4" {
    pick(["the fence", "the dog park fence", "item 5"], which)
  } else {
    pick(["the tree contract", "3c"], which)
  }

  other = if verb == "approve" { "reject" } else { "approve" }
  action = pick([other, "to {other}", "cancel", "not", made_up(letters)], which / 6)
  link = pick([" and", ", and", ",", " but"], which / 30)
  heading = if numbers == "4" { "Item 4." } else { "" }
  notes = "{heading} {carried("to {verb} {first}{link} {action} {second}")}"
  rows = reading_of(long.meeting(notes)).filter(row => row.contains(" {outcome},"))
  expect (notes, rows.map(row => row.cut(' ').0).join(" ")) == (notes, numbers)
}

test "a motion that does the same to two items decides both" {
  second = each("the fence", "dog park fence", "approve the fence", "also the fence", "item 5")
  first = if second == "item 5" { "item 4" } else { "the roof" }
  expect_read(long.meeting(carried("to approve {first} and {second}")), [
    approved("4"), approved("5"),
  ])
}
