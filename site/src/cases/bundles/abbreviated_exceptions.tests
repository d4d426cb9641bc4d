// An abbreviation's full stop doesn't part an item from the words that leave it out.
import ../../rules/floor { Place }
import ../../testing/agendas { long }
import ../../testing/drawing { made_up }
import ../../testing/read_back { carried_over, expect_read, reading_of }
import ../../testing/sentences { carried }

const all_but_trees: List<Text> = ["3a Approved, 5–0", "3b Approved, 5–0"]

test "an item that an abbreviation leaves out isn't approved" {
  notes = each("Consent approved excl. 3c, 5-0.", "Consent approved, not incl. 3c, 5-0.")
  expect_read(long.meeting(notes), all_but_trees)
  expect carried_over(long.meeting(notes)).has("3c")
}

test "notes come to the same with a word cut short as with it spelled out" {
  (short, full) = each(
    ("{each("ex", "exc", "excl", "Excl", "exclud", "exclg")}.", "excluding"),
    ("excl", "excluding"),
    ("excpt.", "except"),
    ("not {each("inc.", "incl.", "incl", "includ.")}", "not including"),
    (each("w/o.", "w/out"), "without"),
  )

  item = each("3c", "item 3c", "Item 3c", "3b and 3c", "the tree contract", "Tree contract")
  (before, after) = each(
    ("Consent approved ", ", 5-0."),
    ("Consent approved, ", ", 5-0."),
    ("Consent approved 5-0 ", "."),
    ("Consent (", ") approved 5-0."),
    ("Consent ", " approved 5-0."),
    ("Consent.\nApproved ", ", 5-0."),
    ("Chen moved to approve 3a-3c ", ", Diaz seconded. Carried 5-0."),
  )

  spelled_out = reading_of(long.meeting("{before}{full} {item}{after}"))
  expect spelled_out[0].starts_with("3a Approved") and not spelled_out.join("").contains("3c")
  expect_read(long.meeting("{before}{short} {item}{after}"), spelled_out)
}

test "an abbreviation that no list has never approves the item after it" (letters: List<u8>) {
  short = "{made_up(letters.first_items(2))}."
  for notes in [
    "Consent approved {short} 3c, 5-0.",
    "Consent approved, not {short} 3c, 5-0.",
    "Consent approved 5-0, {short} item 3c.",
    "Consent {short} 3c approved 5-0.",
    "Consent.\nApproved {short} 3c, 5-0.",
    carried("consent {short} 3c"),
  ] {
    expect (notes, carried_over(long.meeting(notes)).has("3c")) == (notes, true)
  }
}

test "an abbreviation may follow its item, or keep it in" {
  expect_read(
    long.meeting(each("3c excl. Consent approved 5-0.", "Consent approved 5-0, 3c excl.")),
    all_but_trees,
  )
  expect_read(
    long.meeting("Consent approved, incl. 3c, 5-0."),
    all_but_trees + ["3c Approved, 5–0"],
  )
}

test "a short word can still end a sentence" {
  notes = each(
    "Consent approved 5-0 as read. 3c approved 4-1.",
    "Consent approved 5-0, excl. 3c. 3c approved 4-1.",
    "Consent approved 5-0.\nBid from Apex Inc. 3c approved 4-1.",
  )

  expect_read(long.meeting(notes), all_but_trees + ["3c Approved, 4–1"])
  expect_read(long.meeting("Tabled roof. 3c approved 4-1."), ["3c Approved, 4–1", "4 Tabled"])
}

test "an answer that was saved about a later part of the line still finds it" {
  notes = "Consent approved excl. 3c, 5-0. Kim moved to buy a van. Carried."
  var meeting = long.meeting(notes)
  meeting.mark(Place { line: 0, clause: 2 }, :aside)
  expect reading_of(meeting) == all_but_trees
}
