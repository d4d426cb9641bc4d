// A vote on one consent calendar approves nothing on another.
import ../../rules/review { Review }
import ../../rules/summary { entries }
import ../../testing/agendas { Outline }
import ../../testing/read_back { brief, expect_read, reading_of }

const outline_items = """
  1. Roll call
  2. Consent calendar
     a. Minutes
     b. Bills
  3. Library roof
  4. Water district consent calendar
     a. Pump repair
     b. Meter order
  """

const outline = Outline { text: outline_items }

const vote = "Chen moved approval, Diaz seconded. Carried 5-0."

fn approved(calendar: Int, by: Str = "Chen / Diaz, 5–0") -> List<Text> {
  ["{calendar}a Approved, {by}", "{calendar}b Approved, {by}"]
}

test "a vote on one calendar leaves the other unresolved" {
  expect_read(outline.with_members("Item 2. {vote}"), approved(2))
  expect_read(outline.with_members("Water district consent calendar. {vote}"), approved(4))
}

test "the calendar that a motion names outranks the one under discussion" {
  passed = "Diaz seconded. Carried 5-0."
  for (wording, number) in [("for the water district", 4), ("including the water bill", 2)] {
    notes = "Item 2. Chen moved to approve the consent calendar {wording}, {passed}"
    expect_read(outline.with_members(notes), approved(number))
  }
}

test "each calendar keeps its own vote" {
  meeting =
    outline.with_members("Item 2. {vote}\nItem 4. Lind moved approval, Ford seconded. Carried 3-2.")
  expect_read(meeting, approved(2) + approved(4, by: "Lind / Ford, 3–2"))
  grouped = entries(Review(meeting), true).filter(entry => entry.listed.size == 2)
  expect grouped.map(entry => brief(entry))
    == ["2 Approved, Chen / Diaz, 5–0", "4 Approved, Lind / Ford, 3–2"]
}

// "#" stands for the calendar's number, and "~" for its title.
const votes: List<Text> = [
  "Item #. Chen moved approval, Diaz seconded.",
  "~. Chen moved approval, Diaz seconded.",
  "#. ~\nMoved by Chen, seconded by Diaz.",
  "Item #. Chen moved the consent calendar, Diaz seconded.",
  "Item #. Consent calendar. Chen moved consent, Diaz seconded.",
  "Chen moved the ~, Diaz seconded.",
  "Chen moved to approve item #, Diaz seconded.",
]

const with_pull: List<Text> = [
  "Diaz pulled #b. Chen moved the rest, Diaz seconded.",
  "Item #. Diaz pulled #b. #b: Chen moved to table it. Carried. Chen moved consent, Diaz seconded.",
  "Item #.\n#b: a question on cost.\nChen moved the consent calendar, Diaz seconded.",
  "Chen moved consent except #b, Diaz seconded.",
  "Item #. Diaz pulled item b. Chen moved the rest, Diaz seconded.",
]

data Sitting { form: u8, has_pull: Bool, passes: Bool }

test "each calendar gets its own vote and no other, in either order" (
  sittings: [Sitting?; 2],
  is_reversed: Bool,
  has_roof: Bool,
) {
  var notes = "", rows: List<List<Text>> = [[], []]
  for at in if is_reversed { [1, 0] } else { [0, 1] } {
    sitting = sittings[at] else continue
    (number, title) = [(2, "Consent calendar"), (4, "Water district consent calendar")][at]
    forms = if sitting.has_pull { with_pull } else { votes }
    told = forms[sitting.form % forms.size].replace("#", "{number}").replace("~", title)
    notes.add("{told} {if sitting.passes { "Carried {5 - at}-{at}" } else { "Failed 2-3" }}.\n")
    if has_roof { notes.add("Item 3 tabled.\n") }

    passed = approved(number, by: "Chen / Diaz, {5 - at}–{at}")
    if sitting.passes {
      rows[at] = passed.first_items(if sitting.has_pull { 1 } else { 2 })
    }
  }

  // After one has failed, a motion may be a second try, so she may be asked.
  found = reading_of(outline.with_members(notes)).filter(row => row.contains("Approved"))
  expected = rows.flatten()
  expect (notes, found.filter(row => not expected.has(row))) == (notes, [])
  if not notes.contains("Failed") { expect (notes, found) == (notes, expected) }
}

test "she's asked which calendar it was, and the one that she picks gets the vote" {
  var meeting = outline.with_members(
    each(
      "Consent. {vote}",
      "Chen moved consent, Diaz seconded. Carried 5-0.",
      "Convened as the water board.\nConsent calendar. {vote}",
      "Pump repair was praised.\nConsent. {vote}",
      "Item 3. Debated.\nChen moved the remaining items, Diaz seconded. Carried 5-0.",
    )
  )

  expect_read(meeting, ["2a 2b or 4a 4b?"])
  review = Review(meeting)
  fork = review.forks.values()[0]
  (number, items) = each((2, fork.discussed), (4, fork.other))
  meeting.mark(fork.place, :motion_on(items.map(item => copy review.items[item].key)))
  expect_read(meeting, approved(number))
}
