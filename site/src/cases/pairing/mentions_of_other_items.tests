// While the item under discussion has no outcome, a mention of another doesn't take its vote.
import ../../rules/review { Review }
import ../../testing/agendas { long }
import ../../testing/drawing { made_up, pick }
import ../../testing/read_back { carried_over, expect_read, reading_of }
import ../../testing/sentences { approved, carried, vote }

test "an item that's only mentioned isn't approved" {
  (notes, mentioned) = each(
    ("Item 4.\nStaff report by Jones.\n{vote}", "7"),
    ("Item 4.\nSame contractor as item 5.\n{vote}", "5"),
    ("Item 4.\nFunded by item 6.\n{vote}", "6"),
    ("Item 4. {carried("to approve the contract")}", "3c"),
    ("Item 4.\nLong discussion.\n{carried("to approve the fence")}", "5"),
  )

  expect (notes, carried_over(long.meeting(notes)).has(mentioned)) == (notes, true)
}

test "whatever is said of another item, it gets no outcome from the vote" (
  letters: List<u8>,
  which: u8,
) {
  word = made_up(letters)
  (number, title, part) = match which % 3 {
    0 => ("5", "dog park fence", "fence")
    1 => ("6", "budget amendment", "budget")
    else => ("3c", "tree contract", "contract")
  }

  item = pick(["item {number}", "the {title}"], which / 3)
  opening = pick(["Item 4.", "Library roof", "The roof.", "Item 4.\nJones:"], which / 6)
  ending = pick(
    [vote, "Approved 4-1.", "Withdrawn.", carried("to postpone"), carried("to deny")],
    which / 24,
  )
  for notes in [
    "{word} {item}.\n{ending}",
    "{item} {word}ed.\n{ending}",
    "{word} by {item}: $500.\n{ending}",
    "{item}, {word}.\n{ending}",
    "{word} taken from {item}.\n{ending}",
    "{word} goes back to {item}.\n{ending}",
    "The {part}.\n{ending}",
    "{word} {item}, {ending}",
    "Ford moved approval.\n{word} {item}.\n{ending}",
    "{word} {item}.\nFord moved approval. Failed.\n{ending}",
    "Ford moved to hear {item} last. Carried.\n{ending}",
    "Ford moved to take up {item}. Failed.\n{ending}",
    carried("to approve the {part}"),
    carried("to approve the {word} as {item}"),
    carried("to use the {word} from {item}"),
    carried(
      "to approve {pick(["{word} of", "until", "so", "and not", "on approval of", "out of"], letters.size)} {item}"
    ),
    "Ford {word}ed to take up {item}.\n{ending}",
    carried("to postpone the {part}"),
    "The {part} approved 4-1.",
    "Not {item}, {ending}",
    "{word} {item}, approved 4-1.",
    "Item 4 approved.\nMinutes: {word} {item}, approved 4-1.",
  ] {
    review = Review(long.meeting("{opening}\n{notes}"))
    fate = review.fates[long.position(number)]
    expect (opening, notes, fate.outcome()) == (opening, notes, none)
  }
}

test "a heading, or words that plainly turn to an item, give it the motion" {
  turn = each(
    each(
      "Item 5.",
      "5",
      "5. Dog park fence",
      "Item 5 (fence)",
      "DOG PARK FENCE",
      "The dog park fence.",
    ),
    each("Item 5: Diaz asked about the cost.", "5 - Jones presented", "Fence — long talk."),
    each(
      "Back to item 5.",
      "Back to the fence.",
      "Mayor Lee returned to item 5.",
      "Council took up the dog park fence.",
    ),
    each("Next, item 5.", "After a recess, council went back to item 5.", "Moved on to item 5."),
    each("Item 5 taken early.", "Item 5 was taken out of order at Ford's request."),
    each("Ford moved to take up item 5. Carried.", "Ford moved to hear the fence first."),
  )

  expect_read(
    long.meeting("Item 4.\n{each("Long discussion.", "Funded by item 6.")}\n{turn}\n{vote}"),
    [approved("5")],
  )
}

test "so does a heading in the motion's own sentence" {
  heading = each("Dog park fence:", "Fence:", "Fence -", "5.", "Item 5,", "On item 5,")
  notes = "Item 4.\nLong discussion.\n{heading} {vote}"
  expect_read(long.meeting(notes), [approved("5")])
  expect carried_over(long.meeting(notes)).has("4")
}

test "a motion is on the item whose number or whole title it's made on" {
  item = each("item 5", "the dog park fence")
  wording = each(
    "to approve {item}",
    "approval of {item}",
    "{item}",
    "that {item} be approved",
    "to award {item} to Apex",
    "to accept the bid for {item}",
    "to proceed with {item}",
  )
  expect_read(long.meeting("Item 4.\n{carried(wording)}"), [approved("5")])
  expect_read(long.meeting("Item 4.\nAfter debate, {item} was approved 4-1."), ["5 Approved, 4–1"])
}

test "the consent calendar is an item too" {
  all = [approved("3a"), approved("3b"), approved("3c")]
  expect_read(long.meeting("Item 4.\n{each("Consent.", "Item 3.")}\n{vote}"), all)
  expect_read(
    long.meeting("Item 4.\n{carried(each("to approve consent", "to approve 3a-3c"))}"),
    all,
  )
  expect_read(long.meeting("Consent.\n{carried("to approve the contract")}"), [approved("3c")])
}

test "a mention raises no question if it's passed over, or the motion shows what it's on" {
  notes = each(
    "Diaz asked whether this affects item 5.\n{vote}",
    "Funded by item 6.\n{carried(each("to approve the roof", "to award the roof to Apex"))}",
    "Funded by item 6.\nBack to item 4.\n{vote}",
  )

  expect_read(long.meeting("Item 4.\n{notes}"), [approved("4")])
}

test "once an item has its outcome, a few words find the next" {
  fence = "Ford moved to approve the fence, Lind seconded. Carried 5-0."
  row = "5 Approved, Ford / Lind, 5–0"
  expect_read(long.meeting("Item 4. {vote}\n{fence}"), [approved("4"), row])
  expect_read(long.meeting("Item 4 tabled.\n{fence}"), ["4 Tabled", row])
  expect_read(long.meeting("Consent approved except 3c.\n{fence}"), [
    "3a Approved",
    "3b Approved",
    row,
  ])
}

test "reports are still noted while an item has no outcome" {
  expect_read(long.meeting("Item 4.\nJones gave the staff report.\nAdjourned 9:40."), [
    "7 Noted", "8 Noted",
  ])
}

test "the vote under the heading Item no. 5 isn't item 4's" {
  expect_read(long.meeting("Item 4. Long talk.\nItem no. 5. {vote}"), [approved("5")])
}

test "however its number is written, an item is read as it is by its plain number" {
  (plain, word) = each(("5", "five"), ("6", "six"))
  item = each(
    "Item {each("no.", "No", "number", "num.", "nr.", "#")} {plain}",
    "Item {word}",
    "Item{plain}",
    "Agenda item no.{plain}",
  )

  notes = each(
    "Item 4. Long talk.\n@. {vote}",
    "Item 4. Long talk.\n@: {vote}",
    "Item 4. {carried("to postpone @")}",
    "Item 4. Funded by @. {vote}",
    "@ approved 4-1.",
  )

  expect (notes, item, reading_of(long.meeting(notes.replace("@", item))))
    == (notes, item, reading_of(long.meeting(notes.replace("@", "Item {plain}"))))
}

test "a number by itself is a heading only at the start of a line" {
  expect_read(long.meeting("Item 4. Long talk.\nNo. 5. {vote}"), [approved("5")])
  talk = each("No. 5 Elm Street objected.", "It's the item five people raised.")
  expect_read(long.meeting("Item 4.\n{talk}\n{vote}"), [approved("4")])
}
