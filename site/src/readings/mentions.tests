// While the item under discussion has no outcome, a mention of another doesn't take its vote.
import ../meeting { Meeting }
import ../review { Review }
import ./council { made_up, pick }
import ./town { agenda, carried, carried_over, position, vote }

test "an item that's only mentioned isn't approved" {
  (notes, mentioned) = each(
    ("Item 4.\nStaff report by Jones.\n{vote}", "7"),
    ("Item 4.\nSame contractor as item 5.\n{vote}", "5"),
    ("Item 4.\nFunded by item 6.\n{vote}", "6"),
    ("Item 4. {carried("to approve the contract")}", "3c"),
    ("Item 4.\nLong discussion.\n{carried("to approve the fence")}", "5"),
  )

  expect (notes, carried_over(notes).has(mentioned)) == (notes, true)
}

test "whatever is said of another item, it gets no outcome from the vote" (
  letters: List<u8>,
  which: u8,
) {
  word = made_up(letters)
  (number, title, part) = match which % 3 {
    0 => ("5", "dog park fence", "fence")
    1 => ("6", "budget amendment", "budget")
    else => ("3c", "tree contract", "contract")
  }

  item = pick(["item {number}", "the {title}"], which / 3)
  opening = pick(["Item 4.", "Library roof", "The roof.", "Item 4.\nJones:"], which / 6)
  ending = pick(
    [vote, "Approved 4-1.", "Withdrawn.", carried("to postpone"), carried("to deny")],
    which / 24,
  )
  for notes in [
    "{word} {item}.\n{ending}",
    "{item} {word}ed.\n{ending}",
    "{word} by {item}: $500.\n{ending}",
    "{item}, {word}.\n{ending}",
    "{word} taken from {item}.\n{ending}",
    "{word} goes back to {item}.\n{ending}",
    "The {part}.\n{ending}",
    "{word} {item}, {ending}",
    "Ford moved approval.\n{word} {item}.\n{ending}",
    "{word} {item}.\nFord moved approval. Failed.\n{ending}",
    "Ford moved to hear {item} last. Carried.\n{ending}",
    "Ford moved to take up {item}. Failed.\n{ending}",
    carried("to approve the {part}"),
    carried("to approve the {word} as {item}"),
    carried("to use the {word} from {item}"),
    carried("to postpone the {part}"),
    "The {part} approved 4-1.",
    "{word} {item}, approved 4-1.",
  ] {
    review = Review(Meeting { agenda, notes: "{opening}\n{notes}" })
    fate = review.fates[position(number)]
    expect (opening, notes, fate.outcome()) == (opening, notes, none)
  }
}
