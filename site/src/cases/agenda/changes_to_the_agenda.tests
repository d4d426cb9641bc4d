// Approving the agenda never approves an item that it removes or moves.
import ../../rules/clerk_answers { Answer }
import ../../rules/meeting { Meeting }
import ../../rules/review { Review }
import ../../testing/agendas { long }
import ../../testing/drawing { made_up, pick }
import ../../testing/read_back { carried_over, expect_read, reading_of }
import ../../testing/sentences { approved, carried, vote }

test "approving the agenda with a change approves the agenda alone" {
  notes = each(
    "Item 2. {carried("approval with item 5 removed")}",
    "Item 2. {carried("approval with item 5 moved up")}",
    "Approval of the agenda\nItem 5 was removed at staff request.\n{vote}",
  )

  expect_read(long.meeting(notes), [approved("2")])
  expect carried_over(long.meeting(notes)).has("5")
}

test "an item that was moved up is decided by its own motion" {
  own = "Item 5. Ford moved approval, Lind seconded. Failed 2-3."
  expect_read(long.meeting("Item 2. {carried("to approve with item 5 moved up")}\n{own}"), [
    approved("2"),
    "5 Motion failed, Ford / Lind, 2–3",
  ])
}

fn each_change(item: Str) -> Text {
  "{item} {each("removed", "was struck", "moved up", "moved to the end", "moved to February", "added to consent", "to be heard first", "postponed", "withdrawn", "removed from the agenda")}"
}

fn expect_agenda_alone(notes: Str) { expect_read(long.meeting(notes), [approved("2")]) }

// A change that's told in a verdict's words is the fence's own outcome, which needs no vote.
table fence_after(change: Str) -> List<Text> {
  "postponed"                              => ["5 Postponed"]
  "withdrawn" or "removed from the agenda" => ["5 Withdrawn"]
  else                                     => []
}

test "wherever a change is noted, the vote is on the agenda" {
  item = each("item 5", "the dog park fence")
  change = each_change(item)
  notes = each(
    "Item 2.\n{change}.\n{vote}",
    "Approval of the agenda\nChanges: {change}.\n{vote}",
    "Item 2. Chen moved approval, Diaz seconded.\n{change}.\nCarried 4-1.",
    "Item 2. {change}, {vote}",
  )

  expect_read(long.meeting(notes), [approved("2")] + fence_after(change.trim_prefix("{item} ")))
}

test "however a motion gives the change, it's on the agenda" {
  item = each("item 5", "the dog park fence", "the fence")
  change = each("with {item} removed", "without {item}", "minus {item}", "and move {item} up")
  wording = each(
    "to approve {change}",
    "approval ({item} removed)",
    "to approve with item 5 withdrawn",
    "to remove {item} and approve the agenda",
    "approval, {each("removing {item}", "moving {item} up", "{item} removed")}",
  )
  expect_agenda_alone(
    "{each("Item 2. ", "Item 2: ", "Approval of the agenda\n")}{carried(wording)}"
  )
}

test "a change may have a vote of its own, or be in the agenda's heading or result" {
  change = each(
    "remove item 5",
    "remove item 5 from the agenda",
    "move item 5 up",
    "drop the dog park fence",
  )
  own_vote = each("Ford moved to {change}. Carried 5-0.", "Removal of item 5 approved 5-0.")
  expect_agenda_alone(
    each(
      "Item 2. {own_vote} {vote}",
      "Item 2. Chen moved approval, Diaz seconded. {own_vote} Carried 4-1.",
      "Approval of the agenda with item 5 removed.\n{vote}",
      "Approval of the agenda (item 5 removed): {vote}",
      "With item 5 removed, {carried("to approve the agenda")}",
      "With item 5 removed, agenda approved 4-1 (Chen/Diaz)",
      "Council approved the agenda with item 5 removed, 4-1 (Chen/Diaz)",
      "Item 2. Ford moved approval. Failed.\nItem 5 moved up.\n{vote}",
      "Item 2.\nItem 5: removed at staff request.\n{vote}",
      "Item 2. Item 5 removed, approved 4-1 (Chen/Diaz)",
    )
  )
}

test "whatever is said of an item under the agenda, the vote doesn't approve it" (
  letters: List<u8>,
  which: u8,
) {
  word = made_up(letters)
  item = pick(["item 5", "the dog park fence"], which)
  for notes in [
    "{item} {word}ed.\n{vote}",
    "{item}: {word}ed.\n{vote}",
    "{item} taken early.\n{vote}",
    "Ford moved to hear {item} first. Carried.\n{vote}",
    "{item} {word}ed, approved 4-1.",
    carried("approval with {item} {word}ed"),
    carried("approval, {item} {word}ed"),
    carried("to approve {item} being {word}ed"),
    carried("to approve the {word} of {item}"),
  ] {
    expect (notes, carried_over(long.meeting("Item 2.\n{notes}")).has("5")) == (notes, true)
  }
}

test "that holds if the agenda's approval isn't listed, or is only called the agenda" {
  listed = each("1. Roof", "Agenda\n1. Roof\n2. Agenda")
  notes = "{each("Approval of the agenda", "Agenda:")}\nItem 1 was removed.\n{vote}"
  expect Review(Meeting { agenda: listed, notes }).carried_over() == [0]
}

test "the meeting can leave the agenda with no vote on it" {
  notes = each(
    "{each("Item 5.", "Dog park fence", "Moved on to item 5.")}\n{vote}",
    "Dog park fence: {vote}",
    carried("to approve item 5"),
    "Item 5: {carried("to approve, with the gate moved up")}",
  )

  expect_read(long.meeting("Item 2.\n{notes}"), [approved("5")])
  expect_read(long.meeting("Item 2.\n{carried("to approve consent except 3c")}"), [
    approved("3a"), approved("3b"),
  ])
}

const calendar = "Kim moved the consent calendar, Lind seconded. Carried 5-0."

fn bundled(number: Str) -> Text { "{number} Approved, Kim / Lind, 5–0" }

test "she's asked about a consent item that the agenda's approval moves, however it's named" {
  item = each("tree contract", "the tree contract", "the contract", "3c")
  change = "{item} {each("moved to new business", "moved to February", "moved up", "struck", "dropped", "to be heard last")}"
  notes = each(
    "Item 2. {change}.\n{vote}",
    "Item 2. Chen moved approval, Diaz seconded.\n{change}.\nCarried 4-1.",
    "Item 2. {carried("approval with {change}")}",
    carried("to approve the agenda with {change}"),
    "Approval of the agenda with {change}.\n{vote}",
    "Agenda approved with {change}, 4-1 (Chen/Diaz)",
  )

  expect_read(long.meeting("{notes}\n{calendar}"), [
    approved("2"), bundled("3a"), bundled("3b"), "3c pulled?",
  ])
}

test "and about one that's moved by a motion, or just after the agenda's vote" {
  notes = each(
    "Item 2. Ford moved to move the tree contract to new business. Carried. {vote}",
    "Item 2. Tree contract moved from the consent calendar to new business. {vote}",
    "Item 2. Ford moved the tree contract to new business, Lind seconded. Carried 5-0. {vote}",
    "Item 2. Tree contract moved to new business, Ford seconded. Carried. {vote}",
    "Item 2. Tree contract to new business. {vote}",
    "Item 2. {vote} Tree contract struck.",
    "Item 2. Chen moved approval, Diaz seconded, carried 4-1, tree contract struck.",
    "Item 2. {vote} Ford moved to amend the agenda to move the tree contract down. Carried.",
    "Item 2. {vote} {each("", "Item 4.")} Ford moved to hear the tree contract last. Carried.",
  )

  expect_read(long.meeting("{notes}\n{calendar}"), [
    approved("2"), bundled("3a"), bundled("3b"), "3c pulled?",
  ])
}

test "an item whose title looks like a mover's name can be moved too" {
  expect_read(
    long.meeting("Item 2. Bills moved to {each("new business", "February")}.\n{vote}\n{calendar}"),
    [approved("2"), bundled("3a"), bundled("3c"), "3b pulled?"],
  )

  expect_read(long.meeting("Item 2. Bills moved approval. Carried.\n{calendar}"), [
    "2 Approved, Bills", bundled("3a"), bundled("3b"), bundled("3c"),
  ])
}

test "whatever is said of a consent item under the agenda, the calendar doesn't approve it" (
  letters: List<u8>,
) {
  word = made_up(letters)
  for notes in [
    "Tree contract {word}ed.\n{vote}",
    "Diaz asked to {word} the tree contract.\n{vote}",
    "Ford moved approval.\nStaff wants the tree contract {word}ed.\nCarried.",
    "Approved 5-0, tree contract {word}ed.",
    carried("approval with the tree contract {word}ed"),
  ] {
    expect (notes, carried_over(long.meeting("Item 2.\n{notes}\n{calendar}")).has("3c"))
      == (notes, true)
  }
}

test "her answer about it counts, and its own vote needs none" {
  notes = "Item 2. Tree contract moved to new business.\n{vote}\n{calendar}"
  others: List<Text> = [approved("2"), bundled("3a"), bundled("3b")]
  expect_read(long.meeting("{notes}\nTree contract: {vote}"), others + [approved("3c")])

  review = Review(long.meeting(notes))
  [place] = review.places_singling_out(long.position("3c")) else panic("it's singled out once")
  was_pulled = each(true, false)
  answers = [Answer { place, item_key: review.items[long.position("3c")].key, was_pulled }]
  expect reading_of(Meeting { agenda: long.text, notes, answers })
    == if was_pulled { others } else { others + [bundled("3c")] }
}

test "a change that names no consent item leaves the calendar whole" {
  notes = each(
    "Item 2. {each("Consent calendar moved to the end.", "Item 5 moved up.", "No changes.")} {vote}",
    "Item 2. {vote}\nConsent calendar: minutes, bills, tree contract.",
    "Item 2. Ford said that 3c was not pulled. {vote}",
    "Item 2. {vote}\nItem 4. Diaz asked to add bills to the next agenda.",
  )

  expect_read(long.meeting("{notes}\n{calendar}"), [
    approved("2"), bundled("3a"), bundled("3b"), bundled("3c"),
  ])
}

test "the calendar's heading singles out nothing, even if the agenda has had no vote" {
  notes = "Item 2.\nConsent calendar: minutes, bills, tree contract.\n{calendar}"
  expect_read(long.meeting(notes), [bundled("3a"), bundled("3b"), bundled("3c")])
}

test "a change to one item doesn't single out another that shares a word with it" {
  listed = "1. Approval of the agenda\n2. Consent\na. Tree contract\nb. Paving contract"
  notes = "Item 1. Paving contract moved up. {vote}\n{calendar}"
  expect reading_of(Meeting { agenda: listed, notes })
    == [approved("1"), bundled("2a"), "2b pulled?"]
}
