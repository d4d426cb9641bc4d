// A negative is read as a plain "not" is, however it's put.
import ../../rules/meeting { Meeting }
import ../../rules/review { Review }
import ../../rules/summary { actions }
import ../../testing/agendas { short, top }
import ../../testing/read_back { expect_read, reading_of, row }

test "an item that wasn't approved isn't Approved" {
  notes = each("Item 3. Roof wasn't approved.", "Item 3 was not formally approved.")
  expect_read(short.with_members(notes), ["3 Motion failed"])
}

test "if neither of two items was approved, both are unresolved" {
  notes = each("Neither item 3 nor item 4 was approved.", "Items 3 and 4 were not approved.")
  expect row(notes, each("3", "4"))
    == "Unresolved | It came up, but the notes don't say how it ended."
}

test "if neither of two members opposed, nobody is a no" {
  notes = "Item 3. Chen moved approval, Diaz seconded. Carried. Neither Ford nor Lind opposed."
  expect row(notes, "3") == "Approved | Not recorded: Chen, Diaz, Ford, Lind, Moss."
}

const befores: List<Text> = [
  "",
  "Item 3.",
  "Item 3. Chen moved approval, Diaz seconded.",
  "Item 3. Chen moved approval, Diaz seconded. Ford moved to amend to cap the cost, Lind seconded.",
  "Chen moved to approve items 3 and 4, Diaz seconded.",
  "Chen moved the consent calendar, Diaz seconded.",
]

const verdicts: List<Text> = [
  "approved", "adopted", "accepted", "carried", "passed", "granted", "denied", "tabled",
  "postponed", "withdrawn", "sent back",
]

const endings: List<Text> = [".", ", 2-3.", ". Carried 3-2.", ". The fence was tabled."]

// Each says what its partner does. "~" is a verdict.
const negatives: List<(Text, Text)> = [
  ("Item 3 wasn't ~", "Item 3 was not ~"),
  ("The roof wasn’t formally ~", "The roof was not ~"),
  ("The motion isn't ~", "The motion is not ~"),
  ("The amendment was not actually ~", "The amendment was not ~"),
  ("It hasn't been ~", "It was not ~"),
  ("Item 3 did not get ~", "Item 3 was not ~"),
  ("Not officially ~", "Not ~"),
  ("ITEM 3 WASN'T ~", "ITEM 3 WAS NOT ~"),
  ("Items 3 and 4 weren't ~", "Items 3 and 4 were not ~"),
  ("Item 3 was never formally ~", "Item 3 was never ~"),
  ("Item 3 is not yet ~", "Item 3 was never ~"),
  ("Neither item 3 nor item 4 was ~", "Item 3 and item 4 were not ~"),
  ("Neither the roof nor the fence has been ~", "The roof and the fence were not ~"),
  ("Neither 2a, 2b nor 2c ~", "2a, 2b and 2c not ~"),
  ("None of the consent items was ~", "The consent items were not ~"),
  ("Item 3 was debated, nor was item 4 ~", "Item 3 was debated, and item 4 was not ~"),
]

test "a negative gives the outcomes and the questions that a plain one gives" (
  picks: [u8; 4],
  has_members: Bool,
) {
  (told, plain) = negatives[picks[0] % negatives.size]
  listed = "{if has_members { top } else { "" }}\n{short.text}"
  [left, right] = [told, plain].map(form => {
    said = form.replace("~", verdicts[picks[1] % verdicts.size])
    notes = "{befores[picks[2] % befores.size]}\n{said}{endings[picks[3] % endings.size]}"
    Meeting { agenda: listed, notes }
  }) else panic("there are two")

  expect (left.notes, reading_of(left)) == (left.notes, reading_of(right))
}

const members: List<Text> = ["Ford nor Lind", "Ford, Moss, nor Eva Lind", "Lind nor Mayor Chen"]

const deeds: List<Text> = [
  "opposed", "was opposed", "voted no", "voted no on the roof", "dissented", "abstained", "recused",
  "was absent", "left the room",
]

// "~" tells what two members didn't do.
const votes: List<Text> = [
  "Carried. Neither ~.",
  "Carried 5-0, neither ~.",
  "Carried unanimously (neither ~).",
  "Neither ~. Carried 4-1, Diaz no.",
  "Carried.\nAyes: Chen, Diaz\nNeither ~.",
]

test "what neither of two members did changes no row" (picks: [u8; 3], has_members: Bool) {
  vote = votes[picks[0] % votes.size]
  told = vote.replace("~", "{members[picks[1] % members.size]} {deeds[picks[2] % deeds.size]}")
  plain = vote.replace("Neither ~.", "").replace(", neither ~", "").replace(" (neither ~)", "")
  listed = "{if has_members { top } else { "" }}\n{short.text}"
  [left, right] = [told, plain].map(said => {
    Meeting { agenda: listed, notes: "Item 3. Chen moved approval, Diaz seconded. {said}" }
  }) else panic("there are two")

  expect (told, actions(Review(left))) == (told, actions(Review(right)))
}

test "a verdict that's denied takes nothing from the next one in its sentence" {
  denied = each("was not granted", "wasn't granted", "was never approved", "wasn't tabled")
  expect_read(short.with_members("Item 3 {denied}, and item 4 was approved."), ["4 Approved"])
  rows = actions(Review(short.with_members("Item 3 {denied}, but item 4 was approved.")))
  expect rows.any(row => row.number == "3" and row.outcome == "Unresolved")
  expect_read(short.with_members("Item 3 {denied} but approved."), ["3 Approved"])
}

test "a negative in a motion's grounds isn't its result, and is quoted as it was written" {
  grounds =
    each("the grant wasn't approved", "it was not formally adopted", "neither bid was accepted")
  notes = "Item 3. Chen moved to postpone the roof since {grounds}, Diaz seconded. Carried 5-0."
  expect_read(short.with_members(notes), ["3 Postponed, Chen / Diaz, 5–0"])
  expect actions(Review(short.with_members(notes))).any(row => row.detail.contains(grounds))
}

test "no negative is an approval" {
  notes = each(
    "Item 3 was neither approved nor denied.",
    "Item 3 was not, however, approved.",
    "Council approved neither item 3 nor item 4.",
    "Council approved none of the consent items.",
    "Items 3 and 4. Neither was approved.",
    "Chen moved to approve neither item 3 nor item 4. Carried.",
    "Chen moved that the roof and the fence not be approved. Carried.",
    "Chen moved that neither the roof nor the fence be approved. Carried.",
  )

  expect actions(Review(short.with_members(notes))).all(row => row.outcome != "Approved")
}

test "another member's no is still read beside those who didn't oppose" {
  told = each("opposed, but", "opposed and", "spoke and")
  notes = "Item 3. Chen moved approval. Carried. Neither Ford nor Lind {told} Moss voted no."
  expect row(notes, "3") == "Approved | 4–1 | Ayes: Chen, Diaz, Ford, Lind. Noes: Moss."
}
