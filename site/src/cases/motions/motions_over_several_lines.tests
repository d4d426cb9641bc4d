// A motion's words may be on a later line than its mover.
import ../../display/narration { lines_of }
import ../../rules/review { Review }
import ../../rules/summary { actions, carried_business }
import ../../testing/agendas { short }
import ../../testing/read_back { expect_read, reading_of }
import ../../testing/sentences { moved }

fn under_mover(wording: Str) -> Text {
  "Item 3\nMoved by Chen, seconded by Diaz\nTHAT the roof be {wording}.\nCARRIED 5-0"
}

test "a motion takes its words from the line below its mover" {
  expect_read(short.with_members(under_mover("refused")), ["3 Denied, Chen / Diaz, 5–0"])
  expect_read(short.with_members(under_mover("approved")), ["3 Approved, Chen / Diaz, 5–0"])

  meeting = short.with_members(under_mover("deferred to February 9"))
  expect_read(meeting, ["3 Postponed, Chen / Diaz, 5–0"])
  expect actions(Review(meeting))[4].detail == "Moved THAT the roof be deferred to February 9."
  expect carried_business(Review(meeting))
    .any(it => (it.title, it.status) == ("Library roof", "Postponed"))
}

test "a motion that breaks off takes the next line" {
  expect_read(
    short.with_members("Item 3. Chen moved to\npostpone the roof, Diaz seconded. Carried 5-0."),
    ["3 Postponed, Chen / Diaz, 5–0"],
  )
}

test "a verb after the word Motion isn't a mover's name" {
  expect_read(short.with_members("Item 3. Motion: Deny, Chen/Diaz. Carried 5-0."), [
    "3 Denied, Chen / Diaz, 5–0",
  ])
}

const openings: List<Text> = [
  "Chen moved",
  "Moved by Chen, seconded by Diaz",
  "Moved by Chen, seconded by Diaz.",
  "Moved by Chen and seconded by Diaz:",
  "Moved by Chen\nSeconded by Diaz",
  "Moved by Chen. Diaz seconded",
  "MOVED BY CHEN\nSECONDED BY DIAZ",
  "Motion by Chen, second Diaz,",
  "Chen made a motion",
  "Chen/Diaz",
]

// The word that opens the motion, the rest of it, and what it does if it carries.
const motions: List<(Text, Text, Text)> = [
  ("to", "approve the roof", "Approved"),
  ("to", "deny", "Denied"),
  ("to", "postpone the roof to February 9", "Postponed"),
  ("To", "table it", "Tabled"),
  ("to", "refer it to staff", "Referred"),
  ("to", "cancel the roof", "Motion carried"),
  ("that", "the roof be refused", "Denied"),
  ("THAT", "the roof be deferred", "Postponed"),
  ("That", "it be adopted", "Approved"),
  ("that:", "the roof be tabled", "Tabled"),
]

const gaps: List<Text> = [" ", "\n", "\n\n", "\n    "]
const endings: List<Text> = [". Carried 4-1.", "\nCARRIED 4-1", ", carried 4-1."]

test "a motion does what it says, wherever its lines are broken" (
  picks: [u8; 5],
  has_members: Bool,
) {
  (cue, rest, outcome) = motions[picks[0] % motions.size]
  (opening, ending) = (openings[picks[1] % openings.size], endings[picks[2] % endings.size])
  (before, after) = (gaps[picks[3] % gaps.size], gaps[picks[4] % gaps.size])
  notes = "Item 3.\n{opening}{before}{cue}{after}{rest}{ending}"
  review = Review(if has_members { short.with_members(notes) } else { short.meeting(notes) })
  (row, has_second) = (actions(review)[4], opening.lower_ascii().contains("diaz"))
  expect (notes, row.outcome, row.vote) == (notes, outcome, "4–1")
  expect row.movers.lower_ascii() == if has_second { "chen / diaz" } else { "chen" }
  expect review.questions.all(question => question is :no_outcome(_))
  expect lines_of(review, notes).size == notes.lines().count(line => not line.is_blank())
}

test "a motion of one word does what it does in a sentence" {
  verb = each("Deny", "REJECT", "Postpone", "Defer", "Table", "Refer", "Approve", "Cancel")
  told = each("Motion: {verb}, Chen/Diaz", "Moved - {verb}. Moved by Chen, seconded by Diaz")
  expect_read(
    short.with_members("Item 3. {told}. Carried 5-0."),
    reading_of(short.with_members("Item 3. Chen moved to {verb}, Diaz seconded. Carried 5-0.")),
  )
}

test "a decision or a request is read across a line break too" {
  (told, rows) = each(
    ("Item 3. Council voted 4-1~to~deny.", "3 Denied, 4–1"),
    ("Item 3. RESOLVED~that~the roof be deferred.", "3 Postponed"),
    ("Item 3. Moved by Chen.~Seconded by Diaz to~deny. Carried.", "3 Denied, Chen / Diaz"),
    ("{moved} Ford moved~to~table, Lind seconded. Carried.", "3 Tabled, Ford / Lind"),
    ("{moved} Ford asked~to~table. Carried.", ""),
  )

  [before, cue, after] = told.split('~').list() else panic("it has two gaps")
  notes = "{before}{each(" ", "\n")}{cue}{each(" ", "\n")}{after}"
  expect (notes, reading_of(short.with_members(notes)).join("; ")) == (notes, rows)
}

test "a motion that has its words takes no more" {
  told = each(
    "Motion to approve.\nMoved by Chen, seconded by Diaz.\nTo be paid from reserves.\nCarried 5-0",
    "Moved by Chen, seconded by Diaz.\nThat said, Ford had doubts.\nCarried 5-0",
    "Chen moved to approve that\nDiaz seconded\nCarried 5-0",
  )

  expect_read(short.with_members("Item 3. {told}"), ["3 Approved, Chen / Diaz, 5–0"])
  expect_read(short.with_members("Item 3. Chen moved to table that\nCarried"), ["3 Tabled, Chen"])
}
