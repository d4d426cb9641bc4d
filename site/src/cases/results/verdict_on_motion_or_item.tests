// A result may tell of the motion or of the item, which differ unless the motion is to approve.
import ../../rules/meeting { Meeting }
import ../../rules/review { Review }
import ../../rules/summary { next_agenda }
import ../../testing/agendas { short }
import ../../testing/drawing { made_up }
import ../../testing/read_back { expect_read, outcomes_of }
import ../../testing/sentences { moved }

test "a motion to deny or to table isn't carried by words that say otherwise" {
  expect_read(
    short.meeting("Item 3. Chen moved to deny. {each("Motion rejected.", "Item 3 approved 4-1.")}"),
    [],
  )
  lapse = each("Nobody seconded.", "Ruled out of order.")
  expect_read(short.meeting("{moved} Ford moved to table. {lapse} Carried 4-0."), [
    "3 Approved, Chen / Diaz, 4–0",
  ])
}

test "whatever a motion would do, it's done only if the notes say that the motion passed" {
  (aim, outcome) = each(
    ("approve", "Approved"),
    ("deny", "Denied"),
    ("table", "Tabled"),
    ("postpone", "Postponed"),
    ("refer it to staff", "Referred"),
  )

  put = "Item 3. Chen moved to {aim}."
  loss = each(
    "Motion {each("rejected", "denied", "refused", "failed")}{each("", " 1-4")}.",
    "{each("Nobody", "No one")} seconded. Carried.",
    "{each("Ruled", "Chair ruled it", "Motion was ruled")} out of order. Carried.",
  )

  expect (put, loss, outcomes_of(short.meeting("{put} {loss}")).has("3 {outcome}"))
    == (put, loss, false)
  expect outcomes_of(short.meeting("{put} Motion {each("approved", "adopted")} 4-1."))
    == ["3 {outcome}"]

  item = each("Item 3", "Item", "The roof", "Application")
  expect outcomes_of(short.meeting("{put} {item} approved 4-1."))
    == if aim == "approve" { ["3 Approved"] } else { [] }
}

test "a denial is still the result of a motion to deny" {
  expect outcomes_of(
    short.meeting("Item 3. Chen moved to deny. {each("Denied", "Item 3 denied")} 4-1.")
  ) == ["3 Denied"]
}

test "what became of an item at an earlier meeting isn't its outcome at this one" {
  expect_read(short.meeting("Item 3 (postponed from December). Long talk."), [])
}

test "an item's history never changes how its notes are read" {
  verb = each("postponed", "tabled", "referred", "carried over", "not reached", "withdrawn")
  when = each("from December", "last time", "at the last meeting", "in December", "on Dec 8")
  history =
    each("Item 3 ({verb} {when}).", "Item 3, {verb} {when}.", "Item 3. It was {verb} {when}.")
  notes = each("Long talk.", "Chen moved approval. Failed 2-3.", "Postponed to May.")
  expect (history, outcomes_of(short.meeting("{history} {notes}")))
    == (history, outcomes_of(short.meeting("Item 3. {notes}")))
}

test "the next agenda, taken for notes, decides nothing that was carried over" {
  earlier = "Item 3 {each("postponed", "tabled", "referred", "not reached")}."
  agenda = next_agenda(Review(Meeting { agenda: "3. Library roof", notes: earlier }))
  expect Review(Meeting { agenda, notes: agenda }).fates[2] == :unresolved(:undecided)
}

test "a motion to do the work doesn't put it off, and one not to put it off doesn't deny it" {
  put = "Item 3. Chen moved"
  expect outcomes_of(
    short.meeting("{put} to award the roof to Apex and report at the next meeting. Carried.")
  ) == ["3 Approved"]
  expect outcomes_of(short.meeting("{put} to lay a new roof. Carried.")) == ["3 Motion carried"]
  expect outcomes_of(short.meeting("{put} not to postpone. Carried.")) == []
}

test "second thoughts second nothing" {
  expect_read(short.meeting("Item 3. Second thoughts. Carried 4-1."), ["loose end?"])
}

test "a seconder in lower case needs more than the word Second" (letters: List<u8>) {
  word = made_up(letters)
  talk = each("Second {word}.", "Second {word}, Ann Lee, objected.")
  expect_read(short.meeting("Item 3. Chen moved approval. {talk} Carried."), ["3 Approved, Chen"])
  expect_read(short.meeting("{moved} {talk} Carried."), ["3 Approved, Chen / Diaz"])

  second = each("second {word}.", "Second: {word}.", "Second by {word}.", "Seconded {word}.")
  expect_read(short.meeting("Item 3. Chen moved approval. {second} Carried."), [
    "3 Approved, Chen / {word}",
  ])
}
