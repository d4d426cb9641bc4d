// A motion with no words approves, unless the notes show that it may have been for something else.
import ../../rules/review { Review }
import ../../testing/agendas { short }
import ../../testing/read_back { expect_read }

const so_moved = "So moved by Ford, seconded by Diaz. Carried 5-0."

test "she's asked about a motion with no words, after a call for one to postpone" {
  meeting = short.with_members("Item 3. The mayor asked for a motion to postpone. {so_moved}")
  expect_read(meeting, [])
  expect Review(meeting).questions.has(:no_outcome(4))
}

test "it approves if nothing speaks against that but history, and so does one that has words" {
  notes = each(
    "Item 3\nMoved by Chen, seconded by Diaz\nCARRIED 5-0",
    "Item 3. Postponed from December. Moved by Chen, seconded by Diaz. Carried 5-0.",
    "Item 3. Neighbors urged denial. Chen moved approval, Diaz seconded. Carried 5-0.",
  )

  expect_read(short.with_members(notes), ["3 Approved, Chen / Diaz, 5–0"])
}

test "words after its verdict count only if they may be the motion's" {
  made = "Item 3. Moved by Chen, seconded by Diaz"
  expect_read(
    short.with_members("{made}, and carried 4-1{each(" ", "\n")}that it be deferred."),
    [],
  )
  expect_read(short.with_members("{made}. Carried 4-1 (Ford wanted to postpone)."), [
    "3 Approved, Chen / Diaz, 4–1",
  ])
}

test "talk before it was moved outlasts a vote on another motion, and later talk doesn't" {
  (made, lost) = ("Moved by Chen, seconded by Diaz.", "Ford moved to table. Failed 2-3.")
  expect_read(short.with_members("Item 3. Staff urged denial. {made} {lost} Carried."), [])
  expect_read(short.with_members("Item 3. {made} {lost} Carried."), ["3 Approved, Chen / Diaz"])
}

test "talk of a pulled item leaves the rest of the calendar approved" {
  expect_read(short.with_members("Consent calendar. Diaz pulled 2c to postpone it. {so_moved}"), [
    "2a Approved, Ford / Diaz, 5–0",
    "2b Approved, Ford / Diaz, 5–0",
  ])
}

const against: List<Text> = [
  "Staff recommended denial.",
  "The mayor asked if anyone would move to table it.",
  "Lind thought it should be deferred.",
  "Lind wants it put off until spring.",
  "Moss said to send it back to staff.",
  "Moss urged the council to reject the bid.",
  "The Library Board advised turning it down.",
  "Lind spoke for a referral to the parks committee.",
  "Lind said to continue the item to February.",
  "The mayor asked for a motion to postpone from January to March.",
  "Neighbors asked that it not be approved.",
]

const harmless: List<Text> = [
  "Long debate.",
  "Postponed from December.",
  "Tabled last time.",
  "Staff said it had been referred to them at the November meeting.",
  "Moss recalled its denial last year.",
  "Staff said the council had voted to postpone it last month.",
  "Moss said December's deferral had helped.",
  "Staff showed a table of costs.",
  // A mover on the same line would be taken for this referral's, and she'd be asked about the vote.
  "Ford referred to the map.\n",
  "Lind said that the leaks continue.",
]

const wordless: List<Text> = [
  "Moved by Chen, seconded by Diaz.~Carried 5-0.",
  "So moved by Chen. Diaz seconded.~Carried 5-0.",
  "Motion: Chen. Second: Diaz.~Approved 5-0.",
  "~M/S/C Chen/Diaz 5-0.",
  "~Chen/Diaz, carried 5-0.",
]

type Talk = harmless(u8) | against(u8)
type Talks = List<Talk> where it.size <= 3

fn told(talks: [Talk]) -> Text {
  sentences = talks.map(talk => match talk {
    :harmless(at) => copy harmless[at % harmless.size]
    :against(at) => copy against[at % against.size]
  })

  " {sentences.join(" ")} "
}

test "it approves just when the item's notes since its last vote have nothing against it" (
  elsewhere: Talks,
  earlier: Talks,
  since: Talks,
  form: u8,
  is_after_motion: Bool,
) {
  motion = wordless[form % wordless.size]
  last = if is_after_motion {
    motion.replace("~", told(since))
  } else {
    "{told(since)}{motion.replace("~", " ")}"
  }

  lost = "Lind moved approval, Ford seconded. Failed 2-3."
  meeting = short.with_members("Item 4.{told(elsewhere)}\nItem 3.{told(earlier)}{lost}\n{last}")
  is_doubted = since.any(talk => talk is :against(_))
  expect_read(meeting, if is_doubted { [] } else { ["3 Approved, Chen / Diaz, 5–0"] })
  expect Review(meeting).questions.has(:no_outcome(4)) == is_doubted
}
