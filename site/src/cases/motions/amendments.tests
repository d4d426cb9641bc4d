// A vote on an amendment never passes or fails the main motion.
import ../../reading/words/words
import ../../rules/floor { Place }
import ../../rules/meeting { Meeting }
import ../../rules/review { Review }
import ../../rules/summary { actions }
import ../../testing/agendas { short }
import ../../testing/drawing { made_up, pick }
import ../../testing/read_back { brief, expect_read, reading_of }
import ../../testing/sentences { moved }

test "an amendment to the main motion isn't the main motion" {
  amended = "{moved} Ford moved to amend, Lind seconded. Amendment to the main motion"
  expect_read(short.meeting("{amended} failed 2-3. Main motion carried 4-1."), [
    "3 Approved, Chen / Diaz, 4–1",
  ])
  expect_read(short.meeting("{amended} carried 3-2. Main motion failed 2-3."), [
    "3 Motion failed, Chen / Diaz, 2–3",
  ])
}

test "a motion that's amended has yet to be voted on" {
  amended = "{moved} Motion amended to cap the cost, 3-2."
  expect_read(short.meeting(amended), [])

  notes = "{amended} Motion as amended carried 5-0."
  expect_read(short.meeting(notes), ["3 Approved as amended, Chen / Diaz, 5–0"])
  expect actions(Review(short.meeting(notes)))[4].detail
    == "Moved approval. Amendment: to cap the cost."
}

// Ways to note an amendment that has its vote in the same sentence.
fn each_amendment(verdict: Str, count: Str) -> Text {
  target = each("the main motion", "main motion", "the original motion", "the motion as amended")
  each(
    "Amendment to {target} {verdict} {count}.",
    "Amendment to {target}: {verdict} {count}.",
    "Ford moved to amend. Amendment to {target} {verdict} {count}.",
    "Ford moved to amend. Vote on the amendment to {target}: {count}.",
    "Ford moved to amend {target}, {verdict} {count}.",
    "Ford moved to amend. Motion to amend {target} {verdict} {count}.",
    "Ford amended {target}, {count}.",
    "Motion amended to cap the cost, {verdict} {count}.",
    "Main motion was amended {count}.",
    "Motion modified to cap the cost ({count}).",
    "Ford moved to amend. Motion amended to cap the cost, {count}.",
    "Motion amended {count} to cap the cost.",
    "Ford moved to amend. Change to the main motion {verdict} {count}.",
    "Ford moved to amend. Vote {count}. Motion {verdict}, Lind dissenting.",
    "Amended by Ford, {count}.",
    "Item 3 amended to cap the cost, {count}.",
    "Ford asked to add a warranty, {verdict} {count}.",
  )
}

test "the outcome and the count are the main motion's own, whatever became of its amendment" {
  is_amended = each(true, false)
  amendment = if is_amended {
    each_amendment("carried", "3-2")
  } else {
    each_amendment("failed", "2-3")
  }

  notes = "{moved}{each(" ", "\n")}{amendment}"
  motion = each("Main motion", "Motion")
  approved = if is_amended { "Approved as amended" } else { "Approved" }

  expect_read(short.meeting(notes), [])
  expect_read(short.meeting("{notes} {motion} carried 4-1."), ["3 {approved}, Chen / Diaz, 4–1"])
  expect_read(short.meeting("{notes} {motion} failed 1-4."), ["3 Motion failed, Chen / Diaz, 1–4"])
}

test "a vote on what has been amended is on the main motion" {
  vote = each(
    "Amended motion carried 5-0.",
    "Motion as amended, 5-0.",
    "Vote on the amended motion: 5-0.",
    "Motion, as further amended, passed 5-0.",
    "Motion amended and carried 5-0.",
  )

  expect_read(short.meeting("{moved} {vote}"), ["3 Approved, Chen / Diaz, 5–0"])
  expect_read(short.meeting("Minutes amended, approved 5-0."), ["2a Approved, 5–0"])
}

test "a motion to table what has been amended only tables it" {
  notes = "{moved} Ford moved to table the motion as amended, carried 3-2."
  expect_read(short.meeting(notes), ["3 Tabled, Ford, 3–2"])
}

test "an amendment that gives only its mover isn't taken for the mover of what came before" {
  before = each("Item 3. Motion to approve.", "{moved} Ford moved to table. Failed 2-3.")
  expect_read(short.meeting("{before} Amendment by Lind. Carried 3-2."), [])
}

test "a substitute motion to deny doesn't end in an approval" {
  substitute = "Ford moved a substitute motion to deny. Carried 3-2."
  expect_read(short.meeting("{moved} {substitute} Main motion as amended carried 3-2."), [])
}

test "once an amendment has turned a motion around, its first aim isn't the outcome" {
  (first, outcome, turned) = each(
    (
      "approve",
      "Approved",
      each("deny", "reject it", "cancel it", "postpone it to May", "refer it"),
    ),
    ("deny", "Denied", each("approve", "grant it", "table it")),
  )

  amendment = each(
    "Ford moved a substitute motion to {turned}.",
    "Ford moved to amend to {turned} instead.",
    "Ford moved to amend the motion to {turned}.",
    "Amendment by Ford to {turned}.",
    "Ford moved to amend. Lind moved to amend the amendment to {turned}. Carried 4-1.",
  )

  notes = "Item 3. Chen moved to {first}. {amendment}"
  expect_read(
    short.meeting("{notes} Carried 3-2. {each("Main motion", "Motion as amended")} carried 5-0."),
    [],
  )
  expect_read(short.meeting("{notes} Failed 2-3. Main motion carried 5-0."), [
    "3 {outcome}, Chen, 5–0",
  ])
}

test "an amendment that only changes a detail leaves the motion's aim" {
  detail = each(
    "postpone the start of work",
    "send a notice to neighbors",
    "add a table of costs",
    "add shelving",
    "drop it to $40,000",
  )
  expect_read(short.meeting("{moved} Ford moved to amend to {detail}. Carried 3-2. Carried 5-0."), [
    "3 Approved as amended, Chen / Diaz, 5–0",
  ])
}

test "a vote on what was put after the main motion doesn't pass it" {
  notes = each(
    "Ford proposed a ten-year warranty. Carried 4-1.",
    "Ford asked to table. Carried 4-1.",
    "Ford called the question. Carried 4-1.",
    "Ford moved to approve the original motion with a cap. Carried 3-2.",
    "Ford moved to amend. Motion to approve the roof amendment carried 3-2.",
    "Ford moved to amend. Lind moved to table. Carried 4-1. Kim moved to take item 3 from the table. Carried 5-0. Carried 3-2.",
  )

  expect_read(short.meeting("{moved} {notes}"), [])
}

test "whatever is put after it, the main motion needs its own vote and gets its own count" (
  letters: List<u8>,
) {
  word = made_up(letters)
  tabled = "Lind moved to table. Carried 4-1. Kim moved to take item 3 from the table. Carried 5-0."
  (between, is_amendment) = each(
    ("Ford {each("proposed", "offered")} a {word}. Carried 3-2.", true),
    ("Ford {each("wanted", "asked for")} a cap on the {word}. Carried 3-2.", true),
    ("Ford moved to approve the original motion with a {word}. Carried 3-2.", true),
    ("Ford moved to add a {word}. Motion to approve the roof with a {word} carried 3-2.", true),
    ("Ford moved to add a {word}. {tabled} Carried 3-2.", true),
    ("Ford called {each("the", "for the")} question. Carried 3-2.", false),
    ("Ford {each("asked to table", "suggested tabling", "requested a delay")}. Failed 2-3.", false),
  )

  approved = if is_amendment { "Approved as amended" } else { "Approved" }
  expect_read(short.meeting("{moved} {between}"), [])
  expect_read(short.meeting("{moved} {between} Carried 6-1."), ["3 {approved}, Chen / Diaz, 6–1"])
  expect_read(short.meeting("{moved} {between} Failed 1-6."), ["3 Motion failed, Chen / Diaz, 1–6"])
}

test "talk that has no vote of its own leaves the main motion its vote" {
  talk = each(
    "Ford suggested calling Apex.",
    "Ford asked about the cap.",
    "Ford wanted a tour.",
    "Mayor Lee called the question.",
    "Talk of the design proposed by Apex.",
    "Chen moved to approve the original motion without changes.",
  )
  expect_read(short.meeting("{moved} {talk} Carried 4-1."), ["3 Approved, Chen / Diaz, 4–1"])
  request = each("Ford called the question.", "Ford asked to table.")
  expect_read(short.meeting("{moved} {request} Main motion carried 4-1."), [
    "3 Approved, Chen / Diaz, 4–1",
  ])
}

test "a mover and seconder with words of their own make an amendment" {
  notes = "{moved} Ford/Lind ten-year warranty. 3-2"
  expect_read(short.meeting(notes), [])

  passed = "{notes}{each(" ", ". ", "\n")}Main motion as amended carried 5-0."
  expect_read(short.meeting(passed), ["3 Approved as amended, Chen / Diaz, 5–0"])
}

test "wherever its two names stand, an amendment's vote isn't the main motion's" (
  letters: List<u8>,
  which: u8,
) {
  word = made_up(letters)
  change = pick([word, "{word} against leaks", "{word}ed roof", "no {word} work", "$40,000"], which)
  opened = words.capitalized(change)
  put = each(
    "{moved} Ford/Lind{each("", ",", ":", " -")} {change}",
    "{moved} {opened}{each(" (Ford/Lind)", ", Ford/Lind", ": Ford/Lind")}",
    "{moved} Ford: {change}, Lind seconded",
    "Item 3. Chen/Diaz approval. Ford/Lind {change}",
  )

  notes = "{put}{pick([". 3-2.", ", 3-2.", ", carried 3-2.", "\nCarried 3-2."], which / 5)}"
  expect_read(short.meeting(notes), [])
  expect_read(short.meeting("{notes} Main motion carried 5-0."), [
    "3 Approved as amended, Chen / Diaz, 5–0",
  ])
  expect_read(short.meeting("{notes} Failed 1-4."), ["3 Motion failed, Chen / Diaz, 1–4"])
}

test "two names and their words are read as any other motion is" {
  before = each("Item 3.", moved, "Item 3. Chen moved approval, Diaz seconded,")
  wording = each("approval", "table it", "deny", "roof warranty", "stop sign at Elm")
  vote = each(". Carried 3-2.", ", failed 2-3.")
  expect_read(
    short.meeting("{before} Ford/Lind {wording}{vote}"),
    reading_of(short.meeting("{before} Ford moved {wording}, Lind seconded{vote}")),
  )
}

test "two names that move nothing leave the main motion its vote" {
  talk = each(
    "Ford/Lind asked about cost.",
    "Ford/Lind opposed.",
    "Ford/Lind no.",
    "Absent: Ford/Lind.",
    "Questions from Ford/Lind.",
    "Parks/Recreation supports it.",
    "Library roof (Chen/Diaz).",
  )

  expect_read(short.meeting("{moved} {talk} Carried 3-2."), ["3 Approved, Chen / Diaz, 3–2"])
  vote = each("Carried 3-2, Ford/Lind unconvinced.", "After debate, carried 3-2 (Chen/Diaz).")
  expect_read(short.meeting("{moved} {vote}"), ["3 Approved, Chen / Diaz, 3–2"])
}

test "a title with a slash in it names no mover" {
  notes = "{each("Design/Build contract.", "Item 1 (Ford/Lind).")} Chen moved approval. Carried."
  rows = actions(Review(Meeting { agenda: "1. Design/Build contract", notes }))
  expect rows.map(row => brief(row)) == ["1 Approved, Chen"]
}

test "a main motion that's voted on twice leaves its item for the clerk" {
  notes = "{moved} Ford: ten-year warranty. Carried 3-2.\nMain motion failed 2-3."
  expect_read(short.meeting(notes), [])
  expect Review(short.meeting(notes)).questions.has(:no_outcome(4))

  remarked = short.meeting("{moved} Ford asked about cost. Carried 4-1.")
  expect reading_of(remarked) == ["3 Approved, Chen / Diaz, 4–1"]
}

test "whatever took the first vote, a later one on the main motion leaves no outcome from it" (
  letters: List<u8>,
  which: u8,
) {
  opening = pick([moved, "Item 3. Chen moved to deny.", "Chen moved the consent calendar."], which)
  first = pick(["Carried 3-2.", "Failed 2-3.", "All in favor."], which / 3)
  between = pick(["", "Long talk.", "Ford mentioned the fence."], which / 9)
  second = each(
    "{each("Main", "Original", "Amended")} motion {each("carried 5-0", "failed 1-4")}.",
    "Vote on the main motion: 1-4.",
    "Motion as amended carried 5-0.",
    "Main motion to approve failed.",
    "Main motion {each("adopted", "rejected 1-4")}.",
    "Back to the main motion. Failed 1-4.",
  )

  notes = "{opening} Ford: {made_up(letters)}. {first}\n{between}\n{second}"
  expect (notes, reading_of(short.meeting(notes))) == (notes, [])
}

test "a vote on another item's main motion unsettles nothing" {
  passed = "3 Approved, Chen / Diaz, 4–1"
  expect_read(short.meeting("{moved} Carried 4-1.\nItem 4. Main motion carried 5-0."), [
    passed,
    "loose end?",
  ])
  expect_read(short.meeting("{moved} Carried 4-1.\nStop sign: main motion carried 5-0."), [
    passed,
    "loose end?",
  ])
  expect_read(short.meeting("{moved} Carried 4-1. Item approved as amended."), [passed])
  expect_read(short.meeting("{moved} Carried 4-1.\nMinutes approved as amended."), [
    "2a Approved",
    passed,
  ])
}

test "a second vote that the clerk has left out stays out" {
  var meeting = short.meeting("{moved} Carried 4-1.\nMain motion carried.")
  meeting.mark(Place { line: 1, clause: 0 }, :aside)
  expect reading_of(meeting) == ["3 Approved, Chen / Diaz, 4–1"]
}

test "an amendment to shelve it or kill it doesn't end in an approval" {
  amendment = "Ford moved to amend to {each("shelve", "kill")} it, Lind seconded. Carried 3-2."
  notes = "{moved} {amendment}\nMain motion as amended carried 4-1."
  expect Review(short.meeting(notes)).fates[4] == :unresolved(:unclear_vote)
}

test "an amendment that does away with the item is read as one to postpone it is" (
  letters: List<u8>,
  which: u8,
) {
  verb = each("shelve", "kill", "drop", "ditch", "axe", "mothball")
  form = pick(["Ford moved to amend to", "Amendment by Ford to", "Ford/Lind"], which)
  vote = pick(["Carried 3-2.", "Failed 2-3."], which / 3)
  object = pick(["it", "the roof", "item 3", "the whole project", "it indefinitely"], which / 6)
  notes = "{moved} {form} {verb} {object}. {vote} Main motion carried 4-1."
  postponing = "{moved} Ford moved to amend to postpone it. {vote} Main motion carried 4-1."
  expect_read(short.meeting(notes), reading_of(short.meeting(postponing)))

  // Done to a part of it, that's only a detail.
  expect_read(
    short.meeting("{moved} {form} {verb} the {made_up(letters)}. Carried. Main motion carried."),
    ["3 Approved as amended, Chen / Diaz"],
  )
}
