// Only a motion that's withdrawn or ruled out of order leaves the floor.
import ../../rules/review { Review }
import ../../testing/agendas { short }
import ../../testing/drawing { made_up }
import ../../testing/read_back { expect_read, reading_of }
import ../../testing/sentences { moved }

const amended = "{moved} Ford moved to amend to cap the cost, Lind seconded."

test "a withdrawn objection leaves the vote to the motion to table" {
  meeting = short.with_members(
    "{moved} Ford moved to table, Lind seconded. Chen withdrew her objection. Carried 5-0."
  )

  expect_read(meeting, ["3 Tabled, Ford / Lind, 5–0"])
  expect Review(meeting).carried_over().has(4)
}

test "a speaker, a bid or a second leaves the vote to the amendment" {
  told = each(
    "A speaker was ruled out of order.",
    "Apex has withdrawn its bid.",
    "Lind withdrew her second. Moss seconded.",
  )

  notes = "{amended} {told} Carried 3-2."
  expect_read(short.with_members(notes), [])
  expect_read(short.with_members("{notes} Main motion carried 4-1."), [
    "3 Approved as amended, Chen / Diaz, 4–1",
  ])
}

test "an amendment that's withdrawn leaves the vote to the main motion" {
  told = each("Ford withdrew his amendment.", "Amendment ruled out of order.", "Withdrawn.")
  expect_read(short.with_members("{amended} {told} Carried 3-2."), ["3 Approved, Chen / Diaz, 3–2"])
}

// Each meeting's sentences, and what it comes to.
const meetings: List<(Text, Text)> = [
  ("Chen moved approval.|Diaz seconded.|Carried 5-0.", "3 Approved, Chen / Diaz, 5–0"),
  ("Chen moved approval.|Ford moved to table.|Carried 3-2.", "3 Tabled, Ford, 3–2"),
  ("Chen moved approval.|Ford moved to amend to take the Apex bid.|Vote 3-2.|Carried.", ""),
  ("Chen moved approval.|Ford moved to amend.|Carried 5-0.|All in favor.", ""),
  (
    "Chen moved approval.|Ford moved to amend.|Carried 3-2.|Carried 4-1.",
    "3 Approved as amended, Chen, 4–1",
  ),
  ("Chen moved to deny.|Carried 4-1.", "3 Denied, Chen, 4–1"),
  ("Long debate.", ""),
]

const things: List<Text> = [
  "objection",
  "objection to the amendment",
  "objection to the motion",
  "objection to item 4",
  "bid",
  "bid for the roof",
  "second",
  "second to the motion",
  "remark",
  "point of order",
  "vote",
  "bid 2",
  "request for a recess",
]

const forms: List<Text> = [
  "Ford withdrew his ~.",
  "Staff withdrew its ~.",
  "The bidder has withdrawn her ~.",
  "The ~ was withdrawn.",
  "After debate, Moss's ~ was then ruled out of order.",
  "~ withdrawn.",
]

test "withdrawing something that isn't a motion changes no outcome" (
  picks: [u8; 4],
  unknown: List<u8>?,
  is_on_own_line: Bool,
) {
  (told, rows) = meetings[picks[0] % meetings.size]
  thing = unknown.map(letters => made_up(letters)) else things[picks[1] % things.size]
  var sentences = told.split('|').list().map(sentence => Text(sentence))
  sentences.insert(
    picks[2] % (sentences.size + 1),
    forms[picks[3] % forms.size].replace("~", thing),
  )
  notes = "Item 3. {sentences.join(if is_on_own_line { "\n" } else { " " })}"
  expect (notes, reading_of(short.with_members(notes)).join("; ")) == (notes, rows)
}

test "nor does it withdraw the item that it's told under" {
  told = each(
    "Item 3: Apex withdrew its bid.",
    "3. Apex bid withdrawn.",
    "Item 3. The applicant withdrew his objection.",
    "Item 3. Second withdrawn.",
    "Item 3. Withdrawn: the Apex bid.",
    "Item 3. Apex bid - withdrawn.",
    "Item 3. Ford raised an objection, then withdrew it.",
  )

  expect_read(short.with_members("Item 4.\n{told}\nChen moved approval. Carried."), [
    "3 Approved, Chen",
  ])
}

test "an item can still be withdrawn" {
  told = each("The applicant withdrew her request", "Roof withdrawn", "Staff withdrew the roof")
  expect_read(short.with_members("{amended} {told}."), ["3 Withdrawn"])
}

test "a motion leaves the floor however it's named" {
  told = each(
    "Ford withdrew.",
    "Ford withdrew it.",
    "Ford withdrew the cap.",
    "Ford's motion was withdrawn.",
    "After objections the amendment was withdrawn.",
    "Motion and second withdrawn.",
    "Ford withdrew his amendment and Lind her second.",
    "Lind withdrew her second and Ford withdrew his motion.",
    "Withdrawn by the mover.",
    "Motion subsequently withdrawn.",
    "Ford withdrew his proposal.",
    "Mayor Chen ruled out of order.",
    "The mayor ruled it out of order.",
    "Ruled out of order.",
  )

  expect_read(short.with_members("{amended} {told} Carried 3-2."), ["3 Approved, Chen / Diaz, 3–2"])
}

test "an amendment stays on the floor when another motion or another item is withdrawn" {
  told = each(
    "Staff withdrew item 4.",
    "Apex withdrew its contract.",
    "Apex withdrew its proposal.",
    "Apex withdrew.",
  )

  expect_read(short.with_members("{amended} {told} Carried 3-2. Carried 4-1."), [
    "3 Approved as amended, Chen / Diaz, 4–1",
  ])

  expect_read(
    short.with_members("{amended} Chen withdrew her motion. Carried 3-2."),
    ["loose end?"; 2],
  )
}
