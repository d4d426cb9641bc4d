import ../../rules/clerk_answers { Mark }
import ../agenda/agenda { read_agenda }

const pasted = """
  1. Call to order
  2. Consent calendar
     a. Minutes of December 8
     b. Bills and claims
     c. Tree trimming contract
  3. Library roof replacement
  4. Dog park fence
  5. Adjournment
  """

fn follow_notes(notes: Str, marks: [Mark] = []) -> Minutes {
  follow(read_agenda(pasted).items, notes, marks)
}

// Each item that the notes mention, with its outcome, or else a ? and what's missing.
fn fates(notes: Str, marks: [Mark] = []) -> Text {
  minutes = follow_notes(notes, marks)
  var parts = List<Text>()
  for at, item in minutes.items {
    name = if item.number == "" { "[{item.title}]" } else { item.number }
    match standing.standing_of(minutes.floor.log, at) {
      :decided(outcome, _) => parts.push("{name} {outcome.name}")
      :open(:unmentioned) => {}
      :open(gap) => parts.push("{name} ?{gap.name}")
    }
  }

  strays = minutes.floor.log.count(moment => moment.event is :remark(:stray(_)))
  (parts + List.filled(strays, Text("stray"))).join(", ")
}

fn expect_each(expected: Str, variants: [Str]) {
  read = variants.map(notes => "{notes} => {fates(notes)}")
  expect read.filter(line => not line.ends_with("=> {expected}")) == []
}

test "an item is approved" {
  expect_each("3 approved", [
    "Item 3. Chen moved approval, Diaz seconded. Carried 5-0.",
    "Library roof\nLong discussion.\nMotion by Chen to approve as presented; 2nd Diaz\nAll in favor",
    "Chen/Diaz to replace the library roof, 4-1",
    "3. Roof - approved 5-0 (Chen/Diaz)",
    "3. Roof\nApproved",
    "Council approved the library roof",
    "Item 3: Chen moved to accept the Apex bid. Carried 4-1, Ford opposed. Item approved.",
    "Item 3\nChen moved approval\nFord said item 4 is more urgent\nStaff said the pump failed\nPassed",
    "Item 3\nChen moved approval\nFord moved to postpone\nMotion to postpone failed 2-3\nCarried",
    "Item 3\nChen moved approval\nFord moved to call the question, carried\nMotion to approve carried",
    "Item 3\nFord moved to deny, died for lack of a second\nChen moved approval, carried",
    "RESOLVED that the library roof be replaced",
    "Item 3. Chen moved approval.\nRoll call vote: Chen yes, Ford no. Motion carried.",
    "Chen moved to approve the roof as amended to match the dog park fence. Carried.",
  ])
}

test "other outcomes" {
  expect_each("3 failed", [
    "Item 3. Chen moved approval. Failed 2-3.",
    "Item 3. Chen moved approval. Vote 3-3.",
    "Item 3. Chen moved approval. Motion denied.",
  ])
  expect_each("3 denied", ["Item 3. Ford moved to deny. Carried.", "Item 3 denied 4-1"])
  expect_each("3 postponed", [
    "Item 3. Chen moved approval. Ford moved to postpone until the dog park fence is built. Carried.",
    "Item 3. Chen moved approval. Postponed to May 4, 5-0.",
    "Library roof deferred to the next meeting",
    "Due to the late hour, the roof was continued to May 4",
    "Item 3. Ford moved to postpone to May. Carried. Item postponed.",
  ])
  expect_each("3 referred", ["Item 3. Ford moved to refer it to the Finance Committee. 4-1."])
  expect_each("3 withdrawn", [
    "Item 3 was pulled from the agenda",
    "Item 3. Chen moved approval. Applicant withdrew.",
  ])
  expect_each("3 ?undecided", [
    "Item 3. Chen moved approval. Chen withdrew her motion.",
    "Item 3. It was not postponed. It was never approved. Approved?",
    "Item 3. Planning commission approved it 5-0. Ford referred to the map.",
    "Item 3. Ford asked for a short break.\nMore talk.\nAgreed.",
  ])
  expect_each("3 resolved", ["Item 3. Ford moved to cancel the roof project. Carried."])
  expect_each("3 ?unclear_vote", ["Item 3. Chen moved approval. Carried 2-3."])
  expect_each("1 noted, 5 noted", ["Called to order 7:02. Chen moved to adjourn, carried."])
  expect_each("3 not_reached, 4 not_reached", ["Items 3 and 4 were not reached"])
}

test "however an amendment is written, its vote doesn't pass the main motion" {
  amendments = [
    "Ford moved to amend by capping the cost. Carried 3-2.",
    "Ford moved to cap the cost at $5,000. Motion carried.",
    "Ford moved to approve with a cap of $5,000. Carried.",
    "Ford moved to pay for it from the dog park fence. Carried.",
    "Amendment by Ford to cap it. Amendment carried. 3-2.",
    "Ford wants an amendment on cost. Vote 3-2. Motion carried.",
    "Ford suggested a cap. Agreed.",
    "Ford: cap it.\nKim seconded.\nCarried.",
    "Motion to cap the cost carried",
    "Motion to add a condition carried",
    "Ford moved to change the main motion to slate. Carried.",
    "Warranty: approved",
    "Cap of $5,000 approved 3-2",
    "It was agreed to cap the roof cost",
    "Ford amended to add a warranty. Carried 5-0.",
    "Amdt (Ford): warranty. Carried 5-0.",
    "Ford asked to add a warranty. Carried 3-2.",
    "Ford moved to amend. Passed, approved unanimously.",
    "Ford offered a friendly amendment to use slate, accepted by Chen",
    "Ford moved to amend. Kim moved to amend the amendment. Carried. Carried as amended.",
  ]

  moved = "Item 3. Chen moved approval, Diaz seconded.\n"
  expect_each("3 ?no_vote", amendments.map(it => "{moved}{it}").map(it => it[..]))
  expect_each(
    "3 approved",
    amendments.map(it => "{moved}{it}\nMotion carried 4-1.").map(it => it[..]),
  )
  expect_each(
    "3 failed",
    amendments.map(it => "{moved}{it}\nMain motion failed.").map(it => it[..]),
  )
  expect fates("{moved}Amendment carried 3-2") == "3 ?no_vote, stray"
  expect fates("Item 3. Ford moved to amend it. Carried.") == "3 ?only_amended"
}

test "however an item is pulled, the bundle doesn't approve it" {
  expect_each("2a approved, 2b approved, 2c ?pulled", [
    "Consent calendar. Diaz pulled 2c. Chen moved approval. Carried 5-0.",
    "Diaz pulled the tree contract. Chen moved to approve the consent calendar. Carried.",
    "Chen moved to approve 2a-2c. Item c was pulled by Diaz. Carried.",
    "Chen moved to approve consent except 2c, carried",
    "Chen moved to approve the consent calendar with tree trimming removed. 5-0.",
    "Chen moved to pull 2c and approve the rest. Carried.",
    "Chen moved the consent calendar. Diaz moved to pull 2c. Consent carried 5-0.",
    "Chen moved the consent calendar. Diaz moved to amend to remove 2c. Carried. Carried.",
    "Consent approved 5-0, except 2c",
    "2c pulled, remainder approved",
    "Consent.\nItem 2c: pulled by Diaz.\nChen moved approval. Carried.",
    "Item 2c. Pulled by Diaz.\nChen moved to approve the rest. Carried.",
    "Ford objected to 2c being on consent. Consent approved.",
    "2c moved to the regular agenda. Consent approved.",
    "Consent: item c off for discussion\nchen/diaz approve, 5-0",
    "Consent. Ford pulled item C. Chen moved approval. Carried.",
    "Consent calendar approved 5-0.\nDiaz asked to pull 2c after all.",
  ])
  expect_each("2a approved, 2b approved, 2c postponed", [
    "2c postponed. Consent approved.",
    "Chen moved the consent calendar. Diaz moved to postpone 2c, carried. Carried 5-0.",
    "Consent approved. Diaz pulled 2c. Diaz moved to postpone it. Carried.",
    "2c pulled and postponed. Consent approved.",
  ])
  expect fates("Diaz pulled one. Consent approved.")
    == "2a ?maybe_pulled, 2b ?maybe_pulled, 2c ?maybe_pulled"
}

test "a pulled item can have a vote of its own" {
  expect_each("2a approved, 2b approved, 2c approved", [
    "Consent approved 5-0",
    "No items pulled. Consent approved.",
    "Consent. Pulled 2c.\n2c (pulled): Diaz moved approval. Carried.\nThe rest approved.",
    "Chen moved to approve consent, with Ford abstaining on 2a. Carried.",
    "Chen moved to approve 2a to 2c. Carried.",
    "Consent. Chen moved to approve items A, B and C. Motion carried.",
    "Pulled 2c. Consent approved.\n2c (pulled): Diaz moved approval. Carried.",
    "Pulled 2b and 2c. Consent approved. Diaz moved to approve 2b and 2c. Carried.",
  ])
}

test "a vote that's missing isn't taken from the next item" {
  expect fates("Item 3. Chen moved approval.\nItem 9: approved.")
    == "3 ?no_vote, [Motion on line 2] approved"
  expect fates("Item 3. Chen moved approval.\nItem 4.\nCarried 5-0.")
    == "3 ?no_vote, 4 ?undecided, stray"
  expect fates("Item 3. Chen moved approval.\nFord moved to approve the dog park fence. Carried.")
    == "3 ?no_vote, 4 approved"
}

test "an item can be reopened" {
  expect fates("Item 3 approved. Ford moved to reconsider. Carried. Motion failed 2-3.")
    == "3 failed"
  expect fates("Item 3 approved. Ford moved to reconsider. Failed.") == "3 approved"
  tabled = "Item 3. Chen moved approval. Ford moved to table. Carried. Item 4 approved.\n"
  expect fates(tabled) == "3 tabled, 4 approved"
  expect fates("{tabled}Kim moved to take item 3 from the table. Carried. Carried.")
    == "3 approved, 4 approved"
}

test "a decision on something else isn't given to the item under discussion" {
  expect_each("3 ?undecided, [Put a stop sign at Elm] resolved", [
    "Item 3.\nKim moved to put a stop sign at Elm. Carried.",
  ])
  expect_each("3 ?undecided, [Stop sign] approved", [
    "Item 3.\nStop sign: Kim moved approval. Carried.",
    "Item 3.\nStop sign approved 5-0",
  ])
  expect fates("Item 3 approved.\nKim moved to buy library books. Carried.")
    == "3 approved, [Buy library books] approved"
}

test "the clerk's marks settle what a motion is on" {
  notes = "Item 3.\nKim moved to accept the Apex bid. Carried."
  place = Place { line: 1, clause: 0 }
  roof = read_agenda(pasted).items[4].key
  expect follow_notes(notes).unlisted == [Unlisted { item: 7, place, guess: 4 }]
  expect fates(notes, [Mark { place, choice: :item(roof) }]) == "3 approved"
  expect fates(notes, [Mark { place, choice: :aside }]) == "3 ?undecided"
  expect fates("Item 3.\nCarried 5-0", [Mark { place, choice: :item(roof) }]) == "3 approved"
}

test "a motion just after a pull has to say what it's on" {
  expect fates("Consent.\n2c pulled and approved.")
    == "2a ?undecided, 2b ?undecided, 2c ?pulled, [Motion on line 2] approved"
  notes = "Item 2c. Pulled by Diaz.\nChen moved approval. Carried."
  expect fates(notes) == "2c ?pulled, [Motion on line 2] approved"
}
