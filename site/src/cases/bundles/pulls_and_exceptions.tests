// An item that's left out of a bundle isn't approved with it.
import ../../rules/clerk_answers { Answer }
import ../../rules/floor { Place }
import ../../rules/meeting { Meeting }
import ../../rules/review { Review }
import ../../testing/agendas { long, short }
import ../../testing/drawing { made_up, pick }
import ../../testing/read_back { expect_read, outcomes_of, reading_of }

const all_but_trees: List<Text> = ["2a Approved", "2b Approved"]

test "a motion on all but one item approves the others" {
  notes = "Chen moved to approve all but 2c, Ford seconded. Carried 5-0."
  expect_read(short.meeting(notes), [
    "2a Approved, Chen / Ford, 5–0",
    "2b Approved, Chen / Ford, 5–0",
  ])
  expect Review(short.meeting(notes)).carried_over().has(3)
}

test "an item that's left out isn't approved" {
  notes = each(
    "Consent w/o 2c approved 5-0.",
    "Chen moved consent, Ford seconded, carried 5-0, 2c pulled.",
    "Chen moved to approve consent and continue 2c to February 2. Carried 5-0.",
    "Diaz was not satisfied and pulled 2c. Consent approved 5-0.",
    "Diaz asked to hold 2c for questions. Consent approved 5-0.",
    "Staff withdrew 2c. Consent approved 5-0.",
    "Chen moved consent. Staff withdrew 2c. Carried.",
    "Chen moved all but 2c. Carried.",
    "Chen moved the rest sans 2c. Carried.",
    "Chen moved to approve consent save for 2c. Carried.",
    "Chen moved to approve consent and to continue 2c. Carried.",
    "Chen moved to approve consent and continue the tree contract. Carried.",
    "Chen moved to approve consent, 2c to be heard later. Carried.",
    "Chen moved to approve 2a and 2b, 2c held. Carried.",
    "Consent. Pulled 2c. Chen moved approval except 2c. Carried.",
    "Consent. Approved 5-0 w/o 2c.",
    "Consent -2c, 5-0.",
    "Consent calendar. Chen moved approval omitted 2c. Carried.",
    "Chen moved to approve consent containing 2a and 2b. Carried.",
    "Pulled 2c. Chen moved to approve the consent calendar as presented (2a, 2b). Carried.",
    "2c flagged, others approved.",
    "Diaz opposed including 2c. Consent approved.",
    "Diaz flagged 2c.\nChen moved to approve the consent calendar, Ford seconded. Carried 5-0.",
  )

  expect_read(short.meeting(notes), all_but_trees, outcomes_only: true)
  expect outcomes_of(short.meeting("Diaz pulled 2b; Lind 2c. Consent approved 5-0."))
    == ["2a Approved"]
  expect outcomes_of(short.meeting("Diaz flagged 2b/2c. Consent approved 5-0.")) == ["2a Approved"]
}

test "whatever is said of an item by its number, it alone gets nothing from the bundle" (
  letters: List<u8>,
  which: u8,
) {
  word = made_up(letters)
  numbers: List<Text> = ["2a", "2b", "2c"]
  number = numbers[which % 3]
  item = pick([number, "item {number}"], which / 3)
  remark =
    pick(["Diaz {word}ed {item}", "{item} {word}ed", "Diaz said to {word} {item}"], which / 6)
  for notes in [
    "{remark}.\nConsent approved 5-0.",
    "{remark}.\nItem 4.\nChen moved to approve 2a-2c. Carried.",
    "Consent calendar. Diaz {word}ed {item}. Chen moved approval. Carried.",
    "Chen moved the consent calendar. {remark}. Carried.",
    "Chen moved the consent calendar. {item} {word}ed, carried 5-0.",
    "Chen moved the consent calendar. Ford moved to amend to {word} {item}. Carried. Carried.",
    "Chen moved consent, carried 5-0, {remark}.",
    "Chen moved consent. Carried 5-0; {remark}.",
    "Chen moved consent. Vote 5-0. Motion carried, {remark}.",
    "Consent approved 5-0, {remark}.",
    "{remark}, consent approved 5-0.",
    "{remark}, the rest approved 5-0.",
    "Consent {word} {item} approved 5-0.",
    "Consent ({item} {word}ed) approved 5-0.",
    "Chen moved to approve {pick(["all", "everything", "the rest", "consent"], which / 18)} {word} {item}. Carried.",
    "Chen moved to approve 2a-2c, {item} {word}ed. Carried.",
    "Consent calendar. Chen moved approval {word} {item}. Carried.",
  ] {
    others = numbers.filter(other => other != number).map(other => "{other} Approved")
    expect_read(short.meeting(notes), others, outcomes_only: true)
  }
}

test "an item isn't in doubt if the notes show that it was in" {
  notes = each(
    "Item 2. Consent (2a-2c): Chen moved approval. Carried.",
    "Consent: 2a, 2b and 2c. Chen moved approval. Carried.",
    "Consent approved 5-0, including 2c.",
    "Consent approved, Ford abstaining on 2a and 2b.",
    "2c was not pulled. Consent approved.",
    "Consent approved 5-0. Diaz praised 2c.",
    "Diaz flagged 2c. Chen moved to approve 2a, 2b and 2c. Carried.",
    "Diaz flagged 2c. Consent approved. 2c: Chen moved approval. Carried.",
    "Diaz flagged 2b and 2c. Consent approved. Chen moved to approve 2b and 2c. Carried.",
    "Items 2a-2b. Chen moved to approve 2a-2b. Carried. Consent item 2c approved.",
  )

  expect_read(
    short.meeting(notes),
    ["2a Approved", "2b Approved", "2c Approved"],
    outcomes_only: true,
  )
}

test "a motion on one consent item isn't on the bundle" {
  wording = each(
    "to approve consent item 2b",
    "to approve 2b on the consent calendar",
    "to approve all invoices in 2b",
    "to approve the balance due on 2b",
    "to approve revised 2b",
    "to approve Apex item 2b",
    "to authorize staff to pay 2b",
  )

  expect_read(
    short.meeting("{each("", "Consent.")} Chen moved {wording}. Carried."),
    ["2b Approved"],
    outcomes_only: true,
  )
}

test "putting off one item while the bundle is pending leaves the others" {
  notes = "Chen moved consent. {each("2c continued, 5-0", "Later 2c postponed")}. Consent carried."
  expect_read(short.meeting(notes), all_but_trees + ["2c Postponed"], outcomes_only: true)
}

test "an item that's singled out has come up, even if no bundle lists it" {
  notes = "Chen moved to approve 2a and 2b, 2c held. Carried."
  expect Review(short.meeting(notes)).fates[3] == :unresolved(:undecided)
}

test "an item that's taken out by its title isn't approved" {
  notes = each(
    "Consent calendar. Diaz asked that the bills be removed. Chen moved approval. Carried.",
    "Consent calendar. Diaz removed the bills over cost concerns. Chen moved approval. Carried.",
    "Staff withdrew the bills. Chen moved to approve the consent calendar. Carried.",
    "Chen moved consent. Ford moved to amend to strike the bills. Carried 3-2. Carried 5-0.",
  )

  expect_read(short.meeting(notes), ["2a Approved", "2c Approved"], outcomes_only: true)
  expect_read(
    short.meeting("Items 3-4 approved except the fence."),
    ["3 Approved"],
    outcomes_only: true,
  )
}

test "whatever else the sentence says, an item that's taken out gets nothing from its bundle" (
  letters: List<u8>,
  which: u8,
) {
  (word, other) = (made_up(letters), made_up(letters.reversed() + [1]))
  (bundle, title, kept) = match which % 4 {
    0 => ("the consent calendar", "bills", "3a 3c")
    1 => ("the consent calendar", "contract", "3a 3b")
    2 => ("items 4-6", "fence", "4 6")
    else => ("items 4 through 6", "roof", "5 6")
  }

  verb = pick(["removed", "struck", "deleted", "withdrew", "took off", "dropped"], which / 4)
  remark = pick(
    [
      "Diaz {verb} the {title} over {word} {other} concerns",
      "Diaz {word}ed and {other}ed that the {title} be removed",
      "Diaz {word}ed for a separate vote on the {other} {title}",
    ],
    which / 24,
  )

  for notes in [
    "Council took up {bundle}. {remark}. Chen moved to approve {bundle}. Carried.",
    "Chen moved to approve {bundle}. {remark}. Carried.",
    "Chen moved to approve {bundle}. Ford moved to strike the {word} {title}. Carried. Carried.",
    "Chen moved to approve {bundle} {pick(["except", "without"], which)} the {title}. Carried.",
    "Council approved {bundle} except the {title}.",
  ] {
    approved = reading_of(long.meeting(notes)).filter(row => row.contains("Approved"))
    expect (notes, approved.map(row => row.cut(' ').0).join(" ")) == (notes, kept)
  }
}

test "a word of an item's title raises no question if nothing is taken out, or another item is" {
  notes = each(
    "Diaz asked about the size of the bills. Consent approved.",
    "The bills were not pulled. Consent approved.",
    "Consent approved without discussion.",
  )

  expect_read(
    short.meeting(notes),
    ["2a Approved", "2b Approved", "2c Approved"],
    outcomes_only: true,
  )
  contracts = "1. Consent\na. Tree contract\nb. Paving contract"
  meeting = Meeting { agenda: contracts, notes: "Diaz pulled the tree contract. Consent approved." }
  expect Review(meeting).fates.map(fate => fate.outcome()) == [none, some(:approved)]
}

test "withdrawing another item leaves the pending motion alone" {
  other = each("the fence", "item 4")
  expect_read(
    short.meeting("Item 3. Chen moved approval. Staff withdrew {other}. Carried."),
    ["3 Approved"],
    outcomes_only: true,
  )
  expect_read(
    short.meeting("Item 3. Chen moved approval. Staff withdrew the roof."),
    ["3 Withdrawn"],
    outcomes_only: true,
  )
}

test "a pull that's only partly understood leaves the rest of the bundle in doubt" {
  pull = each(
    "Diaz {each("pulled", "removed")} 2b and the arborist deal.",
    "Diaz pulled 2b and the {each("deed", "revised lease", "tool shed lease")}.",
    "Diaz removed one item.",
  )
  expect_read(
    short.meeting("Consent calendar. {pull} Chen moved approval. Carried."),
    [],
    outcomes_only: true,
  )
}

test "until the clerk has named all that was pulled, the bundle approves none of it" (
  letters: List<u8>,
) {
  (one, other) = (made_up(letters), made_up(letters.reversed() + [1]))
  pulled = each(
    "2b and the {one}",
    "2b, the {one}{each("", " deal, for questions")}",
    "the bills, the {one}",
    "2b, the bills, the {one}",
    "the {one} and the bills",
    "2b and one other",
    "2b and 2f",
    "the {one} and the {other}",
    "two items",
    "several",
  )

  notes = "Consent calendar.\nDiaz pulled {pulled}.\nChen moved approval. Carried."
  var meeting = short.meeting(notes)
  place = Place { line: 1, clause: 0 }

  // It was 2b and 2c, and she names them for as long as she's asked.
  for item in [2, 3] {
    review = Review(meeting)
    expect (notes, review.fates[2].outcome(), review.fates[3].outcome()) == (notes, none, none)
    if review.fates[item] == :unresolved(:pulled) { continue }
    expect review.questions.any(question => question is :what_was_pulled(_))
    meeting.answers.push(Answer { place, item_key: review.items[item].key, was_pulled: true })
  }

  meeting.mark(place, :nothing_else_pulled)
  expect Review(meeting).fates[1..4].map(fate => fate.outcome()) == [some(:approved), none, none]
}

test "a pull that goes on to say something else leaves no doubt" {
  pull = each(
    "2c and asked about the cost",
    "2c{each(" and", ",")} the mayor asked why",
    "2c, the tree deal",
    "2c, wants a second quote",
  )
  expect_read(
    short.meeting("Diaz pulled {pull}. Consent approved."),
    all_but_trees,
    outcomes_only: true,
  )
}

test "after a comma, a word of the pulled item's title only describes it" (letters: List<u8>) {
  word = made_up(letters)
  contracts = "1. Consent\na. Tree contract\nb. Paving contract"
  notes = each(
    "Diaz pulled 1a, the {each("{word} contract", "{word} and tree deal")}. Consent approved.",
    "After {word}, the clerk pulled 1a. Consent approved.",
    "Diaz pulled 1a, the rest approved 5-0.",
    "Consent approved except 1a, the vote was 5-0.",
  )

  expect (notes, reading_of(Meeting { agenda: contracts, notes }).map(row => row.cut(',').0))
    == (notes, ["1b Approved"])
}

test "the usual words around the consent vote pull nothing" {
  expect_read(
    short.meeting("Consent. Diaz pulled 2c and the rest carried 5-0."),
    all_but_trees,
    outcomes_only: true,
  )
  notes = each(
    "Consent. Mayor asked if any items should be removed. Chen moved approval. Carried.",
    "Consent. Mayor asked whether anyone wished to remove an item. Chen moved approval. Carried.",
    "Chen moved to approve the consent calendar, containing the minutes. Carried.",
  )

  expect_read(short.meeting(notes), all_but_trees + ["2c Approved"], outcomes_only: true)
}

test "a second pull after a comma is asked about" {
  var meeting = Meeting {
    agenda: short.text,
    notes: "Diaz pulled 2b, the arborist deal.\nConsent approved 5-0.",
  }

  expect_read(meeting, ["loose end?"])
  expect Review(meeting).questions.any(question => question is :what_was_pulled(_))

  place = Place { line: 0, clause: 0 }
  meeting.answers.push(Answer { place, item_key: Review(meeting).items[3].key, was_pulled: true })

  expect reading_of(meeting) == ["loose end?"]
  meeting.mark(place, :nothing_else_pulled)
  expect reading_of(meeting) == ["2a Approved, 5–0"]
}
