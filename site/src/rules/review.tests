import ../sample { sample }
import ../testing/jumbles { clauses, joints, jumble }
import ./clerk_answers { Choice }
import ./floor { Place }

fn fates(meeting: Meeting) -> List<Text> {
  review = Review(meeting)
  List.filled_by(review.items.size, item => {
    fate = match review.fates[item] {
      :by_notes(outcome, _) => Text(outcome.name)
      :by_clerk(outcome, _) => "{outcome.name}!"
      :unresolved(gap) => "?{gap.name}"
    }

    "{review.items[item].number} {fate}"
  })
}

fn key_of(number: Str) -> Text {
  (Review(sample).items.first_where(item => item.number == number) else panic("no such item")).key
}

test "the sample meeting" {
  expect fates(sample) == [
    "1 noted", "2 noted", "3a approved", "3b approved", "3c postponed", "3d ?pulled", "4a approved",
    "4b referred", "5a ?no_vote", "5b failed", "5c ?unmentioned", "5d approved", "6 noted",
    "7 noted", " approved",
  ]

  review = Review(sample)
  snowplow = Unlisted { item: 14, place: Place { line: 23, clause: 0 }, guess: 9 }
  expect review.questions
    == [:not_listed(snowplow), :no_outcome(5), :no_outcome(8), :no_outcome(10)]
  expect review.carried_over() == [4, 5, 7, 8, 10]
}

test "a ruling resolves an item, until the notes say otherwise" {
  var meeting = sample
  meeting.rule(Ruling { item_key: key_of("5c"), outcome: :not_reached })
  expect fates(meeting)[10] == "5c not_reached!"
  meeting.set_notes("{sample.notes}\n5c approved 5-0")
  expect fates(meeting)[10] == "5c ?notes_changed"
}

test "a ruling that agreed with the bundle doesn't outlast a pull" {
  var meeting = sample
  meeting.rule(Ruling { item_key: key_of("3b"), outcome: :approved, over: :approved })
  meeting.set_notes("{sample.notes}\nPulled 3b")
  expect fates(meeting)[3] == "3b ?notes_changed"
  expect fates(reread(meeting))[3] == "3b ?notes_changed"
}

fn questions(notes: Str) -> List<Question> {
  Review(Meeting { agenda: "1. Roof", notes }).questions
}

test "loose ends are asked about even when every item has an outcome" {
  expect questions("Roof approved.\nCarried 4-1.") == [:stray_vote(2)]
  expect questions("Chen moved the roof. Ford moved to amend. Main motion carried.")
    == [:missing_vote(2)]
  expect questions("Chen moved the roof. Ford moved to amend.") == [:no_outcome(0)]
  expect questions("Roof approved. Ford moved to amend it. Carried.") == [:nothing_to_amend(3)]
}

test "any jumble of clauses can be reviewed, and leaves nothing pending" (picks: List<(u8, u8)>) {
  review = Review(Meeting { ..sample, notes: jumble(picks) })
  expect review.log.last()?.pending.size is none | some(0)
  expect review.items.size == 14 + review.unlisted.size
}

fn motions_and_pulls(review: Review) -> List<Text> {
  review.log.filter_map(moment => match moment.event {
    :ended(motion, vote) => some("{motion.purpose} {motion.aim} {motion.items} {vote}")
    :remark(:pulled(_) | :singled_out(_) | :pulled_unknown) => some("{moment.event}")
    else => none
  })
}

// Ends the line at each "Lind (arr." whose bracket has a list of voters in it.
fn with_lists_out_of_brackets(notes: Str) -> Text {
  (before, some(after)) = notes.cut_text("Lind (arr.") else return notes
  (inside, closed) = after.cut('\n').0.cut(')')
  has_list = closed is not none and ["ayes:", "noes:"].any(it => inside.lower_ascii().contains(it))
  "{before}Lind (arr.{if has_list { "\n" } else { "" }}{with_lists_out_of_brackets(after)}"
}

fn expect_same_without_members(notes: Str) {
  reviews = [sample.agenda, agenda.take_roster(sample.agenda).1].map(text => Review(Meeting {
    agenda: text,
    notes,
  }))

  logs = reviews.map(review => motions_and_pulls(review))

  // README.md gives this limit: a "Y." that's taken for an initial puts "Chen" into a title. The
  // notes still have to read alike once that sentence is ended.
  has_initial = reviews.any(review => review.items.any(item => item.title.contains("Chen Y. ")))
  if logs[0] != logs[1] and has_initial and notes.contains("Chen Y. ") {
    return expect_same_without_members(notes.replace("Chen Y. ", "Chen Y.\n"))
  }

  // It gives this one too: "Lind (arr. Ayes: Chen. 7:15)" is one remark if Lind is a member.
  apart = with_lists_out_of_brackets(notes)
  if logs[0] != logs[1] and apart != notes { return expect_same_without_members(apart) }

  expect (notes, logs[0]) == (notes, logs[1])
}

test "unless someone stands aside, a Members line changes no motion or pull" (
  picks: List<(u8, u8)>,
) {
  // With members, a second finds its motion across an arrival, which attendance.tests tries.
  plain =
    clauses.filter(it => not ["recused", "abstain", "seconded"].any(part => it.contains(part)))
  notes = picks.map(((clause, joint)) => "{plain[clause % plain.size]}{joints[joint % 2]}").join("")
  expect_same_without_members(notes)
}

test "a Y that's taken for an initial gets into a title, and changes nothing else" {
  notes = "Chen Y. Stop sign:\nApproved\nChen Y. Ford left\nChen moved approval"
  expect Review(Meeting { ..sample, notes }).items[14].title == "Chen Y. Stop sign"
  expect_same_without_members(notes)
}

test "a list of voters in the brackets after a member's name is a vote only with no Members line" {
  notes = "Chen moved approval\nLind (arr. Ayes: Chen, Diaz. 7:15)"
  without = Meeting { agenda: agenda.take_roster(sample.agenda).1, notes }
  expect motions_and_pulls(Review(Meeting { ..sample, notes }))
    != motions_and_pulls(Review(without))
  expect_same_without_members(notes)
}

test "in any jumble, an answer settles its question" (picks: List<(u8, u8)>, stays: Bool) {
  var meeting = Meeting { ..sample, notes: "Item 5a.\n{jumble(picks)}" }
  review = Review(meeting)
  some(:which_item(at)) = review.questions.first() else return
  fork = fork_at(review.log, at) else panic("there's no fork")
  picked = if stays { fork.discussed } else { fork.other }
  meeting.mark(fork.place, :motion_on(picked.map(item => copy review.items[item].key)))
  expect (meeting.notes, Review(meeting).forks.has(fork.place)) == (meeting.notes, false)
}

test "she isn't asked to choose between an item and nothing" {
  meeting = Meeting { ..sample, notes: "Item 5a.\nThe agenda\nThe fence, withdrawn" }
  expect Review(meeting).forks.is_empty() and fates(meeting)[9] == "5b withdrawn"
}

test "any text can be reviewed" (agenda: Text, notes: Text) {
  _ = Review(Meeting { agenda, notes })
  _ = Review(Meeting { ..sample, notes })
}

type Finish = passes | is_lost | has_no_vote | is_postponed
type Pulled = never_pulled | before_motion | before_vote | after_vote

// One item's business, as it happened. `wording` picks among the ways to write it down.
data Business { which: u8, wording: u8, amendments: List<Bool>, finish: Finish }

fn one_of(choices: [Str], number: Int) -> Text { choices[number % choices.size] }

fn write_business(business: Business, item: Item) -> Text {
  style = Int(business.wording)
  var lines: List<Text> = [
    one_of(["Item {item.number}", item.title, "{item.number}. {item.title}"], style),
    one_of(
      ["Chen moved approval, Diaz seconded.", "Motion by Chen to adopt.", "Chen/Diaz to approve"],
      style / 3,
    ),
  ]

  for at, passes in business.amendments {
    lines.push(
      one_of(
        ["Ford moved to amend.", "Kim moved to halve the cost.", "Amendment by Lind."],
        style + at,
      )
    )
    lines.push(
      one_of(
        if passes { ["Carried 3-2.", "Amendment passed."] } else { ["Lost.", "Failed 1-4."] },
        style / 2 + at,
      )
    )
  }

  lines.push(match business.finish {
    :passes => one_of(["Motion carried.", "Passed 5-0.", "Main motion adopted."], style / 9)
    :is_lost => one_of(["Motion failed.", "Lost 2-3."], style / 9)
    :has_no_vote => "Long talk."
    :is_postponed => "Kim moved to postpone. Carried."
  })

  lines.join("\n")
}

fn write_consent(pulls: [Pulled]) -> Text {
  var lines = List<Text>()
  for (step, time) in [
    ("Consent calendar.", Pulled.before_motion),
    ("Chen moved the consent calendar.", Pulled.before_vote),
    ("Carried 5-0.", Pulled.after_vote),
  ] {
    lines.push(step)
    for at, pull in pulls {
      if pull == time { lines.push("Ford pulled 3{"abcd"[at..at + 1]}.") }
    }
  }

  lines.join("\n")
}

test "a meeting that's written down reads back as it happened" (
  held: List<Business>,
  pulls: [Pulled; 4],
) {
  items = Review(Meeting { agenda: sample.agenda }).items
  var expected: List<Outcome?> = List.filled(items.size, none)
  var notes = write_consent(pulls), taken = Set<Int>()
  for at, pull in pulls {
    if pull == :never_pulled { expected[2 + at] = :approved }
  }

  for business in held {
    item = 6 + business.which % 6
    if taken.has(item) { continue }
    taken.add(item)
    notes.add("\n{write_business(business, items[item])}")
    expected[item] = match business.finish {
      :passes => some(:approved)
      :is_lost => some(:failed)
      :has_no_vote => none
      :is_postponed => some(:postponed)
    }
  }

  expect (notes, Review(Meeting { ..sample, notes }).fates.map(fate => fate.outcome()))
    == (notes, expected)
}

test "a motion that she left out or added stays so, though it would now be given to an item" {
  (notes, line) = each(
    ("Item 5a.\nChen moved to approve subject to legal review. Carried.", 1),
    ("5c approved.\nItem 5a.\nSee item 5c.\nChen moved approval. Carried.", 3),
  )

  choice = each(Choice.aside, Choice.added)
  var meeting = Meeting { ..sample, notes }
  meeting.mark(Place { line, clause: 0 }, choice)
  review = Review(meeting)
  expect fates(meeting)[8] == "5a ?undecided"
  expect review.questions.all(question => question is :no_outcome(_))
  expect review.unlisted.size == if choice == :added { 1 } else { 0 }
}
