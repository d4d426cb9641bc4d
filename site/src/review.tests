import ./floor { Place }
import ./sample { sample }

fn fates(meeting: Meeting) -> List<Text> {
  review = Review(meeting)
  List.filled_by(review.items.size, item => {
    fate = match review.fates[item] {
      :by_notes(outcome, _) => Text(outcome.name)
      :by_clerk(outcome, _) => "{outcome.name}!"
      :unresolved(gap) => "?{gap.name}"
    }

    "{review.items[item].number} {fate}"
  })
}

fn key_of(number: Str) -> Text {
  (Review(sample).items.first_where(item => item.number == number) else panic("no such item")).key
}

test "the sample meeting" {
  expect fates(sample) == [
    "1 noted", "2 noted", "3a approved", "3b approved", "3c postponed", "3d ?pulled", "4a approved",
    "4b referred", "5a ?no_vote", "5b failed", "5c ?unmentioned", "5d approved", "6 noted",
    "7 noted", " approved",
  ]

  review = Review(sample)
  snowplow = Unlisted { item: 14, place: Place { line: 23, clause: 0 }, guess: 9 }
  expect review.questions
    == [:not_listed(snowplow), :no_outcome(5), :no_outcome(8), :no_outcome(10)]
  expect review.carried_over() == [4, 5, 7, 8, 10]
}

test "a ruling resolves an item, until the notes say otherwise" {
  var meeting = sample
  meeting.rule(Ruling { item_key: key_of("5c"), outcome: :not_reached })
  expect fates(meeting)[10] == "5c not_reached!"
  meeting.set_notes("{sample.notes}\n5c approved 5-0")
  expect fates(meeting)[10] == "5c ?notes_changed"
}

test "a ruling that agreed with the bundle doesn't outlast a pull" {
  var meeting = sample
  meeting.rule(Ruling { item_key: key_of("3b"), outcome: :approved, over: :approved })
  meeting.set_notes("{sample.notes}\nPulled 3b")
  expect fates(meeting)[3] == "3b ?notes_changed"
}

fn questions(notes: Str) -> List<Question> {
  Review(Meeting { agenda: "1. Roof", notes }).questions
}

test "loose ends are asked about even when every item has an outcome" {
  expect questions("Roof approved.\nCarried 4-1.") == [:stray_vote(2)]
  expect questions("Chen moved the roof. Ford moved to amend. Main motion carried.")
    == [:missing_vote(2)]
  expect questions("Chen moved the roof. Ford moved to amend.") == [:no_outcome(0)]
  expect questions("Roof approved. Ford moved to amend it. Carried.") == [:nothing_to_amend(3)]
}

const clauses: List<Text> = [
  "Item 3",
  "3c",
  "5a.",
  "Item 9",
  "Consent calendar",
  "Diaz pulled 3c",
  "pulled one",
  "Stop sign:",
  "Chen moved approval",
  "Chen moved to approve 3c and 3d",
  "Ford moved to amend",
  "Ford moved to deny",
  "Kim moved to postpone",
  "Kim moved to reconsider",
  "Kim moved to adjourn",
  "Lind seconded",
  "Chen moved to buy a van",
  "Carried",
  "Failed",
  "5-0",
  "Amendment carried",
  "Main motion carried",
  "Approved",
  "Tabled",
  "Withdrawn",
  "No second",
  "the rest",
  "not reached",
  "except",
  "Council voted to",
]

const joints: List<Text> = ["\n", ". ", ", ", " ", " and "]

test "any jumble of clauses can be reviewed, and leaves nothing pending" (picks: List<(u8, u8)>) {
  notes =
    picks.map(((clause, joint)) => "{clauses[clause % clauses.size]}{joints[joint % joints.size]}")
  review = Review(Meeting { ..sample, notes: notes.join("") })
  expect review.log.last()?.pending.size is none | some(0)
  expect review.items.size == 14 + review.unlisted.size
}

test "any text can be reviewed" (agenda: Text, notes: Text) {
  _ = Review(Meeting { agenda, notes })
  _ = Review(Meeting { ..sample, notes })
}
