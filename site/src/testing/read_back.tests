// Reads back what the clerk gets from a meeting.
import ../rules/meeting { Meeting }
import ../rules/review { Review, fork_at }
import ../rules/summary { Action, actions, attendance_lines }
import ./agendas { long, short }

pub fn expect_read(meeting: Meeting, expected: [Text]) {
  expect (meeting.notes, reading_of(meeting).join("; ")) == (meeting.notes, expected.join("; "))
}

// The summary's rows for the items that have an outcome, and then each question that asks for more
// than an outcome.
pub fn reading_of(meeting: Meeting) -> List<Text> {
  review = Review(meeting)
  rows = actions(review).filter(row => row.outcome != "Unresolved").map(row => brief(row))
  rows + review.questions.filter_map(question => match question {
    :no_outcome(_) => none
    :was_it_pulled(item) => some("{review.items[item].number} pulled?")
    :which_item(at) => fork_at(review.log, at).map(fork => {
      "{numbers_of(review, fork.discussed)} or {numbers_of(review, fork.other)}?"
    })
    :not_listed(_) => some("not listed?")
    else => some("loose end?")
  })
}

// As in "3 Approved, Chen / Diaz, 4–1".
pub fn brief(row: Action) -> Text {
  ["{row.number} {row.outcome}", row.movers, row.vote].filter(part => part != "").join(", ")
}

fn numbers_of(review: Review, items: [Int]) -> Text {
  items.map(item => copy review.items[item].number).join(" ")
}

pub fn attendance_at(meeting: Meeting) -> Text { attendance_lines(Review(meeting)).join(" ") }

// The same, on the short agenda with its members.
pub fn attendance_in(notes: Str) -> Text { attendance_at(short.with_members(notes)) }

// An item's outcome, count and voters, or else why it's unresolved.
pub fn row_in(meeting: Meeting, number: Str) -> Text {
  review = Review(meeting)
  row = actions(review).first_where(row => row.number == number) else panic("no such item")
  is_asked = review.questions.has(:no_outcome(row.item))
  expect is_asked == (row.outcome == "Unresolved")
  parts = [row.outcome, row.vote, row.voters, if is_asked { row.detail } else { "" }]
  parts.filter(part => part != "").join(" | ")
}

// The same, on the short agenda with its members.
pub fn row(notes: Str, number: Str) -> Text { row_in(short.with_members(notes), number) }

pub fn voters(meeting: Meeting, number: Str) -> Text {
  actions(Review(meeting)).first_where(row => row.number == number)?.voters else ""
}

pub fn carried_over(meeting: Meeting) -> List<Text> {
  review = Review(meeting)
  review.carried_over().map(item => copy review.items[item].number)
}

// The summary's rows for the items that have an outcome, as in "3 Approved, Chen / Diaz, 4–1".
pub fn decided(notes: Str) -> List<Text> {
  rows = actions(Review(short.meeting(notes)))
  rows.filter(row => row.outcome != "Unresolved").map(row => brief(row))
}

pub fn expect_decided(notes: Str, expected: [Text]) {
  expect "{notes} => {decided(notes).join("; ")}" == "{notes} => {expected.join("; ")}"
}

// As `decided`, without the movers and the votes.
pub fn outcomes(notes: Str) -> List<Text> { decided(notes).map(row => Text(row.cut(',').0)) }

pub fn expect_outcomes(notes: Str, expected: [Text]) {
  expect "{notes} => {outcomes(notes).join("; ")}" == "{notes} => {expected.join("; ")}"
}

pub fn reading(notes: Str) -> List<Text> { reading_of(long.meeting(notes)) }

pub fn expect_reading(notes: Str, expected: [Text]) {
  expect "{notes} => {reading(notes).join("; ")}" == "{notes} => {expected.join("; ")}"
}
