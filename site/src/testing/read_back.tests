// Reads back what the clerk gets from a meeting.
import ../rules/meeting { Meeting }
import ../rules/review { Review, fork_at }
import ../rules/summary { Action, actions, attendance_lines }
import ./agendas { short }

// The one way to compare a meeting's rows. `outcomes_only` is for a test whose wordings differ in
// their movers, counts or questions.
pub fn expect_read(meeting: Meeting, expected: [Text], outcomes_only: Bool = false) {
  rows = if outcomes_only { outcomes_of(meeting) } else { reading_of(meeting) }
  expect (meeting.notes, rows.join("; ")) == (meeting.notes, expected.join("; "))
}

// As in "3 Approved", for each item that has an outcome.
pub fn outcomes_of(meeting: Meeting) -> List<Text> {
  decided_rows(Review(meeting)).map(row => "{row.number} {row.outcome}")
}

// The summary's rows for the items that have an outcome, and then each question that asks for more
// than an outcome.
pub fn reading_of(meeting: Meeting) -> List<Text> {
  review = Review(meeting)
  rows = decided_rows(review).map(row => brief(row))
  rows + review.questions.filter_map(question => match question {
    :no_outcome(_) => none
    :was_it_pulled(item) => some("{review.items[item].number} pulled?")
    :which_item(at) => fork_at(review.log, at).map(fork => {
      "{numbers_of(review, fork.discussed)} or {numbers_of(review, fork.other)}?"
    })
    :not_listed(_) => some("not listed?")
    else => some("loose end?")
  })
}

fn decided_rows(review: Review) -> List<Action> {
  actions(review).filter(row => row.outcome != "Unresolved")
}

// As in "3 Approved, Chen / Diaz, 4–1".
pub fn brief(row: Action) -> Text {
  ["{row.number} {row.outcome}", row.movers, row.vote].filter(part => part != "").join(", ")
}

fn numbers_of(review: Review, items: [Int]) -> Text {
  items.map(item => copy review.items[item].number).join(" ")
}

pub fn attendance_at(meeting: Meeting) -> Text { attendance_lines(Review(meeting)).join(" ") }

// The same, on the short agenda with its members.
pub fn attendance_in(notes: Str) -> Text { attendance_at(short.with_members(notes)) }

// An item's outcome, count and voters, or else why it's unresolved.
pub fn row_in(meeting: Meeting, number: Str) -> Text {
  review = Review(meeting)
  row = actions(review).first_where(row => row.number == number) else panic("no such item")
  is_asked = review.questions.has(:no_outcome(row.item))
  expect is_asked == (row.outcome == "Unresolved")
  parts = [row.outcome, row.vote, row.voters, if is_asked { row.detail } else { "" }]
  parts.filter(part => part != "").join(" | ")
}

// The same, on the short agenda with its members.
pub fn row(notes: Str, number: Str) -> Text { row_in(short.with_members(notes), number) }

pub fn voters(meeting: Meeting, number: Str) -> Text {
  actions(Review(meeting)).first_where(row => row.number == number)?.voters else ""
}

pub fn carried_over(meeting: Meeting) -> List<Text> {
  review = Review(meeting)
  review.carried_over().map(item => copy review.items[item].number)
}
