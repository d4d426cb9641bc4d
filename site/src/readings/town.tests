// A council whose agenda has items that are easily mentioned in passing.
import ../rules/meeting { Meeting }
import ../rules/review { Review, fork_at }
import ../rules/summary { actions }
import ./council { brief }

pub const agenda = """
  1. Roll call
  2. Approval of the agenda
  3. Consent calendar
     a. Minutes
     b. Bills
     c. Tree contract
  4. Library roof
  5. Dog park fence
  6. Budget amendment
  7. Staff report
  8. Adjournment
  """

pub fn carried(wording: Str) -> Text { "Chen moved {wording}, Diaz seconded. Carried 4-1." }

pub const vote = carried("approval")

pub fn approved(number: Str) -> Text { "{number} Approved, Chen / Diaz, 4–1" }

// The summary's rows for the items that have an outcome, and then each question that asks for more
// than an outcome.
pub fn reading_of(meeting: Meeting) -> List<Text> {
  review = Review(meeting)
  rows = actions(review).filter(row => row.outcome != "Unresolved").map(row => brief(row))
  rows + review.questions.filter_map(question => match question {
    :no_outcome(_) => none
    :was_it_pulled(item) => some("{review.items[item].number} pulled?")
    :which_item(at) => fork_at(review.log, at).map(fork => {
      "{numbers_of(review, fork.discussed)} or {numbers_of(review, fork.other)}?"
    })
    :not_listed(_) => some("not listed?")
    else => some("loose end?")
  })
}

fn numbers_of(review: Review, items: [Int]) -> Text {
  items.map(item => copy review.items[item].number).join(" ")
}

pub fn reading(notes: Str) -> List<Text> { reading_of(Meeting { agenda, notes }) }

pub fn expect_reading(notes: Str, expected: [Text]) {
  expect "{notes} => {reading(notes).join("; ")}" == "{notes} => {expected.join("; ")}"
}

pub fn carried_over(notes: Str) -> List<Text> {
  review = Review(Meeting { agenda, notes })
  review.carried_over().map(item => copy review.items[item].number)
}

pub fn position(number: Str) -> Int {
  Review(Meeting { agenda }).items.find_where(item => item.number == number)
    else panic("no such item")
}
