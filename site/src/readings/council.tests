// A small council, whose notes the tests in this folder read from end to end.
import ../rules/meeting { Meeting }
import ../rules/review { Review }
import ../rules/summary { Action, actions }

pub const agenda = """
  1. Roll call
  2. Consent calendar
     a. Minutes
     b. Bills
     c. Tree contract
  3. Library roof
  4. Dog park fence
  """

pub const top = """
  Alder Creek Town Council
  Members: Mayor Ana Chen, Luis Diaz, Pat Ford, Eva Lind, Sam Moss
  """

pub const moved = "Item 3. Chen moved approval, Diaz seconded."

// The summary's rows for the items that have an outcome, as in "3 Approved, Chen / Diaz, 4–1".
pub fn decided(notes: Str) -> List<Text> {
  rows = actions(Review(Meeting { agenda, notes }))
  rows.filter(row => row.outcome != "Unresolved").map(row => brief(row))
}

pub fn brief(row: Action) -> Text {
  ["{row.number} {row.outcome}", row.movers, row.vote].filter(part => part != "").join(", ")
}

pub fn expect_decided(notes: Str, expected: [Text]) {
  expect "{notes} => {decided(notes).join("; ")}" == "{notes} => {expected.join("; ")}"
}

// As `decided`, without the movers and the votes.
pub fn outcomes(notes: Str) -> List<Text> { decided(notes).map(row => Text(row.cut(',').0)) }

pub fn expect_outcomes(notes: Str, expected: [Text]) {
  expect "{notes} => {outcomes(notes).join("; ")}" == "{notes} => {expected.join("; ")}"
}

pub fn pick(choices: [Str], number: Int) -> Text { choices[number % choices.size] }

// A word that no list can have.
pub fn made_up(letters: [u8]) -> Text {
  "zq{letters.first_items(6).map(letter => "{Char('a' + letter % 26)}").join("")}"
}
