// The agendas that the tests share, and meetings on them.
import ../rules/meeting { Meeting }
import ../rules/review { Review }

pub const top = """
  Alder Creek Town Council
  Members: Mayor Ana Chen, Luis Diaz, Pat Ford, Eva Lind, Sam Moss
  """

const short_items = """
  1. Roll call
  2. Consent calendar
     a. Minutes
     b. Bills
     c. Tree contract
  3. Library roof
  4. Dog park fence
  """

const long_items = """
  1. Roll call
  2. Approval of the agenda
  3. Consent calendar
     a. Minutes
     b. Bills
     c. Tree contract
  4. Library roof
  5. Dog park fence
  6. Budget amendment
  7. Staff report
  8. Adjournment
  """

const comment_items = """
  1. Roll call
  2. Public comment
  3. Consent calendar
     a. Minutes
     b. Bills
  4. Library roof
  5. Dog park fence
  """

// An agenda's items, without its top.
pub data Outline { text: Text }

// README.md's example has this one.
pub const short = Outline { text: short_items }

// The same, for a meeting that has no business after the roof.
pub const without_fence = Outline { text: short_items.trim_suffix("\n4. Dog park fence") }

// This one has items that are easily mentioned in passing.
pub const long = Outline { text: long_items }

// This one has a formality that motions are made under. Its roof and fence are numbered as the long
// one's are.
pub const with_comment = Outline { text: comment_items }

pub fn Outline.meeting(self, notes: Str) -> Meeting { Meeting { agenda: @text, notes } }

pub fn Outline.with_top(self) -> Text { "{top}\n{@text}" }

pub fn Outline.with_members(self, notes: Str) -> Meeting { Meeting { agenda: @with_top(), notes } }

pub fn Outline.position(self, number: Str) -> Int {
  Review(@meeting("")).items.find_where(item => item.number == number) else panic("no such item")
}

// Two of its members share a surname.
pub fn two_chens(notes: Str) -> Meeting {
  Meeting { agenda: "Members: Ana Chen, Bo Chen, Luis Diaz\n{short.text}", notes }
}
