// Reads the count of a vote, such as "4-1", "4 to 1", "Ayes 4, Nays 1" or "unanimously".
import ../../rules/division { Count, Margin }
import ../words/words { Phrases, Span, Word }

pub data Tally {
  // It's unstated in "all in favor except Ford".
  margin: Margin,
  has_majority: Bool,
  has_nays: Bool = false,
  // It says that everyone voted for the motion. "Unanimous" doesn't say which way they voted.
  is_all_ayes: Bool = false,
  span: Span,
}

const unanimous = Phrases("unanimous, unanimously, nem con")
const all_ayes = Phrases("""
  all in favor, all in favour, all were in favor, all were in favour, all voted in favor,
  all voted in favour, all ayes, all aye
  """)

const ayes = Phrases("ayes, aye, yes, yeas, for, in favor, in favour")
const nays = Phrases("nays, nay, no, noes, against, opposed")

// A count in figures is preferred to the word "unanimous".
pub fn find_tally(words: [Word]) -> Tally? {
  for start in 0..words.size {
    (yes, no, size) = figures_at(words[start..]) else continue
    margin = if size == 1 {
      dashed_margin(words[start].text, yes, no)
    } else {
      Margin.of_sides(yes, no)
    }

    span = Span { start, end: start + size }
    return Tally { margin, has_majority: yes > no, has_nays: no > 0, span }
  }

  span = all_ayes.find(words)
    else return Tally { margin: :unanimous, has_majority: true, span: try unanimous.find(words) }

  match words[span.end..] {
    // "All in favor: 2" gives only one side.
    [count] if votes_of(count.text) is not none => none
    [but, name, ..] if but.text is "except" | "but" and name.is_capitalized() => Tally {
      margin: :unstated,
      has_majority: true,
      has_nays: true,
      span,
    }
    else => Tally { margin: :unanimous, has_majority: true, is_all_ayes: true, span }
  }
}

// For one word, such as "4-1" or "4-0-1", whose first two sides have been read.
fn dashed_margin(text: Str, yes: Int, no: Int) -> Margin {
  written = text.replace("-", "–")
  (first, rest) = text.cut('-')
  (second, third) = (rest else panic("it has two sides")).cut('-')
  if first == "none" or second == "none" { return :figures(written, none) }
  abstentions = if third is some(figures) and figures.size <= 4 {
    figures.parse_digits(10)
  } else {
    none
  }

  :figures(written, Count { ayes: yes, noes: no, abstentions })
}

pub fn Tally.is_in_figures(self) -> Bool { @margin is :figures(_, _) }

// Whether both could be the count of one vote, as "5-0" and "all in favor" could.
pub fn Tally.agrees_with(self, other: Tally) -> Bool {
  if @is_in_figures() and other.is_in_figures() { return @margin == other.margin }
  @has_nays == other.has_nays and @has_majority == other.has_majority
}

// The votes for and against that the words begin with, and how many words they take.
fn figures_at(words: [Word]) -> (Int, Int, Size)? {
  if words[0].text.split('-').list() is [yes, no, ..] and words[0].text.count("-") <= 2 {
    return (try votes_of(yes), try votes_of(no), 1)
  }

  if words is [yes, to, no, ..] and to.text == "to" {
    return (try votes_of(yes.text), try votes_of(no.text), 3)
  }

  (yes, middle) = try side_at(words, ayes)
  (no, size) = try side_at(words[middle..], nays)
  (yes, no, middle + size)
}

// Reads "ayes 4" or "4 in favor".
fn side_at(words: [Word], side: Phrases) -> (Int, Size)? {
  if side.end_at(words, 0) is some(end) {
    return (try votes_of((try words.get(end)).text), end + 1)
  }

  (try votes_of((try words.first()).text), try side.end_at(words, 1))
}

fn votes_of(text: Str) -> Int? {
  if text == "none" { return 0 }
  if text.size <= 2 { text.parse_digits(10) } else { none }
}
