// Reads the count of a vote, such as "4-1", "4 to 1", "Ayes 4, Nays 1" or "unanimously".
import ./words { Phrases, Span, Word }

pub data Tally { text: Text, has_majority: Bool, span: Span }

const unanimous = Phrases("""
  unanimous, unanimously, all in favor, all in favour, all ayes, all aye, nem con
  """)

const ayes = Phrases("ayes, aye, yes, yeas, for, in favor, in favour")
const nays = Phrases("nays, nay, no, noes, against, opposed")

// A count in figures is preferred to the word "unanimous".
pub fn find_tally(words: [Word]) -> Tally? {
  for start in 0..words.size {
    (yes, no, size) = figures_at(words[start..]) else continue
    text = if size == 1 { words[start].text.replace("-", "–") } else { "{yes}–{no}" }
    return Tally { text, has_majority: yes > no, span: Span { start, end: start + size } }
  }

  Tally { text: "unanimous", has_majority: true, span: try unanimous.find(words) }
}

// The votes for and against that the words begin with, and how many words they take.
fn figures_at(words: [Word]) -> (Int, Int, Size)? {
  if words[0].text.split('-').list() is [yes, no, ..] and words[0].text.count("-") <= 2 {
    return (try count_in(yes), try count_in(no), 1)
  }

  if words is [yes, to, no, ..] and to.text == "to" {
    return (try count_in(yes.text), try count_in(no.text), 3)
  }

  (yes, middle) = try side_at(words, ayes)
  (no, size) = try side_at(words[middle..], nays)
  (yes, no, middle + size)
}

// Reads "ayes 4" or "4 in favor".
fn side_at(words: [Word], side: Phrases) -> (Int, Size)? {
  if side.end_at(words, 0) is some(end) {
    return (try count_in((try words.get(end)).text), end + 1)
  }

  (try count_in((try words.first()).text), try side.end_at(words, 1))
}

fn count_in(text: Str) -> Int? {
  if text == "none" { return 0 }
  if text.size <= 2 { text.parse_digits(10) } else { none }
}
