// Finds where an item says how many votes it needs, as in "two-thirds vote required".
import ../words/words { Phrases, Span, Word, written }
import ./roster { number_in }

// `wording` is the agenda's own.
pub data Need { ayes: Int, wording: Text }

const before = Phrases("needs, need, requires, require, requiring, needed, required")
const after = Phrases("needed, required, is needed, is required, are needed, are required")
const filler = Phrases("a, an, at least, minimum of")
const kinds = Phrases("affirmative, yes, aye, majority, supermajority, super-majority, roll call")
const votes = Phrases("vote, votes, ayes, majority, supermajority, super-majority")

const of_members =
  Phrases("of members, of all members, of the members, of all the members, of council")

table denominator(word: Str) -> Int? {
  "third" or "thirds" => 3
  "quarter" or "quarters" or "fourth" or "fourths" => 4
  "fifth" or "fifths" => 5
  "sixths"            => 6
  "sevenths"          => 7
  else                => none
}

// `members` is how many the council has. The span is that of the wording.
pub fn find_need(words: [Word], members: Size) -> (Need, Span)? {
  for at in 0..words.size {
    (ayes, is_share, size_end) = size_at(words, at, members) else continue
    var start = at, end = size_end
    while kinds.end_at(words, end) is some(next) { end = next }
    end = votes.end_at(words, end) else of_members.end_at(words, end) else end
    is_of_votes =
      end > size_end and (votes.has(words[end - 1]) or of_members.begin(words[size_end..]))

    for from in max(at, 4) - 4..at {
      if before.has(words[from]) and filler.cover(words[from + 1..at]) { start = from }
    }

    end = after.end_at(words, end) else end
    is_needed = start < at or after.has(words[end - 1])

    // "Ordinance to require four votes for a tax" needs none itself.
    if start > 0 and words[start - 1].text is "to" | "not" { continue }
    is_closed =
      words.get(end) is none or words[end - 1].written.has(')') or after.has(words[end - 1])
    if (is_of_votes and is_needed) or (is_share and (is_of_votes or (is_needed and is_closed))) {
      wording = written(words[start..end]).trim_chars(ascii_set("()[].*"))
      return (Need { ayes, wording }, Span { start, end })
    }
  }

  none
}

// The ayes that the number or fraction at `at` comes to, whether it's a fraction, and where it
// ends.
fn size_at(words: [Word], at: Size, members: Size) -> (Int, Bool, Size)? {
  text = words[at].text
  if text == "unanimous" { return (members, false, at + 1) }
  (top, bottom, end) = match text.cut_in(ascii_set("-/")) {
    (top, some(bottom)) if text.has('/') =>
      (top, number_in(bottom.trim_end_chars(ascii_set("thrds"))), at + 1)
    (top, some(bottom)) => (top, denominator(bottom), at + 1)
    _ => (text[..], denominator(words.get(at + 1)?.text else ""), at + 2)
  }

  count = try number_in(top)
  parts = bottom else return if top == text { (count, false, at + 1) } else { none }
  if 0 < count <= parts { (share_of(members, count, parts), true, end) } else { none }
}

// A fraction is of all the members, rounded up.
fn share_of(members: Size, top: Int, bottom: Int) -> Int {
  require 0 < top <= bottom
  claim result * bottom >= members * top and (result - 1) * bottom < members * top

  (members * top).ceil_div(bottom)
}
