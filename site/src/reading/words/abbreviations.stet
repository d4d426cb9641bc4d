// Reads the words that clerks cut short when they leave an item out of a bundle, or keep it in.
import ../agenda/numbering { parts_of }
import ../votes/results { find_result }
import ../votes/written_counts { find_tally }
import ./keywords { keywords }
import ./words { Phrases, Word, starts_with_number }

// Each is as it would be written before its item, and after it.
const spellings: List<(Text, Text)> = [("excluding", "excluded"), ("including", "included")]
const before_cues = Phrases("consent, calendar, agenda, not")

// Gives each such word the text of the whole word.
pub fn spelled_out(sentence: [Word]) -> List<Word> {
  var words = sentence.list()
  for at, word in sentence {
    (before_item, after_item) = spelling_at(sentence, at) else continue
    is_last = word.ends_phrase or at + 1 == sentence.size
    words[at].read_as(if is_last { after_item } else { before_item })
  }

  words
}

fn spelling_at(words: [Word], at: Size) -> (Text, Text)? {
  word = words[at]
  match word.text {
    "w/o" | "w/out" => ("without", "without")
    // These may be "ex officio" and "Apex Inc."
    "ex" if word.has_full_stop() or starts_with_number(words[at + 1..]) => spellings[0]
    "inc" if word.is_capitalized() => none
    _ if word.text.size < 3 => none
    _ if shortens(word.text, "excepting") and word.text != "except" => spellings[0]
    else => spellings.first_where(((full, _)) => shortens(word.text, full))
  }
}

// It begins as the word does, and leaves out some of its other letters.
fn shortens(text: Str, full: Str) -> Bool {
  if text.size >= full.size or not text.bytes.starts_with(full[..3]) { return false }
  var rest = full.bytes
  for letter in text.bytes { rest = rest[(rest.find(letter) else return false) + 1..] }
  true
}

// Whether the full stop between them is only an abbreviation's.
pub fn runs_on(sentence: [Word], next: [Word]) -> Bool {
  [.., before, last] = sentence else return false
  if not last.has_full_stop() { return false }
  if spelling_at(sentence, sentence.size - 1) is none { return may_be_cut_short(sentence, next) }

  // In "3c excl. Consent approved", it follows its item.
  follows_item = is_subitem(before) and not before.text.has('-') and not before.ends_phrase
  starts_with_number(next) or not next[0].is_capitalized() or not follows_item
}

// As 3c and 3.1 are.
fn is_subitem(word: Word) -> Bool {
  word.begins_with_digit() and parts_of(word.text).size > 1 and find_tally([word]) is none
}

// No list is complete, so a short word is taken for an abbreviation if it stands between the
// consent calendar, or its vote, and an item's number.
fn may_be_cut_short(sentence: [Word], next: [Word]) -> Bool {
  [.., before, last] = sentence else return false
  at = next.find_where(word => word.text != "item") else return false
  if not is_subitem(next[at]) or next[at].ends_heading() { return false }
  is_short = last.text.size <= 4
    and not last.is_capitalized()
    and not keywords([last]).is_empty()
    and find_result([last]) is none
  is_of_bundle = sentence.any(word => word.text == "consent")
    or (next.size == at + 2 and find_tally(next[at + 1..]) is not none)
  is_short and is_of_bundle and (before_cues.has(before) or find_result([before]) is not none)
}
