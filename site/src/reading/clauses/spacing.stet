// Puts back the space that a clerk leaves out after a name, as in "Chen-yes" and "Chen(Chair)".
import ../agenda/roster { Roster }
import ../members/cues { cue_at, ends_part }
import ../pairing/index { Index }
import ../votes/voter_names { side_end }
import ../words/words { Word, words_of }

pub fn with_names_apart(clause: [Word], roster: Roster, index: Index) -> List<Word> {
  words = clause
    .flat_map(word => apart_from_bracket(word, roster))
    .flat_map(word => apart_at_commas(word, roster))
  var parted = List<Word>()
  for at, word in words {
    if apart_from_answer(words[at..], parted, roster) is some(parts)
        and not (parts.size > 1 and index.is_in_a_title([word])) {
      parted.extend(parts)
    } else {
      parted.push(word)
    }
  }

  parted
}

fn apart_from_bracket(word: Word, roster: Roster) -> List<Word> {
  (name, some(rest)) = word.written.cut_last('(') else return [word]
  if roster.named_at(words_of(name), 0) is none {
    [word]
  } else {
    respelled(word, "{name} ({rest}")
  }
}

// As in "Chen-yes,Diaz-no".
fn apart_at_commas(word: Word, roster: Roster) -> List<Word> {
  if not word.written.has(',') or not word.written.has('-') { return [word] }
  words = respelled(word, word.written.replace(",", ", "))
  if words.size > 1 and apart_from_answer(words, [], roster) is not none { words } else { [word] }
}

// The first of the words without its hyphen, if that joins a name to an answer. Either may be
// beside it, as in "Chen- yes" and "Chen -yes".
fn apart_from_answer(words: [Word], before: [Word], roster: Roster) -> List<Word>? {
  written =
    words[0].written.replace("\u{2010}", "-").replace("\u{2011}", "-").replace("\u{2212}", "-")
  (first, some(second)) = written.cut_last('-') else return none
  if roster.named_at(words, 0) is not none { return none }
  name = first.trim_suffix("-")
  named = try (words_of(name).last() else before.last())
  said = words_of(second) + words[1..].first_items(5)
  if said.is_empty() or named.begins_with_digit() and not named.closes_bracket() { return none }

  // Anyone may be a voter, but "the yes-no question" and "a Vote-no flyer" have none.
  is_answer = if roster.named_at([named], 0) is not none or named.closes_bracket() {
    cue_at(said, 0) is not none
  } else {
    side_end([named], 0) is none
      and named.text is not "non" | "un"
      and side_end(said, 0) is some(end)
      and (ends_part(said, end) or said[end].is_capitalized())
  }

  if is_answer { respelled(words[0], "{name} {second}") } else { none }
}

fn respelled(word: Word, text: Str) -> List<Word> {
  var words = words_of(text)
  if edit words.last() is some(last) { last.ends_phrase = word.ends_phrase }
  words
}
