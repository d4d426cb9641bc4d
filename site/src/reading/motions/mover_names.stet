// Finds who moved and who seconded.
import ../votes/results { vote_talk }
import ../words/words { Phrases, Span, Word, words_of, written }

const not_names = Phrases("""
  staff, applicant, resident, who, reading, street, st, avenue, ave, quarter, carried, passed,
  failed, approved, approval, adopted, adoption, unanimous, unanimously, that, for, no, lack, not,
  moved, motion, seconded, with, made, lost, defeated, denied, rejected, tabled, postponed, referred,
  withdrawn
  """)

const titles = Phrases("council member, council president, board member")
const pair_cues = Phrases("m/s, m/s/c, m/s/p, msc, msp, motion, moved, by")

fn could_be_name(word: Word) -> Bool {
  not (not_names.has(word)
    or vote_talk.has(word)
    or word.begins_with_digit()
    or word.text[0] == '$')
}

// Where the name that starts at `start` ends. A name is a few words with capitals, or else one
// word that ends its phrase.
pub fn name_end(words: [Word], start: Size) -> Size {
  var end = titles.end_at(words, start) else start
  while words.get(end) is some(word) and end < start + 4 and could_be_name(word) {
    is_alone = word.ends_phrase or words.get(end + 1)?.text is none | some("to" | "that" | "and")
    if not (word.is_capitalized() or (end == start and is_alone)) { break }
    if end > start and word.opens_bracket() { break }
    end += 1
    if word.ends_phrase { break }
  }

  end
}

// Where the name that ends just before `end` starts.
pub fn name_start(words: [Word], end: Size) -> Size {
  var start = end
  while start > 0 and end < start + 3 {
    word = words[start - 1]
    is_alone = start == 1 or words[start - 2].ends_phrase
    if word.ends_phrase or not could_be_name(word) { break }
    if not (word.is_capitalized() or (start == end and is_alone)) { break }
    start -= 1
    if word.opens_bracket() { break }
  }

  start
}

pub fn name_in(words: [Word]) -> Text { written(words).trim_chars(ascii_set("().,")) }

// Whether the words have the surname of a mover or a seconder.
pub fn has_name(words: [Word], name: Str) -> Bool {
  words_of(name).last() is some(surname) and words.any(word => word.text == surname.text)
}

pub fn remove_span(edit words: List<Word>, span: Span) {
  if span.start > 0 and words[span.end - 1].ends_phrase { words[span.start - 1].ends_phrase = true }
  words.remove_range(span.start, span.end)
}

// Takes "seconded by Diaz" or the like out of the words. The name is empty if none is given.
pub fn take_seconder(edit words: List<Word>) -> Text? {
  for at in 0..words.size {
    (name, span) = seconder_at(words, at) else continue
    has_and = span.start > 0 and words[span.start - 1].text == "and"
    remove_span(edit words, Span {
      ..span,
      start: if has_and { span.start - 1 } else { span.start },
    })

    return name
  }

  none
}

fn seconder_at(words: [Word], at: Size) -> (Text, Span)? {
  word = words[at]
  is_verb = word.text is "seconded" | "seconds"
  if not is_verb and word.text is not "second" | "2nd" { return none }
  if at > 0 and words[at - 1].text is "no" | "not" | "of" | "a" | "the" | "nobody" | "one" {
    return none
  }

  has_by = words.get(at + 1)?.text is some("by" | "from")
  after = if has_by { at + 2 } else { at + 1 }
  end = name_end(words, after)
  starts_phrase = at == 0 or words[at - 1].ends_phrase or words[at - 1].text == "and"

  // Someone who writes "Second thoughts" with a capital would give a name one too.
  is_adjective = end > after
    and word.is_capitalized()
    and not word.ends_phrase
    and not words[after].is_capitalized()
  is_label = starts_phrase and not is_adjective
  if end > after and (has_by or is_verb or is_label) and not word.written.ends_with(",") {
    return (name_in(words[after..end]), Span { start: at, end })
  }

  start = name_start(words, at)
  ends_phrase = word.ends_phrase or at + 1 == words.size
  is_own_phrase = ends_phrase and (start == 0 or words[start - 1].ends_phrase)
  if is_verb or is_own_phrase {
    (name_in(words[start..at]), Span { start, end: at + 1 })
  } else {
    none
  }
}

// Takes "Chen/Diaz" out of the words. In "Chen/Diaz to approve", it stands for the word "moved".
pub fn take_pair(edit words: List<Word>) -> (Text, Text)? {
  for at in 0..words.size {
    word = words[at]
    pair = name_in([word])
    (first, some(second)) = pair.cut('/') else continue

    follows_cue = at > 0 and pair_cues.has(words[at - 1])
    leads = words.get(at + 1)?.text is some("to" | "that" | "approve" | "adopt")
    is_apart = word.written.starts_with("(") or word.written.ends_with(",") or at + 1 == words.size
    starts_phrase = at == 0 or words[at - 1].ends_phrase
    are_names = pair_in(word) is not none
    is_opening = leads and at == 0 and first.size > 1 and not pair_cues.has(word)
    if not (is_opening or (are_names and (follows_cue or leads or is_apart))) { continue }
    if starts_phrase and not follows_cue and leads {
      words[at] = Word.implied("moved", written: "moved", ends_phrase: word.ends_phrase)
    } else {
      remove_span(edit words, Span { start: at, end: at + 1 })
    }

    return (Text(first), Text(second))
  }

  none
}

// The two names of "Chen/Diaz".
pub fn pair_in(word: Word) -> (Text, Text)? {
  pair = name_in([word])
  (first, some(second)) = pair.cut('/') else return none
  are_names = is_capitalized_name(first) and is_capitalized_name(second)
  if are_names { (Text(first), Text(second)) } else { none }
}

fn is_capitalized_name(name: Str) -> Bool {
  name.size > 1 and words_of(name) is [word] and word.is_capitalized() and not name.has('/')
}
