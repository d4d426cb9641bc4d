// Splits what the clerk wrote into words, and finds phrases among them.
import text_search
import unicode

// A word of the notes or the agenda. Rules go by its `text`, and the page shows what's `written`.
pub type Word {
  // It's empty for a word that's only understood, and several words for one that's merged.
  pub written: Text,
  // What it's read as. At first that's the word in lower case, without accents or the punctuation
  // around it. Only `read_as` and `stand_for` change that.
  pub readonly text: Text,
  // A comma, a colon or a dash follows it.
  pub ends_phrase: Bool,
  // It tells what another body did, so it's no verdict or count of this meeting's.
  pub is_reported: Bool = false,
  // It tells of a member's coming, going or standing aside, so it takes no item up.
  pub is_veiled: Bool = false,
}

// What a word is read as, so that the rules take it for something that it doesn't spell. Most are
// ordinary words, so that the lists of phrases find them, and a clerk who writes one means the
// same.
pub table StandIn    | text: Str {
  // A veiled word, which no phrase and no title has.
  meaningless        | "~~"
  // The "amendment" of a title such as "Budget amendment", which moves nothing.
  amendment_in_title | "amending"
  // The "all" of "all but 4c", once the exception is taken out.
  the_rest           | "rest"
  // A negative that makes a loss of "approved", as "wasn't formally" does.
  plain_negative     | "not"
  // One that leaves no verdict at all, as "not yet" does.
  hedged_negative    | "never"
  // The words "roll call" where they head a vote, and mustn't name the item.
  roll_call_vote     | "vote"
  // The name of the body that's meeting, such as "Library Board".
  own_body           | "council"
}

const punctuation = ascii_set(".,:;!?()[]\"'*")

pub fn words_of(text: Str) -> List<Word> {
  pieces = plain_punctuation(text).words().list().map(piece => Text(piece))
  var words = List<Word>()
  for piece in join_dashed_numbers(pieces) {
    folded = text_search.fold(piece)
    bare = folded.trim_chars(punctuation).trim_suffix("'s")
    if bare is "" | "-" | "--" | "•" {
      if edit words.last() is some(previous) { previous.ends_phrase = true }
      continue
    }

    ends_phrase = piece.ends_with(",") or piece.ends_with(":") or piece.ends_with(";")
    words.push(Word { written: piece, text: bare, ends_phrase })
  }

  words
}

// A word processor changes these as they're typed.
pub fn plain_punctuation(text: Str) -> Text {
  text
    .replace("\u{a0}", " ")
    .replace("–", "-")
    .replace("—", " - ")
    .replace("’", "'")
    .replace("“", "\"")
    .replace("”", "\"")
}

// Turns "5 - 0" into "5-0", but leaves "Item 5 - 10 year plan".
fn join_dashed_numbers(pieces: [Text]) -> List<Text> {
  var joined = List<Text>(), at = 0
  while at < pieces.size {
    is_label = at == 0 or pieces[at - 1].equals_no_case_ascii("item")
    if pieces[at..] is [left, dash, right, ..]
        and dash == "-"
        and is_small_number(left)
        and is_small_number(right)
        and (not is_label or at + 3 == pieces.size) {
      joined.push("{left}-{right}")
      at += 3
    } else {
      joined.push(pieces[at])
      at += 1
    }
  }

  joined
}

fn is_small_number(piece: Str) -> Bool {
  bare = piece.trim_chars(punctuation)
  1 <= bare.size <= 3 and bare[0].is_digit()
}

// A word that the clerk didn't write so, but that her words imply.
pub fn Word.implied(text: Str, written: Str = "", ends_phrase: Bool = false) -> Word {
  Word { written, text, ends_phrase }
}

// Reads it as a plainer way to say the same, as "excluding" is for "excl." and "5" for "five".
pub fn Word.read_as(edit self, text: Str) { @text = text }

pub fn Word.stand_for(edit self, stand_in: StandIn) { @text = stand_in.text }

pub fn Word.is_negative(self) -> Bool {
  @text == StandIn.plain_negative.text or @text == StandIn.hedged_negative.text
}

pub fn Word.is_capitalized(self) -> Bool {
  var rest = @written.trim_start_chars(punctuation)
  rest.next_char() is some(first) and unicode.is_upper(first)
}

// A colon or a dash follows it.
pub fn Word.ends_heading(self) -> Bool {
  @ends_phrase and not @written.ends_with(",") and not @written.ends_with(";")
}

// It may be an abbreviation's or an initial's, and not the end of a sentence.
pub fn Word.has_full_stop(self) -> Bool { @written.ends_with(".") }

pub fn Word.begins_with_digit(self) -> Bool { @text[0].is_digit() }
pub fn Word.opens_bracket(self) -> Bool { @written.starts_with("(") or @written.starts_with("[") }
pub fn Word.closes_bracket(self) -> Bool { @written.has(')') or @written.has(']') }

// Where any brackets end that open at `start`, just after a word that's outside them.
pub fn bracket_end(words: [Word], start: Size) -> Size {
  if start == 0 or words[start - 1].closes_bracket() { return start }
  var end = start
  while words.get(end)?.opens_bracket() == true {
    end += 1 + (words[end..].find_where(word => word.closes_bracket()) else break)
  }

  end
}

pub fn Word.is_participle(self) -> Bool { @text.ends_with("ed") }

pub fn texts_of(words: [Word]) -> List<Text> { words.map(word => word.text) }
pub fn ends_with_full_stop(words: [Word]) -> Bool { words.last()?.has_full_stop() == true }

// As "Item 3" and "2c" do.
pub fn starts_with_number(words: [Word]) -> Bool {
  words.first() is some(first) and (first.text is "item" | "items" or first.begins_with_digit())
}

// The words up to the first comma or colon.
pub fn first_phrase(words: [Word]) -> [Word] {
  words[..words.find_where(word => word.ends_phrase).map(at => at + 1) else words.size]
}

// The words between the last comma or colon and `end`.
pub fn phrase_before(words: [Word], end: Size) -> [Word] {
  words[words[..end].find_last_where(word => word.ends_phrase).map(at => at + 1) else 0..end]
}

const numerals: List<Text> = [
  "one", "two", "three", "four", "five", "six", "seven", "eight", "nine", "ten", "eleven", "twelve",
  "thirteen", "fourteen", "fifteen", "sixteen", "seventeen", "eighteen", "nineteen", "twenty",
]

// The 5 of "five".
pub fn spelled_number(text: Str) -> Int? { (try numerals.find(text)) + 1 }

// The words as they were written, without a comma or a full stop at the end.
pub fn written(words: [Word]) -> Text {
  words.map(word => word.written).filter(it => it != "").join(" ").trim_end_chars(ascii_set(".,:;"))
}

pub fn capitalized(text: Str) -> Text {
  first = text.first_chars(1)
  "{unicode.upper(first)}{text[first.size..]}"
}

// Makes one word of several. It's written as they were, and is otherwise the last of them.
pub fn merge_words(edit words: List<Word>, start: Size, end: Size) {
  words[end - 1].written = words[start..end].map(word => word.written).join(" ")
  words.remove_range(start, end - 1)
}

pub data Span { start: Size, end: Size }

// Ways of saying one thing.
pub type Phrases { by_first_word: Map<Text, List<List<Text>>> }

// Commas separate the phrases.
pub fn Phrases.new(list: Str) -> Phrases {
  var by_first_word = Map<Text, List<List<Text>>>()
  for phrase in list.split(',') {
    words = phrase.words().list().map(word => Text(word))
    by_first_word.get_or_insert(words[0], []).push(words)
  }

  Phrases { by_first_word }
}

// Where the longest phrase that starts at `start` ends.
pub fn Phrases.end_at(self, words: [Word], start: Size) -> Size? {
  candidates = try @by_first_word.get((try words.get(start)).text)
  fitting = candidates.filter(phrase => starts_with_phrase(words[start..], phrase))
  start + (try fitting.map(phrase => phrase.size).max())
}

fn starts_with_phrase(words: [Word], phrase: [Text]) -> Bool {
  if phrase.size > words.size { return false }
  for at, text in phrase {
    if words[at].text != text { return false }
  }

  true
}

pub fn Phrases.find(self, words: [Word]) -> Span? {
  for start in 0..words.size {
    if @end_at(words, start) is some(end) { return Span { start, end } }
  }

  none
}

pub fn Phrases.are_in(self, words: [Word]) -> Bool { @find(words) is not none }
pub fn Phrases.begin(self, words: [Word]) -> Bool { @end_at(words, 0) is not none }
pub fn Phrases.has(self, word: Word) -> Bool { @begin([word]) }

// Whether the words are nothing but these phrases.
pub fn Phrases.cover(self, words: [Word]) -> Bool {
  var at = 0
  while at < words.size { at = @end_at(words, at) else return false }
  true
}
