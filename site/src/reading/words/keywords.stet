// Pairs words from the notes with the title that they describe.
import ../agenda/agenda { Item }
import ./durations { is_time_unit }
import ./words { Phrases, Word, texts_of, words_of }

// These turn up under any item, so they say nothing about which one is meant.
const common = Phrases("""
  a, an, the, of, to, for, on, in, at, by, and, or, as, with, from, that, this, it, its, is, be,
  was, were, we, all, then, up, no, so, re, until, next, per, back, now, also, out, off, early,
  item, items, council, meeting, staff, motion, main, moved, move, vote, voted, matter, business,
  approve, approved, approval, adopt, adopted, adoption, accept, accepted, acceptance, authorize,
  deny, denial, reject, receive, file, note, consider, consideration, discussion, action, take,
  taken, took, postpone, defer, continue, table, lay, refer, reconsider, rescind, untable, refuse, refusal,
  delay, deferral, postponement, referral, withdraw, pass, passage, not, over, indefinitely, amended,
  presented, recommended, recommendation, submitted, written, corrected, proposed, original,
  resolution, ordinance, application, request, first, second, reading, regular, am, pm, roll,
  hold, put, send, hear, continuance
  """)

pub const months = Phrases("""
  january, february, march, april, may, june, july, august, september, october, november,
  december, jan, feb, mar, apr, jun, jul, aug, sep, sept, oct, nov, dec
  """)

// A title is whole without these.
const framing = Phrases("""
  a, an, the, of, to, for, on, and, &, approve, approval, adopt, adoption, accept, acceptance,
  consider, consideration
  """)

const endings: List<Text> = ["ment", "ing", "ed", "es", "al", "s", "e"]

fn stem(text: Str) -> Text {
  var rest = text
  for _ in 0..2 {
    ending = endings.first_where(it => rest.size >= it.size + 3 and rest.ends_with(it)) else break
    rest = rest.trim_suffix(ending)
  }

  rest
}

// A number such as 2027-03 picks out one ordinance.
fn is_reference_number(text: Str) -> Bool {
  text.size >= 5 and text.has('-') and text[text.size - 1].is_digit()
}

pub fn keywords(words: [Word]) -> List<Text> {
  var found = List<Text>()
  for at, word in words {
    is_figure = word.begins_with_digit() or word.text[0] is '$' | '#' or word.text.size == 1
    if common.has(word) or months.has(word) or (is_figure and not is_reference_number(word.text)) {
      continue
    }

    if word.is_veiled or is_time_unit(words, at) { continue }
    stemmed = stem(word.text)
    if not found.has(stemmed) { found.push(stemmed) }
  }

  found
}

// What an item can be recognized by. `context` also has the words of its description.
pub type Title { keywords: List<Text>, context: List<Text>, words: List<Text>, is_routine: Bool }

pub fn Title.new(item: Item) -> Title {
  words = item.title_words()
  Title {
    keywords: keywords(words),
    context: keywords(words + words_of(item.detail)),
    words: texts_of(words),
    is_routine: item.is_routine,
  }
}

pub fn Title.shares_a_word(self, words: [Word]) -> Bool {
  keywords(words).any(keyword => @context.has(keyword))
}

pub fn Title.has_keyword(self, keyword: Str) -> Bool { @keywords.has(keyword) }
pub fn Title.has(self, word: Word) -> Bool { @words.has(word.text) or @shares_a_word([word]) }

// Whether the word is in the title itself, in any form.
pub fn Title.has_own(self, word: Word) -> Bool {
  @words.has(word.text) or keywords([word]).any(keyword => @keywords.has(keyword))
}

pub fn Title.is_whole_in(self, words: [Word]) -> Bool {
  said = words.map(word => stem(word.text))
  needed = words_of(@words.join(" ")).filter(word => not framing.has(word))
  not needed.is_empty() and needed.all(word => said.has(stem(word.text)))
}

pub fn Title.has_in_turn(self, words: [Word]) -> Bool {
  " {@words.join(" ")} ".contains(" {texts_of(words).join(" ")} ")
}

// It's 0 unless the words in common are most of the title, or most of what was said. So "the Mill
// Road pothole repairs" doesn't describe "Mill Road speed limit".
fn Title.likeness(self, said: [Text]) -> Int {
  shared = said.filter(keyword => @keywords.has(keyword))
  is_alike = match shared.size {
    0 => false
    // "Pledge recited" is enough for the Pledge of Allegiance.
    1 if @is_routine and said.size == 2 and said[0] == @keywords[0] => true
    1 => said.size == 1 or (@keywords.size == 1 and said.size <= 3)
    else => shared.size * 2 > min(said.size, @keywords.size)
  }

  if is_alike or shared.any(keyword => is_reference_number(keyword)) { shared.size } else { 0 }
}

// The candidates whose titles fit the words best. There are several if they fit equally well.
pub fn best_titles(titles: [Title], candidates: [Int], words: [Word]) -> List<Int> {
  said = keywords(words)
  alike = candidates.filter(item => titles[item].likeness(said) > 0)

  // Dates and the like break a tie, as between two sets of minutes.
  scores = alike.map(item => {
    title = titles[item]
    (title.likeness(said), words.count(word => title.words.has(word.text)))
  })

  best = scores.max() else return []
  var found = List<Int>()
  for at, item in alike {
    if scores[at] == best { found.push(item) }
  }

  found
}
