// Says which items a few words of the notes name.
import ../agenda/agenda { Item, adjournment, consent }
import ../agenda/numbering { is_part, parts_of }
import ../motions/intent { intent_of, preamble }
import ../motions/pulls { find_pull }
import ../motions/sidetracks { name_size, sidetrack_in }
import ../votes/results { hearsay }
import ../words/keywords { Title, best_titles, keywords }
import ../words/words { Phrases, Span, Word, phrase_before, texts_of, words_of }
import ./citations { Citation, citations, siblings }

part index/asides
part index/calendars
part index/turns

pub type Naming =
  | nothing
  // `is_cited` is true if they were named by number, and not by title.
  | these(items: List<Int>, is_cited: Bool)
  // These two have the items of each calendar that may be meant.
  | consent_bundle(items: List<Int>)
  // As in "the remaining items".
  | the_rest(items: List<Int>)
  // A number that the agenda doesn't have, or words that fit several items.
  | doubtful(guess: Int?)

const rest_words = Phrases("rest, remaining, remainder, balance")
const bundle_words = Phrases("consent, bundle, en bloc")
const filler = Phrases("rest, remaining, remainder, balance, consent, bundle, en, bloc, listed, of")
const consensus = Phrases("by consent, unanimous consent, general consent")
const list_words = Phrases("and, &, item, items, through, thru, to")

pub type Index {
  pub readonly items: List<Item> = [],
  titles: List<Title> = [],
  numbers: List<List<Text>> = [],
  // The items of each consent calendar, and for each item the words of its calendar's title.
  calendars: List<List<Int>> = [],
  calendar_titles: List<List<Text>> = [],
}

pub fn Index.new(items: [Item]) -> Index {
  var index = Index {}
  for item in items { _ = index.add(item) }
  index
}

pub fn Index.add(edit self, item: Item) -> Int {
  if item.is_consent() {
    if @calendars.last().map(it => @items[it[0]].calendar == item.calendar) != true {
      @calendars.push([])
    }

    @calendars[@calendars.size - 1].push(@items.size)
  }

  @calendar_titles.push(texts_of(words_of(item.calendar?.title else "")))
  @items.push(item)
  @titles.push(Title(item))
  @numbers.push(parts_of(item.number))
  @items.size - 1
}

pub fn Index.all(self) -> List<Int> { List.filled_by(@items.size, item => item) }
pub fn Index.consent_items(self) -> List<Int> { @calendars.flatten() }

pub fn Index.adjournment(self) -> Int? {
  @items.find_last_where(item => adjournment.are_in(words_of(item.title)))
}

pub fn Index.shares_a_word(self, item: Int, words: [Word]) -> Bool {
  @titles[item].shares_a_word(words)
}

// Whether some title has these words, one after another.
pub fn Index.is_in_a_title(self, words: [Word]) -> Bool {
  @titles.any(title => title.has_in_turn(words))
}

pub fn Index.has_a_whole_title(self, words: [Word]) -> Bool {
  @titles.any(title => title.is_whole_in(words))
}

// Those of the words that are in the title or the description of one of the items, or that tell its
// calendar from another.
pub fn Index.titled(self, items: [Int], words: [Word]) -> List<Text> {
  words
    .filter(word => items.any(item => @titles[item].has(word) or @tells_apart(word, item)))
    .map(word => word.text)
}

// Whether the words have one from the title of an item, or a heading, that has this number.
pub fn Index.has_title_word(self, number: Word, words: [Word]) -> Bool {
  said = keywords(words)
  @numbered(number).any(item => {
    is_heading = @numbers[item].size > 1
    headings = "{@items[item].section} {@items[item].calendar?.title else ""}"
    @titles[item].is_whole_in(words)
      or said.any(keyword => @titles[item].has_keyword(keyword))
      or (is_heading and keywords(words_of(headings)).any(keyword => said.has(keyword)))
  })
}

// Whether the words end as the heading does that's over an item with this number.
pub fn Index.is_section_of(self, words: [Word], number: Word) -> Bool {
  said = texts_of(words)
  @numbered(number).any(item => {
    section = texts_of(words_of(@items[item].section))
    not section.is_empty() and said.ends_with(section)
  })
}

fn Index.numbered(self, number: Word) -> List<Int> {
  citations([number], @numbers, []).flat_map(citation => citation.items)
}

// `current` is the item under discussion, which wins a tie.
pub fn Index.named(self, words: [Word], current: Int?) -> Naming {
  cited = @first_list(@citations_in(words, current), words)
  if @names_consent(words, cited) { return :consent_bundle(@calendars_named(words, cited)) }
  if not cited.is_empty()
      and wholes.find(words) is some(whole)
      and @is_beside(whole, words, cited) {
    if @is_consent(cited[0]) { return :the_rest(@consent_items()) }
    if find_pull(words)?.is_exception == true { return :doubtful(none) }
  }

  if cited is [only] { return @checked(only, words, current) }
  if not cited.is_empty() {
    is_exact = cited.all(citation => citation.items.size == 1)
    items = Set.of(cited.flat_map(citation => citation.items)).keys()
    return if is_exact { :these(items, true) } else { :doubtful(none) }
  }

  if rest_words.are_in(words) and has_only_filler(words) { return :the_rest(@consent_items()) }
  several = @described_in_turn(words, @all())
  if several.size > 1 { return :these(several, false) }
  one_of(best_titles(@titles, @all(), words), current, is_cited: false)
}

// Every one of the candidates that the words cite or describe, however loosely.
pub fn Index.mentioned(self, words: [Word], candidates: [Int]) -> List<Int> {
  cited = citations(words, @numbers, candidates).filter_map(citation => match citation.items {
    [item] => some(item)
    else => none
  })

  described = @described_in_turn(words, candidates)
  candidates.filter(item => cited.has(item) or described.has(item))
}

// The candidates whose titles have one of the words, where no other candidate's does.
pub fn Index.picked_out(self, words: [Word], candidates: [Int]) -> List<Int> {
  owners = keywords(words).map(said => candidates.filter(item => @titles[item].has_keyword(said)))
  candidates.filter(item => owners.has([item]))
}

fn Index.names_consent(self, words: [Word], cited: [Citation]) -> Bool {
  bundle = @consent_items()
  if bundle.is_empty() { return false }
  if cited is [heading] and heading.items.size > 1 and heading.items.all(item => bundle.has(item)) {
    return true
  }

  word = bundle_words.find(words) else return false
  cites_one = cited is [first, ..] and @is_consent(first)
  if cites_one and not consensus.are_in(words) and @is_beside(word, words, cited) { return true }

  others = words.filter(it => not bundle.any(item => @tells_apart(it, item)))
  is_meant = consent.are_in(words) or (has_only_filler(others) and not consensus.are_in(words))

  // "Consent item 4c" and "4c from the consent calendar" name only that item.
  is_narrowed = cites_one and cited[0].at <= word.end + 2
  is_meant and not is_narrowed
}

fn has_only_filler(words: [Word]) -> Bool {
  keywords(words.filter(word => not filler.has(word))).is_empty()
}

// In "item 7, with funds from item 6", only item 7 is being acted on. So it is in "2a, 2b held".
fn Index.first_list(self, cited: [Citation], words: [Word]) -> List<Citation> {
  for at in 1..cited.size {
    (previous, next) = (cited[at - 1], cited[at])
    if previous.at == next.at { continue }
    is_apart = words[previous.at].ends_phrase and @is_consent(next) and @says_more(words, next)
    if is_apart or not list_words.cover(words[previous.at + 1..next.at]) {
      return cited[..at].list()
    }
  }

  cited.list()
}

fn Index.citations_in(self, words: [Word], current: Int?) -> List<Citation> {
  citations(words, @numbers, current.map(item => siblings(@numbers, item)) else @consent_items())
}

// Each list of items that the words cite by their own numbers, and not by a heading's.
pub fn Index.lists(self, words: [Word], current: Int?) -> List<List<Citation>> {
  var cited = @citations_in(words, current).filter(it => not @is_heading(words[it.at], it))
  var lists = List<List<Citation>>()
  while not cited.is_empty() {
    list = @first_list(cited, words)
    cited.remove_range(0, list.size)
    lists.push(list)
  }

  lists
}

fn Index.is_heading(self, word: Word, citation: Citation) -> Bool {
  parts = parts_of(word.text.trim_prefix("#"))
  citation.items.all(item => @numbers[item].size > parts.size and @numbers[item].starts_with(parts))
}

fn Index.is_consent(self, citation: Citation) -> Bool {
  citation.items.any(item => @items[item].is_consent())
}

// Weighs a number against the words around it.
fn Index.checked(self, citation: Citation, words: [Word], current: Int?) -> Naming {
  if citation.items is [item] {
    described = best_titles(@titles, @all(), words)
    disagrees = citation.at <= 1 and described.size == 1 and not @shares_a_word(item, words)
    if not disagrees { return :these([item], true) }

    // Some clerks number their own notes.
    return if citation.at == 0 { :these(described, false) } else { :doubtful(item) }
  }

  if citation.items.is_empty() {
    return :doubtful(best_titles(@titles, @all(), words).first())
  }

  fitting = best_titles(@titles, citation.items, words)
  one_of(if fitting.is_empty() { citation.items } else { fitting }, current, is_cited: true)
}

fn one_of(candidates: [Int], current: Int?, is_cited: Bool) -> Naming {
  if current is some(item) and candidates.has(item) { return :these([item], is_cited) }
  match candidates {
    [] => :nothing
    [item] => :these([item], is_cited)
    [first, ..] => :doubtful(first)
  }
}

// The items that are described one after another, as in "the minutes and the bills".
fn Index.described_in_turn(self, words: [Word], candidates: [Int]) -> List<Int> {
  whole = best_titles(@titles, candidates, words)
  var found = List<Int>(), start = 0
  for end in 1..=words.size {
    if end < words.size and not words[end - 1].ends_phrase and words[end].text != "and" { continue }
    piece = words[start..end]
    start = end

    // One title may have an "and" in it.
    is_part_of_whole = whole is [item] and @shares_a_word(item, piece)
    fitting = best_titles(@titles, candidates, if is_part_of_whole { words } else { piece })
    if fitting is [item] and not found.has(item) { found.push(item) }
  }

  found
}
