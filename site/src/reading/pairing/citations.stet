// Finds where the notes name items by number, as in "item 7" or "4a through 4e".
import ../agenda/numbering { is_number, is_part, parts_of }
import ../words/durations { counts_time }
import ../words/wards { is_wards_number }
import ../words/words { Phrases, Word, spelled_number }

// `items` has the items that a number could mean. It has several for the number of a heading, and
// none for a number that the agenda doesn't have. `at` is its position among the words.
pub data Citation { at: Size, items: List<Int> }

const item_words = Phrases("item, items")
const joiners = Phrases("and, &, or")
const range_words = Phrases("through, thru, to")
const units = Phrases("percent, million, miles, acres, mph, am, pm, a.m, p.m")

// After these, a bare number is an item's if nothing is being counted.
const verbs = Phrases("""
  approve, adopt, deny, postpone, defer, table, refer, reconsider, pull, pulled, pulls, remove,
  removed, except, excluding, without, w/o, minus, hold, continue, withdrew, up
  """)

const after_number = Phrases("""
  and, &, through, thru, to, until, from, for, as, was, were, pulled, approved, postponed, tabled,
  deferred, withdrawn, taken, not, except, excluding, without, but
  """)

const number_signs = Phrases("no, nos, num, nr, number, numbers, #")

// Turns "Item no. 5", "Item five" and "Item5" into "Item 5". So it does "No. 5" as a line's
// heading.
pub fn with_plain_numbers(line: [Word]) -> List<Word> {
  var words = List<Word>()
  for at, word in line {
    follows_item = words.last() is some(last) and item_words.has(last) and not last.ends_phrase
    is_sign = number_signs.has(word) and line.get(at + 1) is some(next) and next.begins_with_digit()
    is_heading = at == 0 and is_sign and (line.size == 2 or ends_label(line[1]))
    is_noun = at > 1 and line[at - 2].text is "the" | "this" | "that" | "an" | "one"
    if is_heading {
      words.push(item_word)
    } else if number_after(word, "item") is some(number) {
      words.extend([item_word, number])
    } else if follows_item and number_after(word, "no.") is some(number) {
      words.push(number)
    } else if follows_item and not is_noun and spelled_number(word.text) is some(number) {
      figure = "{number}"
      words.push(as_number(word, figure, word.written.lower_ascii().replace(word.text, figure)))
    } else if not (follows_item and is_sign) {
      words.push(word)
    }
  }

  words
}

const item_word = Word.implied("item", written: "Item")

fn ends_label(word: Word) -> Bool { word.ends_heading() or word.has_full_stop() }

// The "5" of "Item5".
fn number_after(word: Word, prefix: Str) -> Word? {
  text = try word.text.strip_prefix(prefix)
  if text.is_empty() or not text[0].is_digit() { return none }
  as_number(word, text, try word.written.lower_ascii().strip_prefix(prefix))
}

fn as_number(word: Word, figures: Str, written: Str) -> Word {
  var number = copy word
  number.written = written
  number.read_as(figures)
  number
}

// `numbers` has the parts of each item's number. `nearby` are the items that a letter on its own
// would mean.
pub fn citations(words: [Word], numbers: [List<Text>], nearby: [Int]) -> List<Citation> {
  var found = List<Citation>()
  for at, word in words {
    previous = copy found.last()
    is_range_end = previous?.at == at - 2 and range_words.has(words[at - 1])
    is_listed = (previous?.at == at - 1 and words[at - 1].ends_phrase)
      or (previous?.at == at - 2 and joiners.has(words[at - 1]))

    // In "4a, b and c", the letters are in the same section as 4a.
    near = if previous?.items.first() is some(item) {
      siblings(numbers, item)
    } else {
      nearby.list()
    }

    if run_together(word, numbers, near) is some(items) {
      for item in items { found.push(Citation { at, items: [item] }) }
      continue
    }

    if not is_cited(words, at, continues_list: is_listed or is_range_end) { continue }

    label = word.text.trim_prefix("#")
    if range_in(label, numbers, near) is some(items) {
      for item in items { found.push(Citation { at, items: [item] }) }
      continue
    }

    items = look_up(parts_of(label), numbers, near)
    if is_range_end and previous?.items is some([first]) and items is [last] {
      for item in first + 1..last { found.push(Citation { at, items: [item] }) }
    }

    if not items.is_empty() or is_introduced(words, at) { found.push(Citation { at, items }) }
  }

  found
}

fn is_introduced(words: [Word], at: Size) -> Bool {
  words[at].text.starts_with("#") or (at > 0 and item_words.has(words[at - 1]))
}

// Whether the word could be an item's number, and not a count, a time or a vote.
fn is_cited(words: [Word], at: Size, continues_list: Bool) -> Bool {
  word = words[at]
  parts = parts_of(word.text.trim_prefix("#"))
  if parts.is_empty() or not parts.all(part => is_part(part)) { return false }
  if units.begin(words[at + 1..]) or counts_time(words, at) or is_wards_number(words, at) {
    return false
  }

  if is_introduced(words, at) { return true }

  is_tally = word.text.has('-') and parts.all(part => is_number(part))
  if parts.size > 1 { return not is_tally }

  stands_alone = word.ends_phrase or at + 1 == words.size or after_number.has(words[at + 1])
  if at == 0 {
    is_marked = word.has_full_stop() or word.written.ends_with(")")
    return is_marked or stands_alone or (is_number(word.text) and words[1].is_capitalized())
  }

  is_left_out = words[..at].last_items(2).map(it => it.text) is ["all", "but"]
  stands_alone and (continues_list or is_left_out or verbs.has(words[at - 1]))
}

// Reads "4b/4c" or "4b,4c".
fn run_together(word: Word, numbers: [List<Text>], nearby: [Int]) -> List<Int>? {
  if not word.begins_with_digit() or not (word.text.has('/') or word.text.has(',')) { return none }
  var items = List<Int>()
  for label in word.text.replace(",", "/").split('/') {
    parts = parts_of(label)
    [item] = look_up(parts, numbers, nearby) else return none
    if parts.size < 2 { return none }
    items.push(item)
  }

  items
}

// Reads "4a-4e", "4a-e" or "3-5".
fn range_in(label: Str, numbers: [List<Text>], nearby: [Int]) -> List<Int>? {
  (from, some(to)) = label.cut('-') else return none
  if numbers.has(parts_of(label)) { return none }
  first = try look_up(parts_of(from), numbers, nearby).first()
  last = try look_up(parts_of(to), numbers, siblings(numbers, first)).last()
  if first < last { List.filled_by(last - first + 1, step => first + step) } else { none }
}

fn look_up(parts: [Text], numbers: [List<Text>], nearby: [Int]) -> List<Int> {
  if parts.is_empty() { return [] }
  all = List.filled_by(numbers.size, item => item)
  under = all.filter(item => numbers[item].starts_with(parts))
  if not under.is_empty() { return under }

  ending = all.filter(item => numbers[item].ends_with(parts))
  near = ending.filter(item => nearby.has(item))
  if near.is_empty() { ending } else { near }
}

// The items under the same numbered heading.
pub fn siblings(numbers: [List<Text>], item: Int) -> List<Int> {
  heading = numbers[item].first_items(max(numbers[item].size - 1, 0))
  List.filled_by(numbers.size, other => other).filter(other => numbers[other].starts_with(heading))
}
