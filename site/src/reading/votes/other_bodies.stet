// Tells what another board, commission or committee did from what's done at this meeting.
import ../motions/intent { deliberation }
import ../pairing/index { Index }
import ../words/keywords { months }
import ../words/words { Phrases, Span, Word, merge_words, texts_of, words_of }
import ./results { is_verdict_word }
import ./written_counts { find_tally }

// In "Zoning Board of Appeals", the kind is "board" and the name has "zoning" and "appeals".
pub data Body { span: Span, kind: Text, name: List<Text> }

const kinds = Phrases("board, commission, committee, subcommittee, council")
const prepositions = Phrases("to, of, for, on, in, from, with, at, by, per")
const unnaming = Phrases("""
  the, a, an, this, that, our, its, full, whole, entire, and, &, but, as, which, since, because,
  then, also, so, when, tonight, item, moved, monday, tuesday, wednesday, thursday, friday
  """)

const governments = Phrases("county, state")
const sittings = Phrases("regular, special, meeting, agenda, of, the")
const rooms = Phrases("room, chamber, chambers")

// Like a word that ends in "ed", these go on to say what a body did.
const acts = Phrases("""
  has, had, did, met, sent, took, put, gave, vote, votes, approval, approves, adopts, denies,
  rejects, recommends, unanimously, also, already, previously, earlier, then
  """)

const moving = Phrases("moved, motioned, proposed, offered, seconded")
const of_motions = Phrases("carried, passed, failed, died")
const before_count = Phrases("the, vote, was, by, on, a, of")

// The bodies that the top of the agenda names as meeting: the first, any that's joined to it, and
// any that has a line to itself.
pub fn hosts_in(heading: [Text]) -> List<Body> {
  var hosts = List<Body>()
  for line in heading {
    words = words_of(line)
    var previous: Span? = none
    for at in 0..words.size {
      body = body_at(words, at) else continue
      (before, after) = (words[..body.span.start], words[body.span.end..])
      is_joint = previous is some(span)
        and (body.span.start < span.end or words[span.end].text is "and" | "&")
      is_host = hosts.is_empty() or is_joint or sittings.cover(before + after)
      if not is_host or rooms.begin(after) { continue }
      previous = body.span
      hosts.push(body)
    }
  }

  hosts
}

// Marks what other bodies did as only reported, and has the hosts read as "council" is. `above` is
// the clause before the line, as this gave it.
pub fn with_bodies(line: [Word], above: [Word], hosts: [Body], index: Index) -> List<Word> {
  var words = line.list(), at = 0
  if awaits_count(above) {
    report(edit words, Span { start: 0, end: count_end(words, 0) else 0 })
  }

  while at < words.size {
    if body_at(words, at) is some(body)
        and body.kind != "council"
        and act_of(body, words, index) is some(act) {
      if hosts.any(host => is_same(host, body)) {
        as_council(edit words, body.span)
        at = body.span.start
      } else {
        report(edit words, act)
      }
    }

    at += 1
  }

  words
}

fn report(edit words: List<Word>, span: Span) {
  for at in span.start..span.end { words[at].is_reported = true }
}

fn as_council(edit words: List<Word>, span: Span) {
  merge_words(edit words, span.start, span.end)
  words[span.start].stand_for(:own_body)
}

// "The Library Board" may be short for "Alder Creek Library Board", or the other way round.
fn is_same(host: Body, body: Body) -> Bool {
  is_shorter = body.name.all(word => host.name.has(word))
  is_longer = not host.name.is_empty()
    and host.name.all(word => body.name.has(word))
    and not governments.are_in(words_of(body.name.join(" ")))
  host.kind == body.kind and (is_shorter or is_longer)
}

// The body whose word for its kind is at `at`. It's none for just "the board".
fn body_at(words: [Word], at: Size) -> Body? {
  if not kinds.has(words[at]) { return none }
  (start, end) = (start_of_name(words, at), end_of_name(words, at + 1))
  name = (words[start..at] + words[at + 1..end]).filter(word => is_name(word))
  if name.is_empty() and words[at].text != "council" { return none }
  Body { span: Span { start, end }, kind: words[at].text, name: texts_of(name) }
}

fn start_of_name(words: [Word], kind: Size) -> Size {
  var start = kind
  while is_joined(words, start) {
    // As in "Parks and Recreation", and not in "Council and Library Board".
    has_and = start < kind and words[start - 1].text is "and" | "&" and is_joined(words, start - 1)
    previous = if has_and { start - 2 } else { start - 1 }
    word = words[previous]
    needs_capital = has_and or (start < kind and words[start].is_capitalized())
    if not is_name(word) or (needs_capital and not word.is_capitalized()) { break }
    if has_and and kinds.has(word) { break }
    start = previous
  }

  start
}

// Takes in the "of Health" that begins at `from`, if there is one.
fn end_of_name(words: [Word], from: Size) -> Size {
  [of, next, ..] = words[from..] else return from
  if of.text != "of" or not is_joined(words, from) or not is_name(next) { return from }
  var end = from + 2
  while is_joined(words, end) and words[end].is_capitalized() {
    if is_act(words[end..]) or rooms.has(words[end]) { break }
    end += 1
  }

  end
}

fn is_name(word: Word) -> Bool {
  not word.begins_with_digit()
    and not [unnaming, prepositions, deliberation, months].any(list => list.has(word))
}

// Whether the word at `at` is in the same phrase as the one before it.
fn is_joined(words: [Word], at: Size) -> Bool {
  0 < at < words.size and not words[at - 1].ends_phrase and not has_stop_or_semicolon(words[at - 1])
}

// Bodies are found before a line is cut into sentences, so this goes by the punctuation alone.
fn has_stop_or_semicolon(word: Word) -> Bool { word.has_full_stop() or word.written.ends_with(";") }

fn phrase_end(words: [Word], start: Size) -> Size {
  var end = start + 1
  while is_joined(words, end) { end += 1 }
  end
}

fn is_act(words: [Word]) -> Bool {
  words.first() is some(first)
    and (first.is_participle() or acts.has(first))
    and not moving.has(first)
}

// The words that say what the body did. It's none if it's only spoken of, as in "referred to the
// Library Board, 5-0" and "Library Board minutes approved".
fn act_of(body: Body, words: [Word], index: Index) -> Span? {
  (name, end) = (body.span.start, body.span.end)
  start = if is_joined(words, name) and words[name - 1].text == "the" { name - 1 } else { name }
  lead = if is_joined(words, start) { words[..start] } else { [] }

  // As in "approved by the Library Board" and "approved in Finance Committee".
  is_whole_name = not is_joined(words, end) or not is_name(words[end])
  if lead.last()?.text == "by" or (lead.last()?.text is some("at" | "in") and is_whole_name) {
    near = lead.last_items(4)
    verdict = lead.size - near.size + (try near.find_last_where(word => is_verdict_word(word)))
    if words[verdict..start].any(word => has_stop_or_semicolon(word)) { return none }
    return whole_act(words, Span { start: verdict, end })
  }

  is_object =
    lead.last() is some(last) and (prepositions.has(last) or lead.last_items(2)[0].text == "to")
  if is_object { return none }
  if is_joined(words, end) {
    is_told = is_act(words[end..]) or count_end(words, end) is not none
    return if is_told {
      whole_act(words, Span { start, end: phrase_end(words, end) })
    } else {
      none
    }
  }

  // "Library Board: approved" may be an item and its outcome.
  if not lead.is_empty() or index.is_in_a_title(words[name..end]) { return none }
  whole_act(words, Span { start, end })
}

// Takes in the phrases that go on to give its verdict or its count.
fn whole_act(words: [Word], first: Span) -> Span {
  var end = first.end
  while end < words.size {
    is_new_sentence = has_stop_or_semicolon(words[end - 1])
    said = words[first.start..end]
    if count_end(words, end) is some(counted)
        and (if is_new_sentence { lacks_count(said) } else { find_tally(said) is none }) {
      end = counted
    } else if not is_new_sentence and goes_on(words[end..]) {
      end = phrase_end(words, end)
    } else {
      break
    }
  }

  Span { ..first, end }
}

// As "and approved it" does. "Carried" is the end of the council's own motion.
fn goes_on(words: [Word]) -> Bool {
  rest = if words[0].text is "and" | "but" | "which" { words[1..] } else { words }
  is_act(rest) and not of_motions.begin(rest)
}

// Where the count that begins at `start` ends, as in "5-0" or "by a vote of 5-0".
fn count_end(words: [Word], start: Size) -> Size? {
  at = start + (try words[start..].find_where(word => not before_count.has(word)))
  tally = try find_tally(words[at..].first_items(5))
  if tally.span.start == 0 { at + tally.span.end } else { none }
}

fn lacks_count(act: [Word]) -> Bool {
  act.any(word => is_verdict_word(word) or word.text == "voted") and find_tally(act) is none
}

pub fn awaits_count(clause: [Word]) -> Bool {
  clause.last()?.is_reported == true and lacks_count(clause.filter(word => word.is_reported))
}
