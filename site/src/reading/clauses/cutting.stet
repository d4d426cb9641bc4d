// Cuts the lines of the notes into clauses, each with one motion and one vote at most.
import ../../rules/floor { Place, nowhere }
import ../agenda/numbering { read_numbering }
import ../agenda/roster { Roster }
import ../motions/pulls { find_pull }
import ../pairing/citations { with_plain_numbers }
import ../pairing/index { Index }
import ../votes/other_bodies { hosts_in, with_bodies }
import ../votes/results { main_words }
import ../votes/voter_names { find_poll }
import ../votes/written_counts { find_tally }
import ../words/abbreviations { runs_on, spelled_out }
import ../words/words { Phrases, Word, bracket_end, words_of }
import ./statement { read_paired, read_statement }

const shortened = Phrases("""
  mr, mrs, ms, dr, st, ave, rd, no, nos, ord, res, cllr, clr, cm, ald, comm, supt, dept, vs, approx,
  jan, feb, mar, apr, aug, sep, sept, oct, nov, dec, inc, co
  """)

const before_letters = Phrases("item, and, through, to, pulled, except")

pub data Clause {
  place: Place,
  words: List<Word>,
  // The earlier clause that has taken its words.
  moved_to: Place? = none,
  // Its words as they were, if they withdrew a second.
  withdrawn_second: List<Word>? = none,
}

pub fn written_clauses(text: Str, index: Index, heading: [Text], roster: Roster) -> List<Clause> {
  hosts = hosts_in(heading)
  amended = index.items.flat_map(item => amended_things(words_of(item.title)))
  has_dashed_numbers = index.items.any(item => item.number.has('-'))
  var clauses = List<Clause>()
  for line, typed in text.lines() {
    said = with_bodies(line_words(typed, amended), clauses.last()?.words else [], hosts, index)
    for (clause, words) in numbered_clauses(said, has_dashed_numbers, roster, index) {
      clauses.push(Clause { place: Place { line, clause }, words })
    }
  }

  clauses
}

// The "budget" of a title such as "Budget amendment".
fn amended_things(title: [Word]) -> List<Text> {
  var things = List<Text>()
  for at in 1..title.size {
    if title[at].text is "amendment" | "amendments" { things.push(title[at - 1].text) }
  }

  things
}

// Drops a time from the start of a line, and keeps the "amendment" in an item's title from being
// read as a motion to amend.
fn line_words(line: Str, amended: [Text]) -> List<Word> {
  var words = words_of(line)
  if words is [first, _, ..] and first.begins_with_digit() and first.text.has(':') {
    words.remove_range(0, if words[1].text is "am" | "pm" | "a.m" | "p.m" { 2 } else { 1 })
  }

  words = with_plain_numbers(words)
  for at in 1..words.size {
    if words[at].text is "amendment" | "amendments" and amended.has(words[at - 1].text) {
      words[at].stand_for(:amendment_in_title)
    }
  }

  words
}

// The clerk's saved answers go by these numbers, which count an abbreviation's full stop too.
fn numbered_clauses(
  line: [Word],
  has_dashed_numbers: Bool,
  roster: Roster,
  index: Index,
) -> List<(Int, List<Word>)> {
  pieces = sentences_of(line, has_dashed_numbers)
  var clauses = List<(Int, List<Word>)>(), sentence = List<Word>(), skipped = 0, stops = 0
  var end = 0
  for at, piece in pieces {
    sentence.extend(piece)
    end += piece.size
    if pieces.get(at + 1) is some(next)
        and (runs_on(sentence, next)
          or is_in_remark(line, end - sentence.size, end, next, roster, index)) {
      stops += 1
      continue
    }

    for words in clauses_of(spelled_out(sentence)) { clauses.push((clauses.size + skipped, words)) }
    sentence.clear()
    skipped = stops
  }

  clauses
}

// Whether `next`, which begins at `start`, only goes on with a remark after a member's or a voter's
// name, as in "Moss (arr. 7:15), Diaz". The sentence before it begins at `from`.
fn is_in_remark(
  line: [Word],
  from: Size,
  start: Size,
  next: [Word],
  roster: Roster,
  index: Index,
) -> Bool {
  open = line[..start].find_last_where(word => word.opens_bracket()) else return false
  end = bracket_end(line, open)
  is_inside = from <= open
    and start < end
    and not line[open..start].any(word => word.closes_bracket())
    and not line[start..end].any(word => word.opens_bracket())
  if not is_inside { return false }
  is_named = roster.named_at(line, open - 1) is not none
    or (line[open - 1].is_capitalized()
      and find_poll(line, is_expected: false)?.0.is_called == true)
  is_heading = start + next.size < end and index.named(next, none) != :nothing
  is_named
    and not is_heading
    and not read_statement(nowhere, line[open..end]).is_business()
    and not read_statement(nowhere, next.first_items(end - start)).is_business()
    and find_pull(line[open..end]) is none
    and read_statement(nowhere, next).proposal is none
}

fn sentences_of(words: [Word], has_dashed_numbers: Bool) -> List<List<Word>> {
  var sentences = List<List<Word>>(), start = 0
  for at in 0..words.size {
    if at + 1 == words.size or is_sentence_break(words, at, has_dashed_numbers) {
      sentences.push(words[start..at + 1].list())
      start = at + 1
    }
  }

  sentences
}

// Whether to cut the line after this word. Not every full stop is a break, and a break may have
// none. A line that begins "4-1." begins with a count, unless the agenda numbers its items like
// that.
fn is_sentence_break(words: [Word], at: Size, has_dashed_numbers: Bool) -> Bool {
  word = words[at]
  if word.written.ends_with(";") or lacks_full_stop(words[at..]) { return true }

  // "J. Chen" has an initial, and "items B and C." doesn't.
  is_cited = at > 0 and (before_letters.has(words[at - 1]) or words[at - 1].text.size == 1)
  is_initial = word.text.size == 1 and word.is_capitalized() and not is_cited
  is_label = at == 0
    and read_numbering("{word.written} Title").label != ""
    and (has_dashed_numbers or find_tally([word]) is none)

  // "Ford voted no." ends a sentence, and "Ordinance No. 12" doesn't.
  is_abbreviation = shortened.has(word) and (word.text != "no" or words[at + 1].begins_with_digit())
  word.has_full_stop() and not (is_initial or is_label or is_abbreviation)
}

// As the first count of "3-2 Main motion carried 5-0" does.
fn lacks_full_stop(words: [Word]) -> Bool {
  rest = words[1..]
  main_words.begin(rest)
    and rest[0].is_capitalized()
    and find_tally(words[..1]) is not none
    and find_tally(rest.first_items(6)) is not none
}

// Cuts a sentence at a comma, an "and" or a "then" if a second motion or verdict follows.
pub fn clauses_of(sentence: [Word]) -> List<List<Word>> {
  var clauses = List<List<Word>>(), clause = List<Word>()
  for phrase in phrases_of(sentence) {
    if starts_anew(clause, phrase) { clauses.push(replace(edit clause, [])) }
    clause.extend(phrase)
  }

  clauses.push(clause)
  clauses
}

pub fn phrases_of(sentence: [Word]) -> List<[Word]> {
  var phrases = List<[Word]>(), start = 0
  for end in 1..=sentence.size {
    if end == sentence.size
        or sentence[end - 1].ends_phrase
        or sentence[end].text is "and" | "then" {
      phrases.push(sentence[start..end])
      start = end
    }
  }

  phrases
}

fn starts_anew(clause: [Word], phrase: [Word]) -> Bool {
  later = read_statement(nowhere, phrase)
  if read_paired(later, phrase) is not none {
    first = read_statement(nowhere, clause)
    if first.seconder is not none and first.result is none { return true }
  }

  has_motion =
    later.proposal is some(proposal) and not (proposal.is_tentative and later.mover == "")
  has_own_vote = later.result is some(vote) and (vote.verdict is not none or vote.about is not none)
  if not has_motion and not has_own_vote { return false }

  earlier = read_statement(nowhere, clause)
  if earlier.result?.verdict is not none { return true }
  if earlier.result is not none { return has_motion or later.result?.about is not none }
  has_motion and earlier.proposal is some(proposal) and not proposal.is_tentative
}
