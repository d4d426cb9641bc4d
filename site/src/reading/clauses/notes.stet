// Cuts the clerk's notes into statements, each with one motion and one vote at most.
import unicode
import ../../rules/floor { Place, nowhere }
import ../agenda/agenda { could_head }
import ../agenda/numbering { is_number, read_numbering }
import ../agenda/roster { Roster }
import ../members/cues { Act, cue_at, ends_part, time_at }
import ../members/deeds { Deed, find_deeds, is_idle }
import ../motions/intent { deliberation, intent_of, is_motion_verb }
import ../motions/mover_names { has_name, name_start, remove_span }
import ../motions/mover_pairs { find_pair }
import ../motions/pulls { find_pull, has_verb }
import ../pairing/citations { with_plain_numbers }
import ../pairing/index { Index }
import ../votes/aye_and_no_lists { listing_in }
import ../votes/other_bodies { hosts_in, with_bodies }
import ../votes/results {
  Result, amendment_words, is_verdict_at, is_verdict_word, main_words, qualifies_count, vote_talk,
}
import ../votes/voter_names { find_poll, has_uncounted, voters_in }
import ../votes/votes_by_list { counted_rolls, rolls_in, speaks_of_main }
import ../votes/written_counts { find_tally }
import ../words/abbreviations { runs_on, spelled_out }
import ../words/durations { counts_time }
import ../words/keywords { keywords }
import ../words/wards { ward_end }
import ../words/words { Phrases, Span, Word, bracket_end, ends_with_full_stop, words_of, written }
import ./list_endings { ends_list, has_movers }
import ./list_labels { awaits_names, has_list, without_labels }
import ./spacing { with_names_apart }
import ./statement { Proposal, Statement, read_paired, read_statement }

part notes/split_votes
part recasting/bullets
part recasting/capitals
part recasting/negatives
part recasting/remarks
part recasting/withdrawals
part recasting/wrapping

const shortened = Phrases("""
  mr, mrs, ms, dr, st, ave, rd, no, nos, ord, res, cllr, clr, cm, ald, comm, supt, dept, vs, approx,
  jan, feb, mar, apr, aug, sep, sept, oct, nov, dec, inc, co
  """)

const before_letters = Phrases("item, and, through, to, pulled, except")

pub data Clause {
  place: Place,
  words: List<Word>,
  // The earlier clause that has taken its words.
  moved_to: Place? = none,
  // Its words as they were, if they withdrew a second.
  withdrawn_second: List<Word>? = none,
}

// `index`, `heading` and `roster` are the agenda's. Every line that has words gets a statement.
pub fn read_notes(
  text: Str,
  index: Index,
  heading: [Text] = [],
  roster: Roster = Roster {},
) -> List<Statement> {
  lines = text.lines()
  var statements = List<Statement>(), list: Act? = none, above = List<Word>()
  var awaiting_second: Size? = none
  for clause in recast(written_clauses(text, index, heading, roster), roster, index) {
    (place, begins_line) = (clause.place, clause.place.clause == 0)
    if clause.withdrawn_second is some(told) { awaiting_second = unseconded(statements, told) }
    if clause.words.is_empty() {
      statements.push(Statement { place, sentence: place, topic: [] })
      continue
    }

    // A clause may go on from the one before it on its line, as after "7 p.m.", or from a heading.
    if begins_line and above.last()?.ends_heading() == false { above.clear() }
    apart = with_names_apart(clause.words, roster, index)
    words = without_labels(apart, above, statements, roster, index)

    // The list that "Roll call." opens outlasts its full stop.
    if list is not none and (begins_line or ends_with_full_stop(above)) {
      is_moved = above.is_empty() and has_movers(words, roster)
      if is_moved or ends_list(words, roster, index) { list = none }
    }

    scan = find_deeds(words, roster, list, statements.any(it => it.is_business()), above: above)
    (list, above) = (scan.list, copy words)
    previous: read Statement? = statements.last_where(it => not it.words.is_empty())
    found = find_poll(scan.words, is_expected: previous?.poll is not none)
    var statement = read_clause(place, veiled(found?.1 else scan.words), index)
    (statement.words, statement.poll) = (veiled(scan.words), found?.0)
    statement.deeds = if begins_line {
      with_time(scan.deeds, lines[place.line])
    } else {
      scan.deeds
    }

    statement.listing = listing_in(statement, previous, roster, index)
    statement.sentence = sentence_of(place, previous)
    if awaiting_second is some(at)
        and statement.seconder is not none
        and statement.proposal?.is_tentative != false
        and statement.mover == "" {
      second_again(edit statements[at], edit statement)
    }

    join_to_earlier(edit statements, edit statement, index)
    if statement.is_business() { awaiting_second = none }
    statements.push(statement)
  }

  for counted in counted_rolls(statements, index) {
    statements[counted.roll.start].counted = counted
  }

  statements
}

pub fn written_clauses(text: Str, index: Index, heading: [Text], roster: Roster) -> List<Clause> {
  hosts = hosts_in(heading)
  amended = index.items.flat_map(item => amended_things(words_of(item.title)))
  has_dashed_numbers = index.items.any(item => item.number.has('-'))
  var clauses = List<Clause>()
  for line, typed in text.lines() {
    said = with_bodies(line_words(typed, amended), clauses.last()?.words else [], hosts, index)
    for (clause, words) in numbered_clauses(said, has_dashed_numbers, roster, index) {
      clauses.push(Clause { place: Place { line, clause }, words })
    }
  }

  clauses
}

// Puts the clauses as a clerk would who wrote each thing out plainly, in a sentence of its own.
pub fn recast(take clauses: List<Clause>, roster: Roster, index: Index) -> List<Clause> {
  drop_list_numbers(edit clauses, index)
  for at in 0..clauses.size { put_negatives_plainly(edit clauses[at].words, roster) }
  for at in 0..clauses.size { drop_other_withdrawal(edit clauses, at, index) }
  for at in 0..clauses.size {
    rejoin_motion(edit clauses, at, index)
    rejoin_pull(edit clauses, at, index)
    mark_heading(edit clauses, at, roster, index)
  }

  clauses
}

// Leaves each veiled word as it was written, and without a meaning.
fn veiled(words: [Word]) -> List<Word> {
  words.map(word => if word.is_veiled { Word { ..word, text: "~~" } } else { word })
}

// In "7:15 Moss arrived", the time is the line's.
fn with_time(deeds: [Deed], line: Str) -> List<Deed> {
  deeds.map(deed => Deed {
    ..deed,
    time: if deed.time == "" { time_at(words_of(line), 0)?.0 else "" } else { deed.time },
  })
}

fn read_clause(place: Place, words: [Word], index: Index) -> Statement {
  read_plain_clause(place, without_remarks(words, index), index)
}

fn read_plain_clause(place: Place, words: [Word], index: Index) -> Statement {
  statement = read_statement(place, words)
  pair = find_pair(words) else return statement
  if index.is_in_a_title([words[pair.at]]) { return statement }
  read_paired(statement, words) else statement
}

fn sentence_of(place: Place, previous: read Statement?) -> Place {
  before = previous else return place
  if place.clause == 0 or ends_with_full_stop(before.words) { place } else { before.sentence }
}

// The "budget" of a title such as "Budget amendment".
fn amended_things(title: [Word]) -> List<Text> {
  var things = List<Text>()
  for at in 1..title.size {
    if title[at].text is "amendment" | "amendments" { things.push(title[at - 1].text) }
  }

  things
}

// Drops a time from the start of a line, and keeps the "amendment" in an item's title from being
// read as a motion to amend.
fn line_words(line: Str, amended: [Text]) -> List<Word> {
  var words = words_of(line)
  if words is [first, _, ..] and first.begins_with_digit() and first.text.has(':') {
    words.remove_range(0, if words[1].text is "am" | "pm" | "a.m" | "p.m" { 2 } else { 1 })
  }

  words = with_plain_numbers(words)
  for at in 1..words.size {
    if words[at].text is "amendment" | "amendments" and amended.has(words[at - 1].text) {
      words[at].text = "amending"
    }
  }

  words
}

// The clerk's saved answers go by these numbers, which count an abbreviation's full stop too.
fn numbered_clauses(
  line: [Word],
  has_dashed_numbers: Bool,
  roster: Roster,
  index: Index,
) -> List<(Int, List<Word>)> {
  pieces = sentences_of(line, has_dashed_numbers)
  var clauses = List<(Int, List<Word>)>(), sentence = List<Word>(), skipped = 0, stops = 0
  var end = 0
  for at, piece in pieces {
    sentence.extend(piece)
    end += piece.size
    if pieces.get(at + 1) is some(next)
        and (runs_on(sentence, next)
          or is_in_remark(line, end - sentence.size, end, next, roster, index)) {
      stops += 1
      continue
    }

    for words in clauses_of(spelled_out(sentence)) { clauses.push((clauses.size + skipped, words)) }
    sentence.clear()
    skipped = stops
  }

  clauses
}

// Whether `next`, which begins at `start`, only goes on with a remark after a member's or a voter's
// name, as in "Moss (arr. 7:15), Diaz". The sentence before it begins at `from`.
fn is_in_remark(
  line: [Word],
  from: Size,
  start: Size,
  next: [Word],
  roster: Roster,
  index: Index,
) -> Bool {
  open = line[..start].find_last_where(word => word.opens_bracket()) else return false
  end = bracket_end(line, open)
  is_inside = from <= open
    and start < end
    and not line[open..start].any(word => word.closes_bracket())
    and not line[start..end].any(word => word.opens_bracket())
  if not is_inside { return false }
  is_named = roster.named_at(line, open - 1) is not none
    or (line[open - 1].is_capitalized()
      and find_poll(line, is_expected: false)?.0.is_called == true)
  is_heading = start + next.size < end and index.named(next, none) != :nothing
  is_named
    and not is_heading
    and not read_statement(nowhere, line[open..end]).is_business()
    and not read_statement(nowhere, next.first_items(end - start)).is_business()
    and find_pull(line[open..end]) is none
    and read_statement(nowhere, next).proposal is none
}

fn sentences_of(words: [Word], has_dashed_numbers: Bool) -> List<List<Word>> {
  var sentences = List<List<Word>>(), start = 0
  for at in 0..words.size {
    if at + 1 == words.size or is_sentence_break(words, at, has_dashed_numbers) {
      sentences.push(words[start..at + 1].list())
      start = at + 1
    }
  }

  sentences
}

// Whether to cut the line after this word. Not every full stop is a break, and a break may have
// none. A line that begins "4-1." begins with a count, unless the agenda numbers its items like
// that.
fn is_sentence_break(words: [Word], at: Size, has_dashed_numbers: Bool) -> Bool {
  word = words[at]
  if word.written.ends_with(";") or lacks_full_stop(words[at..]) { return true }

  // "J. Chen" has an initial, and "items B and C." doesn't.
  is_cited = at > 0 and (before_letters.has(words[at - 1]) or words[at - 1].text.size == 1)
  is_initial = word.text.size == 1 and word.is_capitalized() and not is_cited
  is_label = at == 0
    and read_numbering("{word.written} Title").label != ""
    and (has_dashed_numbers or find_tally([word]) is none)

  // "Ford voted no." ends a sentence, and "Ordinance No. 12" doesn't.
  is_abbreviation = shortened.has(word) and (word.text != "no" or words[at + 1].begins_with_digit())
  word.has_full_stop() and not (is_initial or is_label or is_abbreviation)
}

// As the first count of "3-2 Main motion carried 5-0" does.
fn lacks_full_stop(words: [Word]) -> Bool {
  rest = words[1..]
  main_words.begin(rest)
    and rest[0].is_capitalized()
    and find_tally(words[..1]) is not none
    and find_tally(rest.first_items(6)) is not none
}

// Cuts a sentence at a comma, an "and" or a "then" if a second motion or verdict follows.
fn clauses_of(sentence: [Word]) -> List<List<Word>> {
  var clauses = List<List<Word>>(), clause = List<Word>()
  for phrase in phrases_of(sentence) {
    if starts_anew(clause, phrase) { clauses.push(replace(edit clause, [])) }
    clause.extend(phrase)
  }

  clauses.push(clause)
  clauses
}

fn phrases_of(sentence: [Word]) -> List<[Word]> {
  var phrases = List<[Word]>(), start = 0
  for end in 1..=sentence.size {
    if end == sentence.size
        or sentence[end - 1].ends_phrase
        or sentence[end].text is "and" | "then" {
      phrases.push(sentence[start..end])
      start = end
    }
  }

  phrases
}

fn starts_anew(clause: [Word], phrase: [Word]) -> Bool {
  later = read_statement(nowhere, phrase)
  if read_paired(later, phrase) is not none {
    first = read_statement(nowhere, clause)
    if first.seconder is not none and first.result is none { return true }
  }

  has_motion =
    later.proposal is some(proposal) and not (proposal.is_tentative and later.mover == "")
  has_own_vote = later.result is some(vote) and (vote.verdict is not none or vote.about is not none)
  if not has_motion and not has_own_vote { return false }

  earlier = read_statement(nowhere, clause)
  if earlier.result?.verdict is not none { return true }
  if earlier.result is not none { return has_motion or later.result?.about is not none }
  has_motion and earlier.proposal is some(proposal) and not proposal.is_tentative
}

// Clerks spread one motion or one vote over several sentences. This moves such pieces into the
// statement that they belong to, so that nothing is moved or counted twice.
fn join_to_earlier(edit earlier: List<Statement>, edit statement: Statement, index: Index) {
  if edit earlier.last_where(it => says_anything(it)) is some(previous) {
    join_names(edit previous, edit statement)
  }

  join_votes(edit earlier, edit statement, index)

  // As in "Vote 2-2. The mayor broke the tie."
  if edit earlier.last() is some(before) and edit before.result is some(result) {
    if not statement.is_business() and qualifies_count(statement.words) {
      result.is_qualified = true
    }
  }

  // A second that belongs to no motion shows that the notes have one that wasn't recognized.
  if statement.seconder is not none and statement.proposal is none and statement.result is none {
    words = if statement.topic.is_empty() {
      earlier.last_where(it => not is_veiled(it))?.topic else []
    } else {
      statement.topic
    }

    statement.proposal = Proposal { words }
  }
}

fn says_anything(statement: Statement) -> Bool {
  statement.is_business() or not (statement.topic.is_empty() or is_veiled(statement))
}

// As "Moss arrived" is, which may come between a motion and its second.
fn is_veiled(statement: Statement) -> Bool { statement.words.all(word => word.is_veiled) }

fn join_names(edit previous: Statement, edit statement: Statement) {
  is_open = previous.proposal is not none and previous.result is none
  is_same_vote = previous.result is not none
    and previous.place.line == statement.place.line
    and statement.result is none
  if not is_open and not is_same_vote { return }

  // "Amendment by Lind" is a motion of its own, and doesn't say who made the one before it.
  is_bare = statement.proposal is some(proposal)
    and proposal.words.all(word => word.is_veiled)
    and statement.topic.is_empty()
    and (not proposal.is_amendment or (is_open and amendment_words.are_in(previous.words)))
  if is_bare and previous.mover == "" {
    previous.mover = replace(edit statement.mover, "")
    statement.proposal = none
    if is_open { previous.moved_at = statement.place }
  }

  is_anothers = previous.mover != "" and statement.mover != "" and statement.mover != previous.mover
  if statement.proposal is none and previous.seconder is none and not is_anothers {
    previous.seconder = statement.seconder.take()
    if is_open and previous.seconder is not none { previous.seconded_at = statement.place }
  }
}
