// Reads the clerk's notes into statements, one for each clause.
import ../../rules/floor { Place }
import ../agenda/roster { Roster }
import ../members/cues { Act, time_at }
import ../members/deeds { Deed, Scan, find_deeds }
import ../motions/intent { intent_of }
import ../motions/mover_names { has_name }
import ../pairing/index { Index }
import ../votes/aye_and_no_lists { listing_in }
import ../votes/results { Result, amendment_words, qualifies_count, vote_talk }
import ../votes/voter_names { find_poll, has_uncounted }
import ../votes/votes_by_list { counted_rolls, rolls_in, speaks_of_main }
import ../words/words { Word, ends_with_full_stop, words_of }
import ./cutting { Clause, written_clauses }
import ./list_endings { ends_list, has_movers }
import ./list_labels { without_labels }
import ./recasting { recast }
import ./spacing { with_names_apart }
import ./statement { Proposal, Statement, read_clause }

part notes/split_motions
part notes/split_votes

// `index`, `heading` and `roster` are the agenda's. Every line that has words gets a statement.
pub fn read_notes(
  text: Str,
  index: Index,
  heading: [Text] = [],
  roster: Roster = Roster {},
) -> List<Statement> {
  lines = text.lines()
  var statements = List<Statement>(), list = OpenList {}, second = MissingSecond {}
  for clause in recast(written_clauses(text, index, heading, roster), roster, index) {
    place = clause.place
    if clause.withdrawn_second is some(told) { second.withdraw(statements, told) }
    if clause.words.is_empty() {
      statements.push(Statement { place, sentence: place, topic: [] })
      continue
    }

    // Names are read first, so that neither they nor what members did can name an item.
    scan = list.read(clause, statements, roster, index)
    var statement = statement_of(place, scan, lines[place.line], statements, roster, index)

    // A new second is taken first, or it would look like the sign of a motion that was missed.
    second.replace_from(edit statement, edit statements)
    join_to_earlier(edit statements, edit statement, index)
    if statement.is_business() { second.forget() }
    statements.push(statement)
  }

  // A roll's verdict may come after it, so this waits for all the statements.
  for counted in counted_rolls(statements, index) {
    statements[counted.roll.start].counted = counted
  }

  statements
}

// A list of names, which may go on from one clause to the next.
type OpenList {
  // What those on it did. It's none if no list is open.
  act: Act? = none,
  // The last clause that had words, without its labels.
  above: List<Word> = [],
}

// Finds what the clause says that members did, going on with the list unless the clause ends it.
fn OpenList.read(
  edit self,
  clause: Clause,
  earlier: [Statement],
  roster: Roster,
  index: Index,
) -> Scan {
  // A clause may go on from the one before it on its line, as after "7 p.m.", or from a heading.
  begins_line = clause.place.clause == 0
  if begins_line and @above.last()?.ends_heading() == false { @above.clear() }
  apart = with_names_apart(clause.words, roster, index)
  words = without_labels(apart, @above, earlier, roster, index)

  // The list that "Roll call." opens outlasts its full stop.
  if @act is not none and (begins_line or ends_with_full_stop(@above)) {
    is_moved = @above.is_empty() and has_movers(words, roster)
    if is_moved or ends_list(words, roster, index) { @act = none }
  }

  scan = find_deeds(words, roster, @act, earlier.any(it => it.is_business()), above: @above)
  (@act, @above) = (scan.list, words)
  scan
}

// What the clause says by itself. Its voters are taken out before its motion and result are read.
fn statement_of(
  place: Place,
  scan: Scan,
  line: Str,
  earlier: [Statement],
  roster: Roster,
  index: Index,
) -> Statement {
  previous: read Statement? = earlier.last_where(it => not it.words.is_empty())
  found = find_poll(scan.words, is_expected: previous?.poll is not none)
  var statement = read_clause(place, veiled(found?.1 else scan.words), index)
  (statement.words, statement.poll) = (veiled(scan.words), found?.0)
  statement.deeds = if place.clause == 0 { with_time(scan.deeds, line) } else { scan.deeds }
  statement.listing = listing_in(statement, previous, roster, index)
  statement.sentence = sentence_of(place, previous)
  statement
}

// Leaves each veiled word as it was written, and without a meaning.
fn veiled(clause: [Word]) -> List<Word> {
  var words = clause.list()
  for edit word in words {
    if word.is_veiled { word.stand_for(:meaningless) }
  }

  words
}

// In "7:15 Moss arrived", the time is the line's.
fn with_time(deeds: [Deed], line: Str) -> List<Deed> {
  deeds.map(deed => Deed {
    ..deed,
    time: if deed.time == "" { time_at(words_of(line), 0)?.0 else "" } else { deed.time },
  })
}

fn sentence_of(place: Place, previous: read Statement?) -> Place {
  before = previous else return place
  if place.clause == 0 or ends_with_full_stop(before.words) { place } else { before.sentence }
}

// Clerks spread one motion or one vote over several sentences. This moves such pieces into the
// statement that they belong to, so that nothing is moved or counted twice.
fn join_to_earlier(edit earlier: List<Statement>, edit statement: Statement, index: Index) {
  if edit earlier.last_where(it => says_anything(it)) is some(previous) {
    join_names(edit previous, edit statement)
  }

  join_votes(edit earlier, edit statement, index)

  // As in "Vote 2-2. The mayor broke the tie."
  if edit earlier.last() is some(before) and edit before.result is some(result) {
    if not statement.is_business() and qualifies_count(statement.words) {
      result.is_qualified = true
    }
  }

  // A second that belongs to no motion shows that the notes have one that wasn't recognized.
  if statement.seconder is not none and statement.proposal is none and statement.result is none {
    words = if statement.topic.is_empty() {
      earlier.last_where(it => not is_veiled(it))?.topic else []
    } else {
      statement.topic
    }

    statement.proposal = Proposal { words }
  }
}
