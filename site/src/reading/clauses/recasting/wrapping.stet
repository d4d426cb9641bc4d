// Puts a motion or a list of pulls back together where it runs over several lines or clauses.
part of recasting

const motion_cues = Phrases("to, that")

// These go on from a motion, and aren't its words.
const asides = Phrases("that motion, that was, that is, that said, that being, to be fair")

// Any motion would do, to try whether a clause that's cut short could go on as one.
const trial = words_of("to table")

// Gives the motion at `at` the clauses that have the rest of it.
fn rejoin_motion(edit clauses: List<Clause>, at: Size, index: Index) {
  var words = copy clauses[at].words
  for next in at + 1..clauses.size {
    more = clauses[next].words
    if more.is_empty() { continue }
    is_on_new_line = clauses[next].place.clause == 0
    if (is_on_new_line and breaks_off(words, more, index))
        or (opens_wording(words, more, index) and not names_earlier_mover(clauses, at, index)) {
      absorb(edit clauses, at, next, run_together(words, more))
      words = clauses[at].words
      if not clauses[next].words.is_empty() { return }
    } else if is_only_second(more, index) and lacks_words(words, index) {
      words = with_comma(words) + more
    } else {
      return
    }
  }
}

// Gives the pull at `at` the rest of its list, as in "Pulled: bills; tree contract".
fn rejoin_pull(edit clauses: List<Clause>, at: Size, index: Index) {
  for next in at + 1..clauses.size {
    (words, more) = (copy clauses[at].words, copy clauses[next].words)
    if more.is_empty() { continue }
    last = words.last() else return
    is_open = last.text == "and" or (last.ends_phrase and not last.ends_heading())
    if not is_open or not goes_on_with_pull(words, more, index) { return }
    absorb(
      edit clauses,
      at,
      next,
      (if last.ends_phrase { with_comma(words) } else { words }) + more,
    )
  }
}

// After a colon, the list may have things that the page can't find.
fn goes_on_with_pull(words: [Word], next: [Word], index: Index) -> Bool {
  pull = find_pull(words) else return false
  if next[0].text == "no" or has_verb(next) { return false }
  if read_statement(nowhere, next).is_business() { return false }
  if index.named(next, none) is :consent_bundle(_) | :the_rest(_) { return false }
  is_headed = pull.named.any(word => word.ends_heading())
  names_item = not index.mentioned(next, index.consent_items()).is_empty()
  names_item or (is_headed and pull.is_firm and not index.is_new_business(next))
}

// The clauses from `first` to `last` are one sentence, which has these words. Every clause keeps
// its place, since the clerk's answers go by those.
fn absorb(edit clauses: List<Clause>, first: Size, last: Size, sentence: [Word]) {
  parts = clauses_of(sentence)
  place = clauses[first].place
  for at in first + 1..=last { (clauses[at].words, clauses[at].moved_to) = ([], place) }
  clauses[first].words = parts[0]
  clauses[last].words = parts[1..].flatten()
}

// As "Chen moved to" does. In "moved to table that", the result may come next.
fn breaks_off(words: [Word], next: [Word], index: Index) -> Bool {
  motion_cues.begin(words.last_items(1))
    and not ends_with_full_stop(words)
    and last_proposal(words + trial[1..], index)?.words.last() == trial[1]
    and not is_bare_result(next)
}

// Whether `next` has the words of a motion that has none, as "THAT it be deferred" may.
fn opens_wording(words: [Word], next: [Word], index: Index) -> Bool {
  if next.size == 1 and ends_with_full_stop(next) { return false }
  if motion_cues.begin(next) {
    return not asides.begin(next) and not is_bare_result(next[1..]) and lacks_words(words, index)
  }

  // As in "Seconded by Diaz that it be deferred".
  cue = motion_cues.find(next) else return false
  is_only_second(next[..cue.start], index) and lacks_words(words, index)
}

// "Chen/Diaz" and "Council voted" aren't motions until their words follow.
fn lacks_words(words: [Word], index: Index) -> Bool {
  statement = read_clause(nowhere, words, index)
  is_wordless = statement.proposal?.words.is_empty() == true
  if ends_with_full_stop(words) { return is_wordless and statement.result is none }
  if is_wordless { return true }
  statement.result?.is_casual != true
    and last_proposal(words + trial, index) is some(proposal)
    and (proposal.words == trial or statement.proposal is none)
}

fn last_proposal(sentence: [Word], index: Index) -> Proposal? {
  read_clause(nowhere, try clauses_of(sentence).last(), index).proposal
}

// As "Moved by Chen" does after "Motion to approve".
fn names_earlier_mover(clauses: [Clause], at: Size, index: Index) -> Bool {
  before = clauses[..at].last_where(clause => not clause.words.is_empty()) else return false
  earlier = read_clause(nowhere, before.words, index)
  earlier.proposal is some(proposal)
    and not (proposal.is_tentative or proposal.words.is_empty())
    and earlier.mover == ""
    and earlier.result is none
}

fn is_only_second(words: [Word], index: Index) -> Bool {
  if not words.any(word => word.text.starts_with("second") or word.text == "2nd") { return false }
  statement = read_clause(nowhere, words, index)
  statement.seconder is not none and statement.topic.is_empty() and not statement.is_business()
}

fn is_bare_result(words: [Word]) -> Bool {
  phrase = phrases_of(words).first() else return false
  statement = read_statement(nowhere, phrase)
  statement.proposal is none and statement.result?.is_bare == true
}

// A name mustn't run on into the next sentence's.
fn run_together(words: [Word], next: [Word]) -> List<Word> {
  is_unbroken = motion_cues.begin(words.last_items(1))
    or (motion_cues.begin(next) and not ends_with_full_stop(words))
  (if is_unbroken { words.list() } else { with_comma(words) }) + next
}

fn with_comma(words: [Word]) -> List<Word> { ending_with(words, ",") }

fn ending_with(words: [Word], mark: Str) -> List<Word> {
  var marked = words.list()
  if edit marked.last() is some(last) {
    last.written = "{last.written.trim_end_chars(ascii_set(".,:;"))}{mark}"
    last.ends_phrase = true
  }

  marked
}
