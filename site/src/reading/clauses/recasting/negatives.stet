// Puts a negative as one word just before its verdict, and leaves what the clerk wrote as it is.
// That word is "not", or else "never", which gives no verdict at all.
//
// All the ways of writing a negative are known here, and nothing here says what one means. That's
// for votes/results.stet, which knows just those two words:
// - `verdicts` has "not approved" and the like, which are losses.
// - `is_verdict` passes over any other verdict that follows one of them.
// - `after_negated_verdict` keeps what was "never approved" from getting a later verdict.
part of recasting

const plain_negatives = Phrases("""
  not, wasn't, wasnt, weren't, werent, isn't, isnt, aren't, hasn't, hasnt, haven't, hadn't, didn't,
  didnt, doesn't
  """)

const other_negatives = Phrases("never, cannot, no longer")
const fillers = Phrases("been, being, get, gotten, even, ever, then, at all")
const interjections = Phrases("however, in fact, in the end, after all")

// With these, a negative doesn't say that the item was turned down.
const hedges =
  Phrases("yet, all, both, quite, longer, fully, entirely, wholly, unanimously, necessarily")

const denying_all = Phrases("neither, neither of, nor, none of, none was, none were, nothing was")

const joiners =
  Phrases("but, so, then, when, while, as, after, before, because, since, that, which")

const new_subjects = Phrases("the, it, motion, amendment, council, all")

fn put_negatives_plainly(edit words: List<Word>, roster: Roster) {
  var at = 0
  while at < words.size {
    if undone_end(words, at, roster) is some(end) {
      drop_phrase(edit words, Span { start: at, end })
    } else {
      deny_all(edit words, at)
      join_negative(edit words, at)
      at += 1
    }
  }
}

// Makes one word of the "wasn't formally" in "wasn't formally approved".
fn join_negative(edit words: List<Word>, at: Size) {
  first = copy words[at]
  is_plain = plain_negatives.has(first)
  if not (is_plain or other_negatives.begin(words[at..]) or first.text.ends_with("n't")) { return }
  aside_end = interjections.end_at(words, at + 1)
  var end = aside_end else at + 1
  while not words[end - 1].ends_phrase and filler_end(words, end) is some(next) { end = next }
  if (words[end - 1].ends_phrase and end != aside_end) or not is_verdict_at(words, end) { return }
  is_settled = is_plain and not hedges.are_in(words[at..end])
  merge_words(edit words, at, end)
  words[at].stand_for(if is_settled { :plain_negative } else { :hedged_negative })
  words[at].ends_phrase = false
  put_as_was(edit words, at)
}

// For the "has" of "has not been approved", and the "did" of "did not get approved".
fn put_as_was(edit words: List<Word>, negative: Size) {
  for at in reverse 0..negative {
    if words[at].text is not "did" | "does" | "has" | "have" | "been" { return }
    words[at].read_as("was")
  }
}

// What was "not only approved" was approved.
fn filler_end(words: [Word], at: Size) -> Size? {
  text = (try words.get(at)).text
  is_adverb = text.ends_with("ly") and text is not "only" | "merely" | "simply"
  fillers.end_at(words, at) else if is_adverb or hedges.has(words[at]) { at + 1 } else { none }
}

// Reads "neither A nor B was approved" as "A and B were not approved".
fn deny_all(edit words: List<Word>, start: Size) {
  from = denying_all.end_at(words, start) else return

  // As in "to approve neither" and "Council approved neither".
  if not ends_part(words, start) and words[start - 1].text is "approve" | "adopt" | "accept" {
    words[start - 1].read_as("deny")
  }

  if not ends_part(words, start)
      and is_verdict_word(words[start - 1])
      and words[start].text != "nor" {
    words[start].read_as("any")
    return words.insert(start - 1, Word.implied(StandIn.hedged_negative.text))
  }

  verdict = denied_verdict(words, start) else return
  before = if words[verdict - 1].text == "be" { verdict - 1 } else { verdict }
  if verdict <= from or auxiliaries.cover(words[from..verdict]) {
    return words.insert(before, Word.implied(StandIn.hedged_negative.text))
  }

  for at in start..verdict {
    if words[at].text == "nor" { words[at].read_as("and") }
  }

  words.insert(before, Word.implied(StandIn.plain_negative.text))
  put_as_was(edit words, before)
  if words[start].text != "and" { merge_words(edit words, start, from + 1) }
}

// There's none in "Neither Ford nor Lind objected and the motion carried".
fn denied_verdict(words: [Word], start: Size) -> Size? {
  for at in start + 1..denial_end(words, start) {
    if is_verdict_at(words, at) { return at }
  }

  none
}

// Where the phrase ends that begins with "neither" or the like. A comma before its "nor" doesn't
// end it, and nor does the "and" of "items 3 and 4".
fn denial_end(words: [Word], start: Size) -> Size {
  nor = start + (words[start..].find_where(word => word.text == "nor") else 0)
  for at in start + 1..words.size {
    is_joined = words[at].text == "and"
      and (words[at - 1].is_participle() or new_subjects.begin(words[at + 1..]))
    is_apart = at > nor and words[at - 1].ends_phrase and words[at].text is not "was" | "were"
    if is_joined or is_apart or joiners.has(words[at]) { return at }
  }

  words.size
}

// Where a phrase ends that only says what members didn't do, as "neither Ford nor Lind opposed".
fn undone_end(words: [Word], start: Size, roster: Roster) -> Size? {
  if words[start].text is not "neither" | "nor" { return none }
  phrase = words[start..denial_end(words, start)]
  end = start + (phrase.find_where(word => word.text == "and") else phrase.size)
  for at in start + 1..end {
    is_named = words[at - 1].is_capitalized() or roster.named_at(words, at - 1) is not none
    if is_named and cue_at(words, at)?.is_closed(words) == true {
      return if is_idle(words[start..end]) { end } else { none }
    }
  }

  none
}

fn drop_phrase(edit words: List<Word>, span: Span) {
  ends_sentence = span.end == words.size and ends_with_full_stop(words)
  remove_span(edit words, span)
  if ends_sentence and edit words.last() is some(last) { last.written = "{written([last])}." }
}
