// Gives a heading in capitals its colon.
part of recasting

// In notes that are all in capitals, these show a sentence.
const sentence_words = Phrases("""
  is, are, was, were, said, says, asked, spoke, explained, presiding, presided, chaired,
  called to order, meeting to order, none, no items, no questions, no comments, no objections
  """)

// These are oftener part of a title, as in "FAMILY LEAVE", unless they follow a member's name.
const loose_cues = Phrases("leave, leaves, back, out, away, for, attendance")

fn mark_heading(edit clauses: List<Clause>, at: Size, roster: Roster, index: Index) {
  words = clauses[at].words
  if clauses[at].place.clause != 0 or not is_in_capitals(words) { return }
  if words[words.size - 1].ends_phrase or not may_be_heading(words, roster, index) { return }

  // With a full stop, it has to stand out from what follows.
  next = clauses[at + 1..].first_where(it => not it.words.is_empty())?.words else []
  is_whole_line = clauses.get(at + 1)?.place.line != clauses[at].place.line
  stands_out = if ends_with_full_stop(words) { not is_in_capitals(next) } else { is_whole_line }
  above = clauses[..at].last_where(it => not it.words.is_empty())?.words else []
  if stands_out and (not is_listed_name(above, words, next) or ends_list(words, roster, index)) {
    clauses[at].words = ending_with(words, ":")
  }
}

fn is_in_capitals(words: [Word]) -> Bool {
  words.any(word => word.is_capitalized())
    and words.all(word => word.written == unicode.upper(word.written))
}

// It tells of no business and no member, and isn't a label with its words, as "NOTE: TWO BIDS" is.
fn may_be_heading(words: [Word], roster: Roster, index: Index) -> Bool {
  colon = words.find_where(word => word.written.ends_with(":"))
  (colon is none or could_head(words[..(colon else 0) + 1]))
    and not read_clause(nowhere, words, index).is_firm_business()
    and find_pair(words) is none
    and not (has_deed(words, roster) or has_list(words) or sentence_words.are_in(words))
}

fn has_deed(words: [Word], roster: Roster) -> Bool {
  for at in 1..words.size {
    cue = cue_at(words, at) else continue
    is_meant = not loose_cues.has(words[at]) or roster.named_at(words, 0) is not none
    if is_meant and cue.is_closed(words) { return true }
  }

  false
}

// Under a list, a heading has no more names below it. If the list is in capitals too, a heading
// also has more words than the name above it.
fn is_listed_name(above: [Word], words: [Word], next: [Word]) -> Bool {
  names = voters_in(words) else return false
  last = above.last() else return false
  if words.any(word => word.ends_heading()) { return false }
  if awaits_names(above) or last.written.ends_with(",") or last.text == "and" { return true }
  is_under_list = has_list(above) or voters_in(above) is not none
  if ends_with_full_stop(above) or last.ends_phrase or not is_under_list { return false }
  has_more = has_list(next) or (voters_in(next)?.is_empty() == false and find_pair(next) is none)
  is_longer = names.size == 1 and words.size > above.size - name_start(above, above.size)
  has_more or (is_in_capitals([last]) and not is_longer)
}
