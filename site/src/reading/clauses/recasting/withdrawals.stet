// Leaves out the withdrawal of something that's neither a motion nor an item, such as a bid.
//
// That can be told from the words. What's left is read as a verdict, and minutes/results.stet says
// what it's on, since that depends on what's pending. There `withdraws_other_item` passes over an
// item that the pending motion isn't on, and `withdraw` ends a motion or its item. A second that's
// withdrawn is only noted here, and notes/split_motions.stet puts a new one in its place.
part of recasting

const withdrawing = Phrases("withdrew, withdraws, withdrawn, ruled out of order")
const auxiliaries = Phrases("""
  was, were, is, are, has, have, had, been, then, later, also, now, subsequently, eventually,
  formally, officially, immediately, finally, promptly
  """)

const determiners = Phrases("and, but, then, the, a, an, his, her, its, their, both, this, that")

const prepositions = Phrases("""
  to, for, on, of, about, from, against, after, following, because, as, since, so, before, in, at,
  when, with, without, by, due, over, regarding
  """)

const motions_and_items = Phrases("""
  motion, motions, amendment, amendments, amdt, substitute, proposal, tabling, postponement,
  referral, item, items, application, petition, appeal, resolution, ordinance, reading, matter,
  chair, mayor
  """)

// These are no motion, though a motion or a title may have the word.
const other_things = Phrases("""
  objection, objections, bid, bids, second, 2nd, speaker, speakers, resident, opposition, support,
  comment, comments, remark, remarks, complaint, quote, estimate, vote, recommendation
  """)

const owners = Phrases("applicant, applicants, petitioner, staff")
const unnamed_movers = Phrases("he, she, they, mover, maker, movers")

fn drop_other_withdrawal(edit clauses: List<Clause>, at: Size, index: Index) {
  words = copy clauses[at].words
  span = find_other_withdrawal(words, clauses[..at], index) else return
  if words[span.start..span.end].any(word => word.text is "second" | "2nd") {
    clauses[at].withdrawn_second = words
  }

  remove_span(edit clauses[at].words, span)
  if deliberation.cover(clauses[at].words) { clauses[at].words.clear() }
}

// The words to leave out.
fn find_other_withdrawal(words: [Word], earlier: [Clause], index: Index) -> Span? {
  verb = try withdrawing.find(words)
  own = read_clause(nowhere, words, index)
  if own.result?.verdict is not some(:ruled_out | :became(:withdrawn)) { return none }
  statements = earlier.map(clause => read_clause(nowhere, clause.words, index)) + [own]
  other_withdrawal(words, verb, statements.filter(it => it.proposal is not none), index)
}

// `motions` are those that have been made so far.
fn other_withdrawal(words: [Word], verb: Span, motions: [Statement], index: Index) -> Span? {
  phrase = phrase_around(words, verb.start)
  (lead, rest) = (words[phrase.start..verb.start], words[verb.end..phrase.end])
  subject = lead[..lead.find_last_where(word => not auxiliaries.has(word)).map(at => at + 1) else 0]
  is_active = words[verb.start].text is "withdrew" | "withdraws"
    or (words[verb.start].text == "withdrawn" and lead.last()?.text is some("has" | "have" | "had"))
  own = read_statement(nowhere, words[phrase.start..phrase.end])
  if own.proposal is not none and (is_active or own.mover != "") { return none }

  said = if is_active { rest } else { subject }
  thing = if is_active or not prepositions.begin(subject) { noun_in(said) } else { subject }
  is_other = if thing.last()?.text == "request" {
    is_other_request(said, is_active, subject, index)
  } else if thing.last()?.text == "proposal" and is_active {
    is_bystander(words[..verb.start], rest, motions, index)
  } else if thing.last()?.text is not none | some("it") {
    is_other_thing(thing, motions, index) and not has_motion_beside(words, phrase)
  } else if is_active and not determiners.cover(subject) {
    rest.first()?.text != "it" and is_bystander(words[..verb.start], rest, motions, index)
  } else {
    return other_thing_beside(words, phrase)
  }

  if not is_other { return none }

  // "Ford withdrew his objection and left" still needs its subject, and "3. Apex withdrew" its
  // item.
  has_more = is_active and words.get(phrase.end)?.text is some("and" | "but" | "then")
  number =
    subject.find_where(word => word.text is not "item" | "items" and not word.begins_with_digit())
  start = phrase.start + (if has_more { subject.size } else { number else subject.size })
  Span { start, end: verb.end + size_before_result(rest) }
}

fn phrase_around(words: [Word], at: Size) -> Span {
  var start = at, end = at + 1
  while start > 0 and not begins_phrase(words, start) { start -= 1 }
  while end < words.size and not begins_phrase(words, end) { end += 1 }
  Span { start, end }
}

fn begins_phrase(words: [Word], at: Size) -> Bool {
  words[at - 1].ends_phrase
    or (words[at].text is "and" | "but" | "then" and not auxiliaries.has(words[at - 1]))
}

// The "objection" of "her objection to the amendment".
fn noun_in(words: [Word]) -> [Word] {
  rest = words[words.find_where(word => not determiners.has(word)) else words.size..]
  end = rest.find_where(word => prepositions.has(word) or determiners.has(word)) else rest.size
  rest[..end]
}

// One word of a title may take its item out of a bundle, so that stays.
fn is_other_thing(thing: [Word], motions: [Statement], index: Index) -> Bool {
  if thing.last_where(word => motions_and_items.has(word) or other_things.has(word)) is some(noun) {
    is_title = (index.has_a_whole_title(thing) and index.is_in_a_title([noun]))
      or not index.picked_out([noun], index.consent_items()).is_empty()
    return other_things.has(noun) and not is_title
  }

  said = keywords(thing)
  not said.is_empty()
    and index.named(thing, none) == :nothing
    and index.picked_out(thing, index.all()).is_empty()
    and not motions.any(motion => keywords(motion.proposal?.words else []).any(it => said.has(it)))
}

// An applicant's request is the item, and a member's isn't.
fn is_other_request(said: [Word], is_active: Bool, subject: [Word], index: Index) -> Bool {
  is_for_something = said.any(word => word.text is "for" | "to")
  is_owners = owners.are_in(subject) and not (is_for_something and subject.last()?.text == "staff")
  (is_active or is_for_something) and not is_owners and index.named(said, none) == :nothing
}

// As in "Apex withdrew" and "Ford withdrew from the room". `lead` is the clause up to its verb.
fn is_bystander(lead: [Word], rest: [Word], motions: [Statement], index: Index) -> Bool {
  is_mover = unnamed_movers.are_in(lead) or motions.any(motion => has_name(lead, motion.mover))
  (not is_mover or rest.first()?.text == "from")
    and not owners.are_in(lead)
    and not motions_and_items.begin(lead.last_items(1))
    and index.named(lead, none) == :nothing
}

// As in "Motion and second withdrawn" and "withdrew her second and her motion".
fn has_motion_beside(words: [Word], phrase: Span) -> Bool {
  (before, after) = (words[..phrase.start], words[phrase.end..])
  (words[phrase.start].text == "and" and motions_and_items.begin(before.last_items(1)))
    or (after.first()?.text == "and" and motions_and_items.begin(noun_in(after).last_items(1)))
}

// For a verb whose own phrase names nothing, as in "Apex bid: withdrawn", "Withdrawn: Apex bid" and
// "Ford raised an objection, then withdrew it".
fn other_thing_beside(words: [Word], phrase: Span) -> Span? {
  if phrase.start == 0 and not (phrase.end < words.size and words[phrase.end - 1].ends_heading()) {
    return none
  }

  beside = phrase_around(words, if phrase.start > 0 { phrase.start - 1 } else { phrase.end })
  said = words[beside.start..beside.end]
  is_other = other_things.has(said[said.size - 1])
    and not prepositions.begin(said)
    and not said.any(word => word.text == "no" or motions_and_items.has(word))
    and read_statement(nowhere, words).proposal is none
  span = Span { start: min(phrase.start, beside.start), end: max(phrase.end, beside.end) }
  if is_other { span } else { none }
}

// In "After Chen withdrew her objection the motion carried", the result has no comma before it.
fn size_before_result(rest: [Word]) -> Size {
  verdict = rest.find_where(word => is_verdict_word(word)) else return rest.size
  rest[..verdict].find_last_where(word => not vote_talk.has(word)).map(at => at + 1) else 0
}
