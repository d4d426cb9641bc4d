// Finds where a clause says how a motion or an item ended.
import ../../rules/floor { Purpose }
import ../../rules/outcome { Outcome }
import ../motions/conditions { begins_condition, is_awaited }
import ../words/keywords { months }
import ../words/words { Phrases, Span, Word, phrase_before }
import ./written_counts { Tally, find_tally }

// The first four tell of a motion. `became` tells of the matter itself, as "denied" does.
pub type Verdict = carried | failed | died | ruled_out | became(Outcome)

pub data Result {
  verdict: Verdict?,
  tally: Tally? = none,
  // The kind of motion that the clause names.
  about: Purpose? = none,
  says_as_amended: Bool = false,
  // The clause tells of an amendment as well as its vote, as "Motion amended, 3-2" does.
  makes_amendment: Bool = false,
  // The words that say what the verdict is on.
  subject: List<Word> = [],
  // The words that follow the verdict and the count.
  after: List<Word> = [],
  // The whole clause, without the count.
  words: List<Word> = [],
  // Its own phrase names no matter, as in "then the motion carried".
  is_bare: Bool = true,
  // It may be the answer to any request, as "Agreed" may.
  is_casual: Bool = false,
  // Another sentence says the opposite, and may be about the same motion.
  is_disputed: Bool = false,
  // The notes show that it took more than its count to settle it.
  is_qualified: Bool = false,
  // It would be part of the vote before it, but for something like a heading between them.
  may_repeat: Bool = false,
  // It says that its voters follow, as "by the following vote" does.
  announces_voters: Bool = false,
}

// It says only whether something passed, and not what was done.
pub fn Result.is_vote(self) -> Bool {
  @verdict is none | some(:carried | :failed | :became(:approved))
}

pub fn Result.is_lost(self) -> Bool {
  @verdict is some(:failed | :died) or (@verdict is none and @tally?.has_majority == false)
}

// As "failed for lack of two-thirds" and "failed (four needed)" do.
pub fn Result.has_reason(self) -> Bool {
  reasons.begin(@after) or @after.first()?.written.starts_with("(") == true
}

// `rest` has the clause's other words.
pub data Found { result: Result, rest: List<Word> }

// Where two begin at the same word, the longer wins.
const verdicts: List<(Phrases, Verdict)> = [
  (Phrases("carried, carries, passed, passes, prevailed"), :carried),
  (
    Phrases("""
      failed, fails, lost, defeated, did not pass, did not carry, didn't pass, didn't carry,
      does not pass, does not carry, doesn't pass, doesn't carry, failed to pass, failed to carry,
      not carried, not passed, not approved, not adopted, not accepted, voted down
      """),
    :failed,
  ),
  (
    Phrases("""
      died, dies, no second, no seconder, not seconded, nobody seconded, no one seconded,
      lack of second, lack of a second
      """),
    :died,
  ),
  (Phrases("ruled out of order, ruled it out of order, ruled the motion out of order"), :ruled_out),
  (
    Phrases("approved, adopted, accepted, granted, awarded, authorized, agreed"),
    :became(:approved),
  ),
  (Phrases("denied, rejected, refused"), :became(:denied)),
  (
    Phrases("""
      withdrawn, withdrew, withdraws, pulled from the agenda, pulled from agenda,
      removed from the agenda, removed from agenda
      """),
    :became(:withdrawn),
  ),
  (Phrases("postponed indefinitely, deferred indefinitely"), :became(:dropped)),
  (
    Phrases("""
      postponed, deferred, held over, laid over, carried over, carried forward, put off, moved to next meeting,
      moved to the next meeting
      """),
    :became(:postponed),
  ),
  (Phrases("tabled, laid on the table"), :became(:tabled)),
  (Phrases("referred, sent back"), :became(:referred)),
  (Phrases("not reached, not taken up, not heard, skipped"), :became(:not_reached)),
  (Phrases("no action, no motion, no vote taken, discussion only"), :became(:no_action)),
  (Phrases("noted, received, information only"), :became(:noted)),
]

// Words that only say how a vote was taken.
pub const vote_talk = Phrases("""
  the, motion, main, original, amendment, amended, friendly, as, was, were, is, then, and, which,
  it, vote, votes, voted, on, of, a, by, roll call, voice, show of hands, result, council, board,
  members, this, item, all, her, his, their, second, first, to, both, final, application,
    request, resolution, ordinance, report, matter, recommendation
  """)

// What may follow a verdict. Anything else makes it part of a sentence, as in "failed pump".
const sequels = Phrases("""
  with, without, w/o, as, on a, on voice, on roll, by voice, by roll, by a, by consensus, by consent,
  by show, by majority, by unanimous, except, excluding, not including, other than, but not,
  minus, less, after, subject to, by the mover, by mover, by the maker, by maker, and, unanimously,
  together, in one, en bloc
  """)

pub const following_vote = Phrases("""
  following vote, following votes, following roll call, following roll-call,
  following recorded vote, following voice vote
  """)

const special_votes = Phrases("""
  two-thirds, supermajority, the tie, tie broken, tiebreak, tie-break, tiebreaker, tie-breaker,
  tie-breaking, casting vote
  """)

const needing = Phrases("needed, needs, required, requires, short of")

const vote_sizes =
  Phrases("votes, majority, three, four, five, six, seven, 3, 4, 5, 6, 7, 2/3, 4/5")

const numbered_things = Phrases("resolution, res, ordinance, ord, no, number, bill, bylaw, by-law")

const grounds = Phrases("because, since, although, though")
const reasons = Phrases("for lack, for want, due to, because")
const missing_second = Phrases("""
  of second, of a second, of seconder, of a seconder, of 2nd, of a 2nd, no second, no seconder,
  not seconded
  """)

// These make a verdict something that was said, or done elsewhere, and not done here.
pub const hearsay = Phrases("""
  said, says, asked, asks, explained, thinks, thought, felt, argued, believes, hopes, wants, urged,
  recommended, recommends, mentioned, noted that, reported that, spoke, if, whether, when, will,
  would, could, should, might, must, be, that, already, previously, last year, last month, ago,
  commission, committee, county, state
  """)

pub const earlier_meeting = Phrases("""
  last time, last meeting, last month, last year, last week, at last, at the last, at the previous,
  at a previous, at the prior, previously
  """)

pub const main_words = Phrases("main motion, main question, original motion, amended motion")
const altering = Phrases("amending the, change to, addition to, revision to, modification to")
const with_item = Phrases("with item, with items")
const with_amendment = Phrases("with amendment, with amendments, with the amendment")

pub const amendment_words = Phrases("amend, amdt, amendment, amendments, substitute")
pub const as_amended = Phrases("as amended")
const amended = Phrases("amended, modified, revised")
const after_amended = Phrases("to, by, so, with, from, on, per, the, it, his, her, their")
pub const changes = Phrases("""
  amends, to add, to strike, to insert, to delete, to change, be added, be struck, be changed
  """)

pub const speakers = Phrases("the, council, board, members, then, it, was, and")

// Looks at the words from `from` on. The first `from` are a motion's opening words, if there is
// one.
pub fn find_result(words: [Word], from: Size = 0) -> Found? {
  for start in from..words.size {
    if words[start].is_reported { continue }
    (verdict, span) = verdict_at(words, start) else continue
    if not is_verdict(words, verdict, span, in_motion: from > 0) { continue }
    return found(words, verdict, span, from)
  }

  // With no verdict, a count has to be set apart to be a vote.
  tally = try tally_from(words, from)
  lead = phrase_before(words, tally.span.start)
  is_apart = vote_talk.cover(lead) or words[tally.span.start].written.starts_with("(")
  is_last = is_closed(words, tally.span)
    or vote_talk.cover(words[tally.span.end..])
    or lead.last()?.text == "amended"
  if is_apart and is_last { found(words, none, tally.span, from) } else { none }
}

fn found(words: [Word], verdict: Verdict?, span: Span, from: Size) -> Found {
  lead = phrase_before(words, span.start)
  is_bare = vote_talk.cover(lead)
  tally = tally_from(words, span.start) else tally_before(words, span.start)
  before = without_tally(words, 0, span.start, tally)
  after = without_tally(words, span.end, words.size, tally)

  // A motion's wording ends where its result begins.
  wording_end = if is_bare { max(span.start - lead.size, from) } else { span.start }
  rest = if from > 0 { words[..wording_end].list() } else { before + after }
  naming = if from > 0 {
    words[wording_end..span.start].list()
  } else {
    after_negated_verdict(before).list()
  }

  has_object = is_bare
    and not is_closed(words, span)
    and not begins_condition(after)
    and after.first()?.text is not some("to" | "until" | "by")

  // The "Amendment" of "Amendment to the main motion carried" opens a motion, and names it too.
  about = motion_named(if is_bare and from > 0 { lead } else { naming[..] }, after.first_items(3))
  makes_amendment = from == 0 and about != :amendment and tells_of_amending(before, verdict)
  result = Result {
    verdict,
    tally,
    about: if makes_amendment { :amendment } else { about },
    makes_amendment,
    says_as_amended: as_amended.are_in(words),
    subject: if has_object { naming + after } else { naming },
    after,
    words: without_tally(words, 0, words.size, tally),
    is_bare: is_bare and not has_object,
    is_qualified: qualifies_count(after),
    is_casual: words.size == 1 and words[0].text is "agreed" | "accepted",
    announces_voters: following_vote.are_in(words),
  }

  Found { result, rest }
}

// In "Item 3 was never approved, but item 4 was approved", the last verdict isn't on item 3. In
// "not tabled but approved", both are on the same thing. recasting/negatives.stet has already put
// each negative as one word.
fn after_negated_verdict(before: [Word]) -> [Word] {
  for at in reverse 1..before.size {
    if not before[at - 1].is_negative() { continue }
    (_, span) = verdict_at(before, at) else continue
    rest = before[span.end..]
    if not vote_talk.cover(rest.filter(word => word.text != "but")) { return rest }
  }

  before
}

// "Motion amended" and "Ford amended it" do. "The amended motion" and "as amended" don't, and in
// "amended and carried" it's the motion that carried.
fn tells_of_amending(before: [Word], verdict: Verdict?) -> Bool {
  is_vote = verdict is none | some(:carried | :failed | :became(:approved | :denied))
  if not is_vote or before.last()?.text is some("and" | "then") { return false }
  if changes.are_in(before) and before.last()?.ends_phrase == true { return true }

  at = before.find_where(word => amended.has(word)) else return false
  (earlier, later) = (before[..at], before[at + 1..])
  if earlier.last_items(2).any(word => word.text == "as") { return false }
  has_mover = earlier.last() is some(name) and is_bare_name(name)
  later.is_empty()
    or before[at].ends_phrase
    or after_amended.begin(later)
    or (has_mover and later[0].text is "motion" | "main")
}

fn is_bare_name(word: Word) -> Bool {
  word.is_capitalized() and word.written.lower_ascii() == word.text and not vote_talk.has(word)
}

fn without_tally(words: [Word], start: Size, end: Size, tally: Tally?) -> List<Word> {
  var kept = List<Word>()
  for at in start..end {
    if not (tally is some(counted) and counted.span.start <= at < counted.span.end) {
      kept.push(words[at])
    }
  }

  kept
}

// The name may follow the verdict, as in "withdrew her amendment" or "4-1 on the amendment".
fn motion_named(before: [Word], after: [Word]) -> Purpose? {
  words = before + after
  if with_amendment.are_in(words) { return :main }
  if amendment_words.are_in(words) { return :amendment }
  if main_words.find(words) is some(main) and altering.are_in(words[..main.start].last_items(3)) {
    return :amendment
  }

  if main_words.are_in(words) or before.last()?.text == "main" { :main } else { none }
}

fn tally_from(words: [Word], from: Size) -> Tally? {
  for start in from..words.size {
    tally = try find_tally(words[start..])
    span = Span { start: start + tally.span.start, end: start + tally.span.end }

    is_vote =
      not words[span.start].is_reported and not is_label(words[..span.start], words[span.start])
    if is_vote { return Tally { ..tally, span } }
  }

  none
}

// "Items 3-5" is a range and "Ordinance 27-3" is a name, but "on the ordinance 12-3" is a
// count.
fn is_label(before: [Word], figures: Word) -> Bool {
  last = before.last() else return false
  is_named = numbered_things.has(last)
    and not last.ends_phrase
    and before.last_items(2)[0].text is not "the" | "this"
  last.text == "items" or (is_named and figures.text.find('-') == 2)
}

// The count in "5-0, carried" or "unanimously approved".
fn tally_before(words: [Word], end: Size) -> Tally? {
  tally = try tally_from(words[..end], 0)
  if vote_talk.cover(words[tally.span.end..end]) { tally } else { none }
}

pub fn is_verdict_word(word: Word) -> Bool { is_verdict_at([word], 0) }

pub fn is_verdict_at(words: [Word], at: Size) -> Bool {
  at < words.size and verdict_at(words, at) is not none
}

fn verdict_at(words: [Word], start: Size) -> (Verdict, Span)? {
  // "Discussion continued" puts nothing off.
  if words[start..] is [first, next, ..]
      and first.text == "continued"
      and next.text is "to" | "until" {
    return (:became(:postponed), Span { start, end: start + 1 })
  }

  matches = verdicts.filter_map(((phrases, verdict)) => {
    phrases.end_at(words, start).map(end => (verdict, Span { start, end }))
  })

  (verdict, span) = try matches.max_by(((_, span)) => span.end)
  if verdict is not :failed | :died or not gives_reason(words, span) { return (verdict, span) }
  (if missing_second.are_in(words[span.end..]) { :died } else { :failed }, span)
}

// As "motion failed because it needed four votes" does. "It failed due to rust" may be a pump.
fn gives_reason(words: [Word], span: Span) -> Bool {
  after = words[span.end..]
  lead = phrase_before(words, span.start)
  is_of_motion = lead.is_empty() or lead.any(word => word.text is "motion" | "amendment")
  reasons.begin(after) and (is_of_motion or after[0].text == "for")
}

// Whether nothing that follows makes the verdict part of a longer sentence.
fn is_closed(words: [Word], span: Span) -> Bool {
  after = words[span.end..]
  after.is_empty()
    or words[span.end - 1].ends_phrase
    or find_tally(after)?.span.start == 0
    or sequels.begin(after)
    or gives_reason(words, span)
    or leads_to_voters(after)
    or after[0].written.starts_with("(")
}

fn leads_to_voters(after: [Word]) -> Bool {
  [first, next, ..] = after else return false
  first.text is "by" | "on" | "upon" | "with"
    and following_vote.begin(after[if next.text == "the" { 2 } else { 1 }..])
}

fn is_verdict(words: [Word], verdict: Verdict, span: Span, in_motion: Bool) -> Bool {
  lead = phrase_before(words, span.start)
  after = words[span.end..]
  has_tally = find_tally(after)?.span.start == 0
  is_friendly = words.any(word => word.text == "friendly") and after.first()?.text == "by"
  ends_here = is_closed(words, span) or is_friendly

  if lead.last()?.is_negative() == true or words[span.end - 1].written.ends_with("?") {
    return false
  }

  if not has_tally and is_awaited(lead, words[span.start], in_motion) { return false }
  if verdict == :died { return not in_motion or vote_talk.cover(lead) or ends_here }
  if in_motion and not vote_talk.cover(lead) {
    // "Motion to approve carried" has a result, and "moved to fix the pump that failed" doesn't.
    is_described = lead.last()?.text is some("that" | "which" | "as" | "has" | "be" | "not")
      or (words[span.start].text == "not" and grounds.are_in(lead))
      or (verdict == :became(:withdrawn) and (lead[0].text == "item" or with_item.are_in(lead)))
    return has_tally
      or leads_to_voters(after)
      or (verdict is :carried | :failed | :became(:withdrawn)
        and (after.is_empty() or gives_reason(words, span))
        and not is_described)
  }

  if hearsay.are_in(lead) or after.first()?.text == "that" { return false }
  if not words[span.end - 1].ends_phrase and is_history(after) { return false }
  match verdict {
    :became(:withdrawn | :not_reached | :no_action) => true
    :became(outcome) if outcome.weight == :put_off => true
    :became(:noted) => ends_here
    // "Council approved the budget" names its object last.
    :became(_) =>
      ends_here or (speakers.cover(lead) and not in_motion and after[0].text is not "by" | "to")
    else => ends_here
  }
}

// What follows the verdict in "postponed from December" or "tabled last time".
pub fn is_history(after: [Word]) -> Bool {
  [first, next, ..] = after else return earlier_meeting.begin(after)
  rest = if next.text == "the" { after[2..] } else { after[1..] }
  is_past = rest.first() is some(word) and (months.has(word) or word.text is "last" | "previous")
  earlier_meeting.begin(after) or (first.text is "from" | "in" | "on" and is_past)
}

// As "four needed" and "the mayor broke the tie" do, and "permit needed" doesn't.
pub fn qualifies_count(words: [Word]) -> Bool {
  if special_votes.are_in(words) { return true }
  need = needing.find(words) else return false
  vote_sizes.are_in(words[..need.start].last_items(2) + words[need.end..].first_items(2))
}
