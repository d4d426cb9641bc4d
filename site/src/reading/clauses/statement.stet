// Reads what one clause says: who moved what, and how it ended.
import ../../rules/floor { Place, nowhere }
import ../members/deeds { Deed }
import ../motions/intent { begins_with_agenda, is_motion_verb }
import ../motions/mover_names {
  name_end, name_in, name_start, remove_span, take_pair, take_seconder,
}
import ../motions/mover_pairs { find_pair, may_be_wording, opening_pair }
import ../motions/pulls { find_pull }
import ../pairing/index { Index }
import ../votes/aye_and_no_lists { Listing }
import ../votes/results { Result, amendment_words, changes, find_result, hearsay, speakers }
import ../votes/voter_names { Poll }
import ../votes/votes_by_list { Counted }
import ../votes/written_counts { find_tally }
import ../words/words { Phrases, Span, Word }
import ./recasting { without_remarks }

// A tentative proposal may only be talk, as "Ford suggested a cap" may.
pub data Proposal { words: List<Word>, is_amendment: Bool = false, is_tentative: Bool = false }

pub data Statement {
  place: Place,
  // Where its sentence begins. A vote that's spread over several counts as one.
  sentence: Place = nowhere,
  // The whole clause.
  words: List<Word> = [],
  // The words that aren't part of a motion or a result. They may say which item is meant.
  topic: List<Word>,
  proposal: Proposal? = none,
  mover: Text = "",
  seconder: Text? = none,
  // Where each is named, if that's in a later clause.
  moved_at: Place? = none,
  seconded_at: Place? = none,
  result: Result? = none,
  poll: Poll? = none,
  listing: Listing = Listing {},
  // The roll that begins here.
  counted: Counted? = none,
  deeds: List<Deed> = [],
}

// It may move or decide something. That includes a mere suggestion, which the next vote may be on,
// and not a second by itself, which only adds to an earlier statement.
pub fn Statement.is_business(self) -> Bool { @proposal is not none or @result is not none }

// It's surely more than talk or a name, so it ends a list. A suggestion isn't, and a second is.
pub fn Statement.is_firm_business(self) -> Bool { @moves_or_seconds() or @result is not none }

pub fn Statement.moves_or_seconds(self) -> Bool {
  @proposal?.is_tentative == false or @seconder is not none
}

// It's more than talk, and doesn't only recall a motion, as "Motion to table failed" may.
pub fn Statement.is_new_motion(self) -> Bool {
  @proposal is some(proposal)
    and (not proposal.is_tentative or @seconder is not none)
    and (@result is none or @mover != "")
}

pub fn Statement.with_result(self, result: Result) -> Statement { Statement { ..self, result } }

// The same clause, with nothing in it taken for a motion.
pub fn Statement.as_remark(self) -> Statement {
  Statement { ..self, topic: @words, proposal: none, mover: "" }
}

const moving = Phrases("moved, moves, motioned, made a motion, makes a motion, m/s, so moved")
const moving_and_carrying = Phrases("m/s/c, m/s/p, msc, msp")
pub const proposing = Phrases("proposed, proposes, offered, offers")
const suggesting = Phrases("suggested, suggests")
const requesting = Phrases("asked to, asked for, requested, requests, wanted, wants")
const calling_question = Phrases("called the question, called for the question, calls the question")
const chair = Phrases("chair, chairman, chairwoman, mayor, president")
const deciding = Phrases("resolved, voted, decided, agreed")
const directing = Phrases("directed, instructed, staff directed, staff was directed")
const before_name = Phrases("by, from, made by, was made by, offered by")

pub const changing = Phrases("""
  add, adding, strike, striking, insert, change, changing, cap, capping, limit, limiting, remove,
  removing, reduce, reducing, increase, increasing, raise, raising, lower, lowering, instead,
  amend, amending, amendment, substitute, condition
  """)

pub const delaying = Phrases("""
  table, tabling, postpone, postponing, postponement, defer, deferring, deferral, delay, delaying,
  refer, referring, referral, continuance
  """)

// After "moved", these are about going somewhere.
const elsewhere = Phrases("""
  on, up, ahead, forward, into, back, down, here, from, out, away, in, before, after, to item,
  to the, to next, to top, to end
  """)

// The words that open a motion, including its mover's name.
data Opening { span: Span, mover: Text = "", is_tentative: Bool = false, is_decided: Bool = false }

// The full reading of a clause. `read_statement` is the same without what needs the agenda: it
// leaves in any remark on a mover, and takes no motion from "Ford/Lind warranty".
pub fn read_clause(place: Place, words: [Word], index: Index) -> Statement {
  read_plain_clause(place, without_remarks(words, index), index)
}

pub fn read_plain_clause(place: Place, words: [Word], index: Index) -> Statement {
  statement = read_statement(place, words)
  pair = find_pair(words) else return statement
  if index.is_in_a_title([words[pair.at]]) { return statement }
  read_paired(statement, words) else statement
}

pub fn read_statement(place: Place, clause: [Word]) -> Statement {
  var words = clause.list()
  pair = take_pair(edit words)
  seconder = take_seconder(edit words)
  var statement = match find_opening(words) {
    some(opening) => motion_statement(place, words, opening)
    none => other_statement(place, words)
  }

  // With no motion and no vote, "Parks/Recreation" isn't a mover and a seconder.
  if pair is not none and statement.proposal is none and statement.result is none {
    return Statement { place, topic: clause }
  }

  if pair is some((first, _)) { statement.mover = first }
  statement.seconder = pair.map(it => it.1) else seconder
  statement
}

// The clause as a motion that's opened by its mover's and seconder's names, as "Ford/Lind ten-year
// warranty" is. `plain` is how it reads otherwise.
pub fn read_paired(plain: Statement, clause: [Word]) -> Statement? {
  pair = try opening_pair(clause)
  if plain.proposal is not none and plain.mover != "" { return none }

  // "Chen/Diaz roof approved" gives only a result.
  is_told = plain.result is some(result) and not (result.is_bare and result.is_vote())
  if is_told or find_opening(clause) is not none { return none }

  opening = Opening { span: Span { start: pair.at, end: pair.at + 1 }, mover: pair.mover }
  statement = motion_statement(plain.place, clause, opening)

  if not may_be_wording((try statement.proposal).words) { return none }
  Statement { ..statement, seconder: pair.seconder }
}

fn motion_statement(place: Place, clause: [Word], opening: Opening) -> Statement {
  found = find_result(clause, from: opening.span.end)
  var words = (found?.rest else clause.list())[opening.span.end..].list()
  var result = found?.result
  if opening.is_decided and result is none { result = take_decision(edit words) }
  mover = if opening.mover == "" { take_trailing_mover(edit words) } else { opening.mover }
  is_amendment = clause[opening.span.start..opening.span.end].any(word => word.text == "amendment")
  proposal = Proposal { words, is_amendment, is_tentative: opening.is_tentative }
  Statement { place, topic: clause[..opening.span.start], proposal, mover, result }
}

// In "Council voted 4-1 to approve", the count comes before the motion's words.
fn take_decision(edit words: List<Word>) -> Result {
  tally = find_tally(words.first_items(3))
  if tally is some(counted) { words.remove_range(counted.span.start, counted.span.end) }
  Result { verdict: some(:carried), tally }
}

// As in "Motion to approve by Chen".
fn take_trailing_mover(edit words: List<Word>) -> Text {
  by = words.find_last_where(word => word.text == "by") else return ""
  is_name =
    by + 1 < words.size and words[by + 1].is_capitalized() and name_end(words, by + 1) == words.size
  is_made = by > 0 and words[by - 1].text is "made" | "moved"

  // "As recommended by Engineering" names no mover.
  if not is_name or (by > 0 and words[by - 1].is_participle() and not is_made) { return "" }
  name = name_in(words[by + 1..])
  remove_span(edit words, Span { start: if is_made { by - 1 } else { by }, end: words.size })
  name
}

fn other_statement(place: Place, words: [Word]) -> Statement {
  if find_result(words) is some(found) {
    return Statement { place, topic: found.rest, result: found.result }
  }

  // The next vote may be on this amendment, and then it mustn't go to the main motion.
  is_amendment = talks_of_amending(words)
  tentative = Proposal { words, is_amendment, is_tentative: true }
  proposal = if is_amendment or asks_for_change(words) { some(tentative) } else { none }
  Statement { place, topic: words, proposal }
}

// As "Ford asked to table" and "Ford wanted a cap" do. A pull is read by itself.
fn asks_for_change(words: [Word]) -> Bool {
  object = words[(requesting.find(words) else return false).end..].first_items(2)
  (changing.are_in(object) or delaying.are_in(object)) and find_pull(words) is none
}

fn talks_of_amending(words: [Word]) -> Bool {
  if amendment_words.are_in(words) or changes.are_in(words) { return true }
  at = words.find_where(word => word.text == "amended") else return false
  at > 0 and words[at - 1].text is not "as" | "the"
}

fn find_opening(words: [Word]) -> Opening? {
  var start = 0
  for at in 0..words.size {
    if at > 0 and words[at - 1].ends_phrase { start = at }
    if words[at].is_reported and deciding.has(words[at]) { continue }
    lead = words[start..at]
    if opening_at(words, at, lead) is some(opening) and not hearsay.are_in(lead) { return opening }
  }

  none
}

// `lead` has the words of the phrase so far.
fn opening_at(words: [Word], at: Size, lead: [Word]) -> Opening? {
  if moving_and_carrying.end_at(words, at) is some(end) {
    return Opening { span: Span { start: at, end }, is_decided: true }
  }

  if moving.end_at(words, at) is some(end) {
    is_travel = not words[end - 1].ends_phrase and elsewhere.begin(words[end..])

    // As in "Agenda approved with item 5 moved to February".
    is_change = begins_with_agenda(words)
      and lead.any(word => word.text == "with")
      and words.get(end)?.text == "to"
      and name_start(words, at) == at
    is_talk = is_travel or is_change or lead.last()?.text == "who"
    return if is_talk { none } else { with_mover(words, at, end) }
  }

  // From the chair, that only puts the pending motion to the vote.
  if calling_question.end_at(words, at) is not none and not chair.are_in(lead) {
    return with_mover(words, at, at + 1)
  }

  if (proposing.end_at(words, at) else suggesting.end_at(words, at)) is some(end) {
    opening = with_mover(words, at, end)
    is_adjective = lead.is_empty() and opening.span.end == end
    return if opening.mover == "" or is_adjective {
      none
    } else {
      Opening { ..opening, is_tentative: true }
    }
  }

  if speakers.cover(lead) and decision_end(words, at) is some(end) {
    return Opening { span: Span { start: at - lead.size, end }, is_decided: true }
  }

  if words[at].text is "motion" | "amendment" { noun_opening(words, at, lead) } else { none }
}

fn decision_end(words: [Word], at: Size) -> Size? {
  if directing.end_at(words, at) is some(end) {
    return if end > at + 1 { at + 1 } else { at }
  }

  end = try deciding.end_at(words, at)
  after = find_tally(words[end..].first_items(1)).map(tally => end + tally.span.end) else end
  has_object = words.get(after)?.text is some("to" | "that" | "not")
  if has_object or (words[at].text == "resolved" and end < words.size) { end } else { none }
}

// "Motion by Chen" and "Amendment to cap the cost" open a motion. "The motion to approve" only
// recalls one, so it counts just when a result follows.
fn noun_opening(words: [Word], at: Size, lead: [Word]) -> Opening? {
  next = try words.get(at + 1)
  is_amendment = words[at].text == "amendment"
  is_recalled = lead.last() is some(word)
    and (word.text is "the" | "her" | "his" | "their" | "main" or word.written.ends_with("'s"))
  if is_amendment and not (lead.is_empty() or lead.last()?.text == "friendly") { return none }
  if is_recalled and (next.text != "to" or find_result(words, from: at + 1) is none) { return none }
  if is_recalled { return Opening { span: Span { start: at, end: at + 1 } } }

  opening = with_mover(words, at, at + 1)
  has_object = next.text is "to" | "that" | "made" or (next.text == "for" and not is_amendment)
  is_heading = words[at].written.ends_with(":") and find_result(words[at + 1..])?.rest != []
  if has_object or is_heading or opening.span.end > at + 1 { opening } else { none }
}

// The mover's name comes before the cue, as in "Chen moved", or after it, as in "Moved by Chen".
fn with_mover(words: [Word], cue: Size, cue_end: Size) -> Opening {
  start = name_start(words, cue)
  by = before_name.end_at(words, cue_end)
  if start < cue and by is none {
    return Opening { span: Span { start, end: cue_end }, mover: name_in(words[start..cue]) }
  }

  name = by else cue_end
  end = name_end(words, name)
  is_set_off = end == words.size or words[end - 1].ends_phrase or words[end].text is "to" | "that"
  is_name = end > name
    and (by is not none
      or (is_set_off and words[name].is_capitalized() and not is_motion_verb(words[name])))
  if not is_name { return Opening { span: Span { start: cue, end: cue_end } } }
  Opening { span: Span { start: cue, end }, mover: name_in(words[name..end]) }
}
