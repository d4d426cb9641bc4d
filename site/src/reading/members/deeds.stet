// Finds what one clause says that members did, as in "Moss arrived 7:15" and "3-1 (Ford no)".
import ../../rules/floor { nowhere }
import ../agenda/roster { Roster, number_in }
import ../clauses/statement { read_statement }
import ../motions/mover_names { name_in, pair_in }
import ../motions/pulls { words_of_leaving }
import ../votes/results { amendment_words, earlier_meeting, is_verdict_word, vote_talk }
import ../votes/voter_names { roll_call }
import ../votes/written_counts { find_tally }
import ../words/keywords { months }
import ../words/words { Phrases, Word, bracket_end, ends_with_full_stop, words_of }
import ./cues { Act, Cue, cue_at, ends_part, heading_at, rooms, time_at }

part deeds/chairs
part deeds/name_runs

pub type Who =
  | member(Int)
  | either(name: Text, members: List<Int>)
  | stranger(name: Text)
  // As in "with one abstention".
  | unnamed

pub fn Who.may_be(self, member: Int) -> Bool {
  self == :member(member) or (self is :either(_, members) and members.has(member))
}

pub data Deed {
  who: Who,
  act: Act,
  time: Text = "",
  // The words that say which items it's on, as "2c" does in "recused from 2c".
  object: List<Word> = [],
  is_view: Bool = false,
  // As in "unanimous except Ford".
  is_exception: Bool = false,
  // It comes after the clause's own vote, as in "Carried, then Ford left".
  is_later: Bool = false,
  // Its clause has already had him move or second, as in "Ford moved it and left the room".
  has_spoken: Bool = false,
}

// `words` are the clause's, with those that can't name an item veiled. `list` is what the names in
// the next clause did, if it has nothing else.
pub type Scan {
  pub readonly words: List<Word>,
  pub readonly deeds: List<Deed> = [],
  pub readonly list: Act? = none,
  // Whoever was named last, for a verb that has no name of its own.
  subject: List<Who> = [],
  // The "2c" of the heading "Recused from 2c:".
  list_object: List<Word> = [],
  chairs: List<Chair> = [],
}

// A name may follow these, though they have a capital at the start of a sentence.
const openers = Phrases("""
  and, &, but, with, w/, when, after, before, as, since, while, because, only, then, also, later,
  afterwards, meanwhile, so, at, that, note, except, unanimous, unanimously, am, pm, a.m, p.m
  """)

// After these, a member's name is somebody else's, or isn't that of whoever did it.
const unnaming = Phrases("""
  if, whether, unless, should, resident, applicant, clerk, attorney, manager, speaker, by, of, to,
  from, for, moved, mover, motion, second, seconded, seconder, 2nd
  """)

const crowds = Phrases("""
  resident, residents, neighbor, neighbors, neighbours, public, speaker, speakers, staff, applicant,
  none, nobody, no one, everyone, many, most, several, some, others, rest, one, two, three, four
  """)

const excepting = Phrases("except, except for, but")
const unanimity = Phrases("unanimous, unanimously, favor, favour, ayes, aye")
const possessions = Phrases("apologies, regrets, absence, recusal, abstention")
const stretches = Phrases("vote, item, items, rest, remainder")
const reflexives = Phrases("himself, herself, themselves, themself, self")

const reasons = Phrases(
  "because, due, as, since, citing, owing, given, per, over, with, after, before, while, when"
)

// `list` is the previous clause's. Until business `has_begun`, a roll call is a list of those
// present. `above` has the previous clause's words, if this one may go on from them.
pub fn find_deeds(
  words: [Word],
  roster: Roster,
  list: Act?,
  has_begun: Bool,
  above: [Word] = [],
) -> Scan {
  var scan = Scan { words }, at = 0
  if roster.members.is_empty() { return scan }
  if list is some(act) and are_names(words, act, roster) { scan.list = list }
  scan.chairs = chairs_in(above, words, roster, scan.list is not none, has_begun)
  while at < words.size { at = scan.read_at(at, roster, has_begun) }
  scan.deeds = with_chairs(scan.deeds, scan.chairs)
  is_ended = ends_with_full_stop(words) and not roll_call.cover(words)
  if is_ended { scan.list = none }
  scan
}

// Returns where to go on from.
fn Scan.read_at(edit self, at: Size, roster: Roster, has_begun: Bool) -> Size {
  if (@read_everyone(at, roster) else @read_unnamed(at)) is some(end) { return end }
  if @open_list(at, roster, has_begun) is some(end) { return end }
  if entry_at(@words, at, roster) is some(entry) { return @read_name(entry, roster) }
  if @read_verb(at, roster) is some(end) { return end }
  if @list is not none
      and ends_part(@words, at)
      and reads_as_firm_business(@words[at..part_end(@words, at)]) {
    @list = none
  }

  at + 1
}

// As in "All five present" and "All present except Moss".
fn Scan.read_everyone(edit self, at: Size, roster: Roster) -> Size? {
  if @words[at].text is not "all" | "everyone" { return none }
  filler = @words[at + 1..].find_where(word => {
    number_in(word.text) is none and word.text is not "council" | "members" | "councillors"
  })

  cue = try cue_at(@words, at + 1 + (try filler))
  if cue.act != :present or not cue.is_closed(@words) { return none }
  for member in 0..roster.members.size { @deeds.push(Deed { who: :member(member), act: :present }) }
  end = excepting.end_at(@words, cue.end) else return cue.end
  @list = :absent
  end
}

// As in "one abstention" and "Noes: 2". Those who vote aye without a name change nothing.
fn Scan.read_unnamed(edit self, at: Size) -> Size? {
  if not is_quantity(@words[at]) { return none }
  is_headed =
    @list is some(:no | :abstained) and ends_part(@words, at + 1) and @words.size == at + 1
  act = if is_headed { try @list } else { (try cue_at(@words, at + 1)).act }
  if act is not :no | :abstained or (@words[at].ends_phrase and not is_headed) { return none }
  @deeds.push(Deed { who: :unnamed, act })
  at + 1
}

fn is_quantity(word: Word) -> Bool {
  word.text is "other" | "others" | "another" | "an" | "rest" or (number_in(word.text) else 0) > 0
}

fn Scan.open_list(edit self, at: Size, roster: Roster, has_begun: Bool) -> Size? {
  if at > 0 and unanimity.has(@words[at - 1]) and excepting.end_at(@words, at) is some(end) {
    @list = :no
    @subject = [:unnamed]
    return end
  }

  if not has_begun and roll_call.end_at(@words, at) is some(end) {
    is_heading = @words[end - 1].ends_heading() or end == @words.size
    if is_heading and is_bare_roll(@words, end, roster) { @list = :listed }
    return end
  }

  if not is_start(@words, at) and @list is none { return none }
  (act, end) = heading_at(@words, at) else return @open_list_on_item(at)
  (@list, @subject, @list_object) = (act, [], [])
  end
}

// As "Recused from 2c:" does.
fn Scan.open_list_on_item(edit self, at: Size) -> Size? {
  cue = try cue_at(@words, at)
  if cue.act is not :recused | :abstained or @words.get(cue.end)?.text is not some("from" | "on") {
    return none
  }

  end = part_end(@words, cue.end)
  if not @words[end - 1].ends_heading() or not is_idle(@words[at..end]) { return none }
  (@list, @subject, @list_object) = (cue.act, [], @words[cue.end + 1..end].list())
  @veil(at, end)
  @words[end - 1].ends_phrase = false
  end
}

fn Scan.read_name(edit self, first: Entry, roster: Roster) -> Size {
  (start, end) = (first.start, first.name_end)

  // The chair is on no list but one of those present.
  is_chair = @chairs.any(chair => chair.start == start)
  if is_chair and @list?.is_present() == false { @list = none }

  is_theirs = start == 0 or not unnaming.has(@words[start - 1]) or @list is not none
  is_first = is_start(@words, start) and is_theirs
  var run: List<Entry> = if is_first and not is_chair and @list is none {
    run_from(@words, first, roster)
  } else {
    [first]
  }

  is_meant = is_first or ends_part(@words, start) or (is_theirs and not first.is_stranger())
  if is_meant and @cue_of_run(edit run, roster) is some(cue) { return @add_run(run, cue, roster) }

  if @list is some(act) and @is_on_list(start, end, roster) {
    is_exception = @subject == [:unnamed]
    for who in first.named {
      @add_deed(Deed { who, act, is_exception, object: copy @list_object })
    }

    if act == :recused and not first.is_stranger() {
      @veil(start, end)
      return @add_object(end, first.named.size, roster)
    }

    if act.is_attendance() { @veil(start, end) }
    @read_remark(first, roster)
    return first.end
  }

  if @list != :listed or reads_as_firm_business(@words[start..part_end(@words, start)]) {
    @list = none
  }

  // In "Ford no, Lind unsure", it isn't known that the rest were ayes.
  is_unread = is_first and @deeds.last()?.act.is_vote() == true and first.named[0] is :member(_)
  if is_unread and not reads_as_firm_business(@words[start..part_end(@words, start)]) {
    @deeds.push(Deed { who: :unnamed, act: :abstained })
  }

  if is_first { @subject = run[run.size - 1].named.last_items(1).list() }

  // In "Chen, Diaz left", the first may end something else.
  end
}

// Those present may have more said of them, as in "Moss by phone".
fn Scan.is_on_list(self, start: Size, end: Size, roster: Roster) -> Bool {
  rest = @words[end..part_end(@words, end - 1)]
  rest.is_empty()
    or name_at(@words, end, roster) is not none
    or heading_at(@words, end) is not none
    or is_verdict_word(rest.last() else return true) and @list == :absent
    or (@list == :recused and rest[0].text is "from" | "on")
    or (@list is some(:listed | :present) and not reads_as_firm_business(@words[start..end] + rest))
}

// As the second verb of "Ford recused and left the room" has no name.
fn Scan.read_verb(edit self, at: Size, roster: Roster) -> Size? {
  if at == 0 or not is_start(@words, at) or @subject.is_empty() { return none }
  cue = try cue_at(@words, at)
  follows_deed = @deeds.last()?.who == @subject.last()
  is_joined = @words[at - 1].text is "and" | "but" | "then" or follows_deed
  is_plain = match cue.act {
    :recused | :abstained => true
    :aye | :no => cue.says_voted
    :arrived | :left | :returned =>
      follows_deed or rooms.begin(@words[cue.end..]) or time_at(@words, cue.end) is not none
    else => false
  }

  if is_joined and is_plain and cue.is_closed(@words) { @add(at, cue, roster) } else { none }
}

// Records that the subject did what the cue says. Returns where its phrase ends.
fn Scan.add(edit self, start: Size, cue: Cue, roster: Roster) -> Size {
  end = tail_end(@words, cue.end, roster)
  act = act_told(@words, start, cue, roster) else return end
  time = time_near(@words, start, cue.end, end)
  is_later =
    start > 0 and @words[start - 1].text == "then" and reads_as_firm_business(@words[..start - 1])
  since = @deeds.size
  speakers = if act is :arrived | :left | :returned and not is_later {
    movers_in(@words[..start], roster)
  } else {
    []
  }

  for who in copy @subject {
    has_spoken = speakers.any(member => who == :member(member))
    @add_deed(Deed { who, act, time, is_view: cue.is_view, is_later, has_spoken })
  }

  if @deeds.size == since { return cue.end }

  if not act.is_vote() { @veil(start, cue.end) }
  if not act.is_attendance() {
    object_end = @add_object(cue.end, @deeds.size - since, roster)

    // "Approved except Ford recused from 2c" leaves no item out.
    is_excepted = start > 0 and @words[start - 1].text == "except" and object_end > cue.end
    if is_excepted and @words[cue.end].is_veiled { @veil(start - 1, start) }
    return object_end
  }

  @veil_if_idle(cue.end, end)
  end
}

// What the cue says, given the words that go on from it. It's none if that's of another meeting, or
// of an amendment. `start` is where the name begins.
fn act_told(words: [Word], start: Size, cue: Cue, roster: Roster) -> Act? {
  end = tail_end(words, cue.end, roster)
  tail = words[cue.end..end]
  is_dated =
    earlier_meeting.are_in(tail) or tail.any(word => months.has(word) and word.is_capitalized())
  is_past =
    earlier_meeting.begin(tail) or (is_dated and (cue.act == :absent or cue.act.is_present()))
  if is_past or (cue.act.is_vote() and amendment_words.are_in(tail.first_items(3))) { return none }

  // "Excused at 8:10" and "absent for this vote" don't go back to the start of the meeting.
  is_timed = words[cue.end - 1].text == "excused" and time_near(words, start, cue.end, end) != ""
  if cue.act == :absent and (is_timed or stretches.are_in(tail)) { :left } else { cue.act }
}

// Other people are ignored, unless they're said to have voted.
fn Scan.add_deed(edit self, deed: Deed) {
  if deed.who is :stranger(name) and (not deed.act.is_vote() or crowds.are_in(words_of(name))) {
    return
  }

  @deeds.push(deed)
}

// Gives the last `count` deeds the items that the words from `start` on say that they're on.
fn Scan.add_object(edit self, start: Size, count: Int, roster: Roster) -> Size {
  from = reflexives.end_at(@words, start) else start
  act = (@deeds.last() else return from).act
  var end = tail_end(@words, from, roster)
  object_start = object_at(@words, from, act) else {
    if act != :recused { return from }
    @veil_if_idle(start, end)
    return end
  }

  while more_of_object(@words, end, roster) is some(next) { end = next }
  said = @words[min(object_start, end)..end].list()
  object = before_reason(said)
  for at in max(@deeds.size - count, 0)..@deeds.size { @deeds[at].object = object }

  // In "Ford recused from 2c, which was approved", the item is the verdict's too.
  object_end = end - said.size + object.size
  is_own = @words.get(end)?.text != "which" and is_idle(said)
  if act is :recused | :abstained and is_own {
    @veil(start, object_end)
    @veil_if_idle(object_end, end)
  }

  end
}

fn before_reason(words: [Word]) -> [Word] {
  words[..words.find_where(word => reasons.has(word)) else words.size]
}

// Where the items begin, in "from 2c", "on the minutes" or "recused (2c)".
fn object_at(words: [Word], at: Size, act: Act) -> Size? {
  first = try words.get(at)
  if words[at - 1].ends_phrase { return none }
  if first.text is "from" | "on" { return at + 1 }
  is_number =
    first.begins_with_digit() and time_at(words, at) is none and find_tally([first]) is none
  is_apart = act == :recused or (act == :abstained and first.written.starts_with("("))
  if is_apart and (is_number or first.text is "item" | "items") { at } else { none }
}

fn Scan.veil(edit self, start: Size, end: Size) {
  for at in start..end { @words[at].is_veiled = true }
}

// "Ford left before item 4" still speaks of that item.
fn Scan.veil_if_idle(edit self, start: Size, end: Size) {
  has_number =
    @words[start..end].any(word => word.begins_with_digit() and time_at([word], 0) is none)
  if not has_number and is_idle(@words[start..end]) { @veil(start, end) }
}

// No motion, vote, pull or veto would be lost with these words.
pub fn is_idle(words: [Word]) -> Bool {
  statement = read_statement(nowhere, words)
  statement.proposal is none
    and statement.result is none
    and statement.seconder is none
    and words_of_leaving(words).is_empty()
    and not words.any(word => word.text.starts_with("veto"))
}

// Whether a name or a heading could begin here.
fn is_start(words: [Word], at: Size) -> Bool {
  ends_part(words, at)
    or openers.has(words[at - 1])
    or words[at - 1].begins_with_digit()
    or is_verdict_word(words[at - 1])
    or cue_at(words, at - 1)?.end == at
}

// Whom the name at `start` means, and where it ends. "Ford/Lind" means two.
fn name_at(words: [Word], start: Size, roster: Roster) -> (List<Who>, Size)? {
  word = try words.get(start)
  if pair_in(word) is some((first, second)) {
    both = [first, second].filter_map(half => name_at(words_of(half), 0, roster)?.0).flatten()
    return if both.all(who => who is :stranger(_)) { none } else { (both, start + 1) }
  }

  from = if word.text == "the" and start + 1 < words.size { start + 1 } else { start }
  if roster.named_at(words, from) is some((members, end))
      and (words[end - 1].is_capitalized() or is_start(words, start))
      and (not words[end - 1].written.contains("'s") or possessions.begin(words[end..])) {
    who: Who = if members is [only] {
      :member(only)
    } else {
      :either(name_in(words[start..end]), members)
    }

    return ([who], end)
  }

  var end = start
  while end < words.size
      and could_be_stranger(words, end)
      and (end == start or not ends_part(words, end)) {
    end += 1
  }

  if end > start { ([Who.stranger(name_in(words[start..end]))], end) } else { none }
}

fn could_be_stranger(words: [Word], at: Size) -> Bool {
  word = words[at]
  word.is_capitalized()
    and not (openers.has(word) or vote_talk.begin(words[at..]) or is_verdict_word(word))
    and cue_at(words, at) is none
    and not chairing.has(word)
}

// The cue that says what the name that ends at `end` did. In "Lind, Noes: Ford", there's none.
fn cue_after(words: [Word], end: Size, roster: Roster) -> Cue? {
  cue = try cue_at(words, end)
  has_name_next = name_at(words, cue.end, roster) is not none
  is_heading = words[cue.end - 1].written.ends_with(":")
    or (words[end - 1].written.ends_with(",")
      and not ends_part(words, cue.end)
      and words[end].text != "who")
  if is_heading or not (cue.is_closed(words) or (has_name_next and cue.act.is_vote())) {
    return none
  }

  cue
}

// Where the part that has the word at `start` ends.
fn part_end(words: [Word], start: Size) -> Size {
  var end = start + 1
  while not ends_part(words, end) and words[end].text is not "and" | "&" | "but" | "then" {
    end += 1
  }

  end
}

// Where the words that go on from a cue end. A verdict or another member isn't among them.
fn tail_end(words: [Word], start: Size, roster: Roster) -> Size {
  is_bracketed = words.get(start)?.written.starts_with("(") == true and cue_at(words, start) is none
  if start == words.size or words[start].text is "and" | "but" | "then" { return start }
  if ends_part(words, start) and not is_bracketed { return start }
  end = part_end(words, start)
  var has_result: Bool? = none
  for at in start..end {
    // Reading the whole part is slow, and seldom needed.
    may_be_result = is_verdict_word(words[at]) or find_tally([words[at]]) is not none
    if may_be_result and has_result is none {
      has_result = read_statement(nowhere, words[start..end]).result is not none
    }

    is_result = may_be_result and has_result == true
    is_member =
      words[at].is_capitalized() and is_start(words, at) and roster.named_at(words, at) is not none
    if is_result or is_member or is_deed_at(words, at, roster) { return at }
  }

  end
}

fn is_deed_at(words: [Word], at: Size, roster: Roster) -> Bool {
  (_, end) = name_at(words, at, roster) else return false
  cue_after(words, end, roster) is not none
}

// Where the next part ends, if it only lists more items or describes them.
fn more_of_object(words: [Word], start: Size, roster: Roster) -> Size? {
  at = if (try words.get(start)).text is "and" | "&" { start + 1 } else { start }
  if at == words.size or (at == start and not ends_part(words, at)) { return none }
  end = part_end(words, at)

  // "2b held" says something else of its item.
  named = before_reason(words[at..end])
  has_number = named.any(word => word.begins_with_digit())
  is_other = not is_idle(words[at..end])
    or (has_number and not named.all(word => word.begins_with_digit() or word.text == "item"))
    or words[at].text is "but" | "then" | "which" | "with"
    or roster.named_at(words, at) is not none
    or is_deed_at(words, at, roster)
    or cue_at(words, at) is not none
  if is_other { none } else { end }
}

fn reads_as_firm_business(words: [Word]) -> Bool {
  read_statement(nowhere, words).is_firm_business()
}

// The members whom the words have move or second.
fn movers_in(words: [Word], roster: Roster) -> List<Int> {
  statement = read_statement(nowhere, words)
  members_meant(statement.mover, roster) + members_meant(statement.seconder else "", roster)
}

// Whom a mover's or a seconder's name could mean. In "Later Ford moved", it has a word too many.
pub fn members_meant(name: Str, roster: Roster) -> List<Int> {
  words = words_of(name)
  roster.named_at(words, openers.end_at(words, 0) else 0)?.0 else []
}

// The time that follows the cue, or else one just before the name.
fn time_near(words: [Word], name: Size, cue_end: Size, end: Size) -> Text {
  for at in cue_end..=end {
    if time_at(words, at) is some((time, _)) { return time }
  }

  for at in max(name, 2) - 2..name {
    if time_at(words, at) is some((time, time_end)) and time_end == name { return time }
  }

  ""
}
