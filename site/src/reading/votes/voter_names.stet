// Takes the voters out of a clause, so that neither they nor the words "roll call" name an item.
import ../members/cues { Act, cue_at, names_nobody, voting }
import ../members/deeds { is_idle }
import ../motions/mover_names { name_end, name_start }
import ../motions/mover_pairs { find_pair }
import ../words/words { Phrases, Word, bracket_end, texts_of }
import ./results { find_result, vote_talk }

// A clause's part in a vote that's taken by name.
pub data Poll {
  // It opens the vote, as "Roll call" or "Vote:" does.
  is_called: Bool = false,
  ballots: List<Ballot> = [],
  // A list goes on with something that couldn't be read as a name.
  is_cut_short: Bool = false,
}

// `side` is :abstained for anyone who voted neither way. A view, such as "Ford opposed", may only
// be debate.
pub data Ballot { name: List<Text>, side: Act, is_view: Bool = false }

// "Chen" may be "Mayor Chen", and "Bo Chen" isn't "Ana Chen".
pub fn Ballot.is_by(self, other: Ballot) -> Bool {
  @name.ends_with(other.name) or other.name.ends_with(@name)
}

pub fn ballots_of(names: [List<Word>], side: Act, is_view: Bool = false) -> List<Ballot> {
  names.map(name => {
    end = name.find_where(word => word.opens_bracket()) else 0
    Ballot { name: texts_of(name[..if end > 0 { end } else { name.size }]), side, is_view }
  })
}

pub const roll_call = Phrases("roll call, roll-call")
const after_roll_call = Phrases("""
  taken, requested, called, held, carried, carries, passed, passes, failed, fails, approved,
  unanimous, ayes
  """)

const attendance = Phrases("present, here, quorum, attendance")
const ayes = Phrases("y, yes, aye, ayes, yea, yeas, in favor, in favour")
const nays = Phrases("n, no, nay, nays, noes, opposed, against")
const neither = Phrases("absent, abstain, abstained, abstains, abstaining, recused, excused")
const list_headings = Phrases("ayes, yeas, nays, noes")

// Returns the clause's other words too. `is_expected` says that the clause before was part of one.
pub fn find_poll(words: [Word], is_expected: Bool) -> (Poll, List<Word>)? {
  var poll = Poll { is_called: words is [first, ..] and first.text == "vote" }
  var rest = List<Word>(), call: Size? = none, at = 0
  is_roll = poll.is_called or (is_expected and find_result(words) is none)
  while at < words.size {
    if roll_call_end(words, at) is some(end) and not has_verdict(words[..end]) {
      call = rest.size
      var heading = copy words[end - 1]
      heading.written = "roll call"
      heading.stand_for(:roll_call_vote)
      rest.push(heading)
      at = end
    } else if take_ballot(words, at, edit rest, is_roll or call is not none)
        is some((ballots, end)) {
      poll.ballots.extend(ballots)
      poll.is_cut_short =
        poll.is_cut_short or (headed_side(words, at) is not none and goes_on(words, end))
      at = end
    } else {
      rest.push(words[at])
      at += 1
    }
  }

  voters = poll.ballots.size
  if call is none {
    // One letter after a name may be "Measure Y".
    is_letter = voters == 1 and words.any(word => word.text is "y" | "n")
    is_poll = poll.is_called or (voters > 0 and (is_expected or not is_letter))
    return if is_poll { (poll, rest) } else { none }
  }

  if not poll.has_votes() and attendance.are_in(words) { return none }
  (Poll { ..poll, is_called: true }, without_roll(rest, try call, has_voters: voters > 0))
}

pub fn Poll.has_votes(self) -> Bool { @ballots.any(ballot => ballot.side != :abstained) }

// As "Ayes: Chen, Van der Berg" does after its first name.
fn goes_on(words: [Word], end: Size) -> Bool {
  has_and = words.get(end)?.text is some("and" | "&")
  rest = words[if has_and { end + 1 } else { end }..]
  (has_and or words[end - 1].written.ends_with(","))
    and rest.first()?.is_capitalized() == true
    and not names_nobody(rest.first_items(1))
    and find_poll(rest, is_expected: true) is none
}

// "The roll call policy" is neither a vote nor attendance.
fn roll_call_end(words: [Word], at: Size) -> Size? {
  end = try roll_call.end_at(words, at)
  next = words.get(end) else return end
  is_vote = words[end - 1].ends_phrase
    or next.begins_with_digit()
    or next.is_capitalized()
    or vote_talk.has(next)
    or after_roll_call.has(next)
  if is_vote { end } else { none }
}

// Voters who follow the verdict name nothing, and stay as part of the record.
fn has_verdict(words: [Word]) -> Bool { find_result(words)?.result.verdict is not none }

// Reads "Ayes: Chen, Park" or "Chen, Park yes" where `at` is the word for their side, and takes
// any names that came first out of `earlier`. Gives the voters and where they end.
// `is_roll` says that the roll is being called.
fn take_ballot(
  words: [Word],
  at: Size,
  edit earlier: List<Word>,
  is_roll: Bool,
) -> (List<Ballot>, Size)? {
  end = try side_end(words, at)
  if has_verdict(earlier) { return none }
  side = side_at(words, at)
  if headed_side(words, at) is not none {
    (names, names_end) = names_from(words, end)
    if not names.is_empty() { return (ballots_of(names, side), names_end) }
  }

  is_closed = is_punctuated(words[end - 1])
    or words.get(end)?.text is none | some("and")
    or (words[end].is_capitalized() and side_end(words, end + 1) is not none)
  is_number = words[at].text == "no"
    and words.get(end) is some(next)
    and next.text.bytes.any(c => c.is_digit())
    and not words[at].ends_phrase
  if not is_closed or is_number { return none }

  is_view = cue_at(words, at)?.is_view == true and not voting.are_in(earlier.last_items(1))
  names = take_last_names(edit earlier, is_roll)
  if names.is_empty() { none } else { (ballots_of(names, side, is_view: is_view), end) }
}

fn side_at(words: [Word], at: Size) -> Act {
  if ayes.begin(words[at..]) { :aye } else if nays.begin(words[at..]) { :no } else { :abstained }
}

// The side of the list that's headed at `at`, as by "Ayes:", and where its names begin.
pub fn headed_side(words: [Word], at: Size) -> (Act, Size)? {
  end = try side_end(words, at)
  is_heading = words[end - 1].ends_heading() or list_headings.has(words[at])
  if is_heading { (side_at(words, at), end) } else { none }
}

// The words before the first such heading.
pub fn before_lists(words: [Word]) -> [Word] {
  for at in 0..words.size {
    if headed_side(words, at) is not none { return words[..at] }
  }

  words
}

// The names, if the words are nothing else.
pub fn voters_in(words: [Word]) -> List<List<Word>>? {
  (names, end) = names_from(words, if words.first()?.text == "and" { 1 } else { 0 })
  if words[end..].all(word => word.text == "and") { names } else { none }
}

pub fn side_end(words: [Word], at: Size) -> Size? {
  ayes.end_at(words, at) else nays.end_at(words, at) else neither.end_at(words, at)
}

// Unlike `cues.ends_part`, this counts a full stop, as in "Chen Y. Diaz N.", and not a bracket.
fn is_punctuated(word: Word) -> Bool { word.ends_phrase or word.has_full_stop() }

// The names that are listed from `start` on, and where they end.
fn names_from(words: [Word], start: Size) -> (List<List<Word>>, Size) {
  var names = List<List<Word>>(), end = start
  loop {
    has_and = not names.is_empty() and words.get(end)?.text is some("and" | "&")
    from = if has_and { end + 1 } else { end }
    next = voter_end(words, from)
    is_name = next > from and side_end(words, from) is none and words[from].text != "none"
    is_apart = is_name
      and (is_punctuated(words[next - 1])
        or words.get(next)?.text is none | some("and" | "&")
        or headed_side(words, next) is not none)
    if not is_apart { return (names, end) }
    names.push(words[from..next].list())
    end = next
  }
}

// Where the name that begins at `start` ends, with any remark.
fn voter_end(words: [Word], start: Size) -> Size {
  end = name_end(words, start)
  for at in start + 1..=end {
    if remark_end(words, at) is some(after) { return after }

    // As in "AYES: Chen NOES: Ford".
    if headed_side(words, at) is not none { return at }
  }

  end
}

// Where the brackets that open at `start` end, unless they give a voter's side, or any business.
fn remark_end(words: [Word], start: Size) -> Size? {
  remark = words[start..bracket_end(words, start)]
  for at in 0..remark.size {
    end = side_end(remark, at) else continue
    if end == remark.size or remark[end - 1].ends_phrase { return none }
  }

  is_remark = not remark.is_empty() and is_idle(remark) and find_pair(remark) is none
  if is_remark { start + remark.size } else { none }
}

// Takes the list of names that the words end with. Outside a roll call, a word with a remark may
// be an item, as "Minutes (December)" is.
fn take_last_names(edit words: List<Word>, is_roll: Bool) -> List<List<Word>> {
  var names = List<List<Word>>()
  loop {
    var list = copy words
    if list.last()?.text is some("and" | "voted" | "voting") { _ = list.pop() }

    // A name may have a dash before its own vote, but one further back is a heading.
    if edit list.last() is some(last) and (names.is_empty() or not last.ends_heading()) {
      last.ends_phrase = false
    }

    if is_roll
        and list.last()?.ends_phrase == false
        and list.find_last_where(word => word.opens_bracket()) is some(open)
        and remark_end(list, open) == list.size {
      list.truncate(open)
    }

    start = name_start(list, list.size)
    is_apart = start == 0 or list[start - 1].ends_phrase or list[start - 1].text is "and" | "vote"
    if start == list.size or (not names.is_empty() and not is_apart) { return names }
    names.push(list[start..].list())
    words.truncate(start)
    if edit words.last() is some(last) and last.text != "and" { last.ends_phrase = true }
  }
}

// `call` is where "roll call" stood. Names that follow it are voters, even with no side given.
fn without_roll(words: [Word], call: Size, has_voters: Bool) -> List<Word> {
  (_, end) = names_from(words, call + 1)
  words[..if has_voters { call } else { call + 1 }] + words[end..]
}

// Whether the words may tell of a vote that wasn't counted, as "the rest no" does.
pub fn has_uncounted(words: [Word]) -> Bool {
  words.last()?.text != "none" and (ayes.are_in(words) or nays.are_in(words))
}
