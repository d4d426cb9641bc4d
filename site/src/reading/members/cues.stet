// The wordings that say what a member did: came, went, stood aside or voted.
import ../votes/results { vote_talk }
import ../words/words { Phrases, Word }

// `listed` is being on a list of those present, which leaves the others off. Two or more who have
// `answered`, as in "Chen here", are such a list too. Whoever `presided` is there, and is no list.
pub type Act =
  | present
  | listed
  | answered
  | presided
  | absent
  | arrived
  | left
  | returned
  | recused
  | aye
  | no
  | abstained

pub fn Act.is_vote(self) -> Bool { self is :aye | :no | :abstained }
pub fn Act.is_present(self) -> Bool { self is :present | :listed | :answered }
pub fn Act.is_attendance(self) -> Bool { not @is_vote() and self != :recused }

// Each follows a name, or heads a list of names. Where two begin at the same word, the longer wins.
const cues: List<(Phrases, Act)> = [
  (Phrases("present, here, attended, attending, in attendance, attendance"), :present),
  (
    Phrases("""
      absent, excused, not present, not here, away, out, out of the room, absence, apologies,
      regrets, apologies for absence, excused absence
      """),
    :absent,
  ),
  (Phrases("arrived, arrives, arriving, joined, joins, entered, came in"), :arrived),
  (
    Phrases(
      "left, leave, leaves, leaving, departed, stepped out, excused himself, excused herself"
    ),
    :left,
  ),
  (Phrases("returned, returns, returning, rejoined, re-entered, came back, back"), :returned),
  (Phrases("recused, recuses, recusing, recuse, will recuse, recusal, recusals"), :recused),
  (Phrases("y, yes, aye, ayes, yea, yeas, for, in favor, in favour"), :aye),
  (
    Phrases("""
      n, no, noes, nay, nays, opposed, opposing, against, in opposition, dissent, dissenting,
      dissented, dissents
      """),
    :no,
  ),
  (
    Phrases("""
      abstain, abstained, abstains, abstaining, will abstain, abstention, abstentions, not voting,
      did not vote
      """),
    :abstained,
  ),
]

// These come between a name and its cue.
const links = Phrases("""
  was, were, is, are, has, have, had, had to, being, having, who, he, she, both, each, also, then,
  later, voted, voting, votes, sent, sends, gave, gives, his, her, their
  """)

pub const voting = Phrases("voted, voting, votes")

// Without "voted", these may only be a view that's given in debate.
const views = Phrases("for, in favor, in favour, opposed, opposing, against, in opposition")

pub data Cue { act: Act, end: Size, is_view: Bool, says_voted: Bool }

pub fn cue_at(words: [Word], start: Size) -> Cue? {
  var at = start
  while links.end_at(words, at) is some(next) and not words[at].ends_phrase { at = next }
  matches = cues.filter_map(((phrases, act)) => phrases.end_at(words, at).map(end => (act, end)))
  (act, end) = try matches.max_by(it => it.1)
  says_voted = voting.are_in(words[start..at])
  Cue { act, end, is_view: views.begin(words[at..]) and not says_voted, says_voted }
}

const before_heading = Phrases("members, council members, councilmembers, councillors, those")
const after_heading = Phrases("were, was, from, received, noted, by")

// These need no colon.
const plain_headings = Phrases("""
  present, absent, excused, apologies, regrets, ayes, yeas, noes, nays, opposed, abstaining,
  abstentions
  """)

// A heading for a list of names, such as "Ayes:" or "Apologies from", and where it ends.
pub fn heading_at(words: [Word], start: Size) -> (Act, Size)? {
  cue = try cue_at(words, before_heading.end_at(words, start) else start)
  var end = cue.end
  while not words[end - 1].ends_phrase and after_heading.end_at(words, end) is some(next) {
    end = next
  }

  is_plain = plain_headings.are_in(words[start..end]) and not words[end - 1].ends_phrase
  if not is_plain and not words[end - 1].ends_heading() { return none }
  (if cue.act == :present and words[start].text != "also" { :listed } else { cue.act }, end)
}

pub const nobody = Phrases("none, nil, nobody, no one, 0")

// The words only speak of the vote, as "Noes: none" and "On the main motion" do.
pub fn names_nobody(words: [Word]) -> Bool {
  var at = 0
  while at < words.size {
    at = nobody.end_at(words, at)
      else cue_at(words, at)?.end
      else vote_talk.end_at(words, at)
      else return false
  }

  true
}

const around = Phrases("at, at about, at around, at approximately, at approx, about, around")
const halves_of_day = Phrases("am, pm, a.m, p.m")

// A time of day, as in "at 7:15 p.m.", and where it ends.
pub fn time_at(words: [Word], start: Size) -> (Text, Size)? {
  at = around.end_at(words, start) else start
  figures = (try words.get(at)).text
  if not figures[0].is_digit() { return none }
  if halves_of_day.end_at(words, at + 1) is some(end) {
    return ("{figures} {words[at + 1].text.replace(".", "")}", end)
  }

  is_time = figures.has(':') or figures.ends_with("m") or figures.cut('.').1?.size == 2
  if is_time or (at > start and at + 1 == words.size) { (figures, at + 1) } else { none }
}

pub const rooms = Phrases("""
  the meeting, the room, the chamber, the chambers, the dais, the table, meeting, room, chambers,
  to the meeting, to the room, to the chamber, to the chambers, to the dais, to the table,
  from the meeting, from the room, from the vote, at the meeting, from this meeting,
  from tonight meeting, from today meeting
  """)

// After a word for coming or going, anything else makes it part of a sentence, as in "left a note".
const circumstances = Phrases("""
  and, but, then, for, due, because, until, before, after, during, early, late, tonight, today, by,
  via, remotely, online, on zoom, in person, at this point, at the break, at recess, with notice,
  with apologies, with leave, sick, ill, excused, except, noted, was, were
  """)

const after_vote = Phrases("and, but, on, because, due, citing, it, the motion")

// Whether what follows the cue leaves it meaning what it seems to.
pub fn Cue.is_closed(self, words: [Word]) -> Bool {
  rest = words[@end..]
  if ends_part(words, @end) { return true }
  match @act {
    :recused | :abstained => rest[0].text != "none"
    // The full stop of "Ford N. Passed" ends no sentence, since it may be an initial's.
    :aye | :no => @says_voted or after_vote.begin(rest) or words[@end - 1].written is "Y." | "N."
    else => rooms.begin(rest)
      or circumstances.begin(rest)
      or time_at(words, @end) is not none
      or (@act == :left and rest[0].text == "to")
  }
}

// Whether a comma, a bracket or the like comes just before `at`, or nothing comes after.
pub fn ends_part(words: [Word], at: Size) -> Bool {
  at == 0
    or at == words.size
    or words[at - 1].ends_phrase
    or words[at - 1].closes_bracket()
    or words[at].opens_bracket()
}
