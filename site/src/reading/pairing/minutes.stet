// Follows the notes from top to bottom, pairing each motion and vote with its item.
import ../../rules/clerk_answers { Answer, Choice, Mark, choice_in, picks_in }
import ../../rules/division { Margin }
import ../../rules/floor {
  Ending, Floor, Fork, Moment, Motion, Place, Purpose, Vote, nowhere, picked_at,
}
import ../../rules/item_keys { title_for_line, unlisted_key }
import ../../rules/outcome { Outcome }
import ../../rules/standing
import ../agenda/agenda { Item, formalities, stages }
import ../agenda/roster { Roster }
import ../clauses/notes { is_bare_loss, read_notes }
import ../clauses/statement { Proposal, Statement, changing, delaying, proposing }
import ../members/placing { Context, Placed, place_deeds }
import ../motions/conditions { begins_condition }
import ../motions/intent {
  Intent, begins_with_agenda, changes_agenda, deliberation, implied_approval, instead_of_approval,
  intent_of, intent_of_subject, reordering, turns_around,
}
import ../motions/misgivings { find_misgiving }
import ../motions/mover_names { has_name }
import ../motions/mover_pairs { find_pair, may_be_wording }
import ../motions/pulls { Pull, find_pull, words_of_leaving }
import ../motions/sidetracks { name_size }
import ../votes/results {
  Result, amendment_words, as_amended, earlier_meeting, hearsay, main_words, vote_talk,
}
import ../votes/voter_names { roll_call }
import ../votes/votes_by_list { Counted }
import ../votes/written_counts { find_tally }
import ../words/keywords { keywords }
import ../words/words {
  Phrases, Word, capitalized, first_phrase, starts_with_number, words_of, written,
}
import ./index { Index, Naming }

part minutes/topics
part minutes/mentions
part minutes/agenda_changes
part minutes/bundles
part minutes/calendars
part minutes/doubts
part minutes/old_answers
part minutes/motions
part minutes/wordless
part minutes/subjects
part minutes/formalities
part minutes/conditions
part minutes/results
part minutes/voter_lists
part minutes/votes
part minutes/vetoes
part minutes/members

// A motion that fits nothing on the agenda. It's followed as an item of its own.
pub data Unlisted { item: Int, place: Place, guess: Int? }

// `items` has the agenda's items, and then one for each unlisted motion.
pub data Minutes { items: List<Item>, unlisted: List<Unlisted>, floor: Floor, deeds: List<Placed> }

// All that's known of the meeting so far. Each group of fields is declared in the part that's
// about it, and any part may read it.
type Reader {
  index: Index,
  clerk: Clerk,
  floor: Floor,
  clause: Clause = Clause {},
  topic: Topic = Topic {},
  discussion: Discussion = Discussion {},
  unlisted: UnlistedSoFar = UnlistedSoFar {},
  wordless: Wordless = Wordless {},
  lists: VoterLists = VoterLists {},
  // An item of each consent calendar that the notes have had a word of, such as "water".
  hinted: List<Int> = [],
  // The id of a main motion that's pending only because its item was reopened.
  revived: Int? = none,
  // Where the meeting was at each clause that tells of a member.
  contexts: Map<Place, Context> = Map(),
}

// What the clerk has said about her notes.
data Clerk {
  marks: List<Mark>,
  answers: List<Answer>,
  // The clauses that her answers show to have been only mentions.
  asides: List<Place> = [],
}

// The clause that's being read. None of this outlasts it.
data Clause {
  place: Place = nowhere,
  // What the clerk has said of its motion.
  choice: Choice? = none,
  // It tells of a change to the agenda that's being approved.
  is_change: Bool = false,
  // It speaks of denying something or putting it off.
  is_misgiving: Bool = false,
}

// How things stood before a clause was acted on. `log_size` is where the clause's moments begin.
data Before { log_size: Size, stage: AgendaStage, business: List<Int> }

pub fn follow(
  items: [Item],
  notes: Str,
  marks: [Mark],
  answers: [Answer] = [],
  heading: [Text] = [],
  roster: Roster = Roster {},
) -> Minutes {
  claim result.floor.picks == picks_in(items, marks)

  picks = picks_in(items, marks)
  var reader = Reader { index: Index(items), clerk: Clerk { marks, answers }, floor: Floor(picks) }
  statements = read_notes(notes, reader.index, heading, roster)
  reader.read_all(statements)

  // A mention has done things, such as end the pending motion, by the time that it's known for one.
  if not reader.clerk.asides.is_empty() {
    reader = Reader { index: Index(items), clerk: reader.clerk, floor: Floor(picks) }
    reader.read_all(statements)
  }

  (log, next_votes) = (reader.floor.log, reader.lists.next_votes)
  deeds = place_deeds(statements, reader.contexts, next_votes, log, reader.index)
  Minutes {
    items: reader.index.items,
    unlisted: reader.unlisted.motions,
    floor: reader.floor,
    deeds,
  }
}

fn Reader.read_all(edit self, statements: [Statement]) {
  for statement in statements {
    if statement.counted is some(counted) and @take_roll(counted, statements) is some(result) {
      @read(statement.with_result(result))
    } else {
      @read_as_meant(statement)
    }
  }

  @floor.clear(:unrecorded)
}

fn Reader.read_as_meant(edit self, statement: Statement) {
  if @has_item_for_mover(statement) { @read(statement.as_remark()) } else { @read(statement) }
}

fn Reader.read(edit self, statement: Statement) {
  @begin_clause(statement)
  before = Before { log_size: @floor.log.size, stage: @agenda_stage(), business: @last_business() }
  @act_on(statement)
  @look_back(statement, before)
  @end_clause(statement)
}

// These are judged before the clause has changed anything.
fn Reader.begin_clause(edit self, statement: Statement) {
  place = statement.place
  @clause = Clause {
    place,
    choice: choice_in(@clerk.marks, place, :motion),
    is_misgiving: @has_misgiving(statement),
  }

  // This needs her choice, since a clause that she has paired is no change.
  @clause.is_change = @is_agenda_change(statement)
  if @picked() == @discussion.items {
    @clerk.asides.extend(@discussion.mentions.map(mention => mention.place))
  }
}

// Makes the clause's motion and takes its vote. The first three cases only look like a new motion
// or its vote, so they're ruled out first.
fn Reader.act_on(edit self, statement: Statement) {
  if @is_attendance(statement) {
    @read_remark(Statement { ..statement, topic: statement.words })
  } else if @clause.is_change and is_item_moved(statement) {
    @read_remark(statement)
  } else if @voted_again(statement) is some(motion) {
    @unsettle(motion, statement.result?.tally?.margin else :unstated)
  } else if statement.proposal is some(proposal) and @is_made(proposal, statement) {
    @read_motion(proposal, statement)
  } else {
    // The clause's own result may be the vote on this amendment.
    if @seconded_change(statement) is some(change) { @move_amendment(change) }
    match statement.result {
      some(result) => @read_result(result, statement)
      none => @read_remark(statement)
    }
  }
}

// Notes what follows from the clause, now that its motion and its vote are in the log.
fn Reader.look_back(edit self, statement: Statement, before: Before) {
  // This is first, since it settles what's under discussion and whether the vote is in question.
  // Misgivings and members go by the one, and vetoes by the other.
  @weigh_turn(statement, before.log_size)
  for item in @vetoed(statement, before.business) { @floor.remark(@clause.place, :vetoed(item)) }
  if @clause.is_misgiving { @note_misgiving(statement, before.log_size) }

  // An old answer is for an item that the doubts have left alone, so it comes after them.
  @note_doubts(statement)
  for item in @moved_from_bundle(statement, before.stage, before.log_size) { @note_doubt(item) }
  @note_earlier_answers(statement)

  // A recusal from a bundle leaves out what has been pulled, so this comes after the pulls.
  @note_members(statement)
}

// These are for later clauses, and mustn't bear on this one.
fn Reader.end_clause(edit self, statement: Statement) {
  @lists.note_talk_of_main(statement)
  @hinted.extend(@index.calendars_hinted(statement.words))

  // Each line gets a moment, so that the page can say what was pending during it.
  if @floor.log.last()?.place.line != @clause.place.line {
    @floor.remark(@clause.place, :discussion)
  }
}

// The item that the clerk has paired with this clause, if it's still on the agenda.
fn Reader.marked_item(self) -> Int? {
  some(:item(key)) = @clause.choice else return none
  @index.items.find_where(item => item.key == key)
}

// The items that the clerk has said this clause's motion was on, if they're still on the agenda.
fn Reader.picked(self) -> List<Int>? {
  if picked_at(@floor.picks, @clause.place) is some(items) { return items }

  // She may have picked an unlisted motion, or a bundle that has since lost an item.
  some(:motion_on(keys)) = @clause.choice else return none
  items =
    keys.filter_map(key => @index.items.find_where(item => item.key == key).map(at => Int(at)))
  if items.is_empty() { none } else { items }
}

// Whether the clause leaves the meeting where it is, whatever it names.
fn Reader.is_aside(self) -> Bool { @clause.is_change or @clerk.asides.has(@clause.place) }

fn Reader.current(self) -> Int? {
  if @topic.items is [item] { item } else { none }
}

fn Reader.main_motion(self) -> read Motion? {
  @floor.pending.first_where(motion => motion.purpose.is_main)
}
