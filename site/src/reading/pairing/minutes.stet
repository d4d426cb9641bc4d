// Follows the notes from top to bottom, pairing each motion and vote with its item.
import ../../rules/clerk_answers { Answer, Choice, Mark, choice_in, picks_in }
import ../../rules/floor {
  Ending, Floor, Fork, Moment, Motion, Place, Purpose, Vote, nowhere, picked_at,
}
import ../../rules/outcome { Outcome }
import ../../rules/standing
import ../agenda/agenda { Item, formalities, stages }
import ../agenda/roster { Roster }
import ../clauses/notes { is_bare_loss, read_notes }
import ../clauses/statement { Proposal, Statement, changing, delaying, proposing }
import ../members/placing { Context, Placed, place_deeds }
import ../motions/conditions { begins_condition }
import ../motions/intent {
  Intent, begins_with_agenda, changes_agenda, deliberation, implied_approval, instead_of_approval,
  intent_of, intent_of_subject, reordering, turns_around,
}
import ../motions/misgivings { find_misgiving }
import ../motions/mover_names { has_name }
import ../motions/mover_pairs { find_pair, may_be_wording }
import ../motions/pulls { Pull, find_pull, words_of_leaving }
import ../motions/sidetracks { name_size }
import ../votes/results {
  Result, amendment_words, as_amended, earlier_meeting, hearsay, main_words, vote_talk,
}
import ../votes/voter_names { roll_call }
import ../votes/votes_by_list { Counted }
import ../votes/written_counts { find_tally }
import ../words/keywords { keywords }
import ../words/words {
  Phrases, Word, capitalized, first_phrase, starts_with_number, words_of, written,
}
import ./index { Index, Naming }

part minutes/topics
part minutes/mentions
part minutes/agenda_changes
part minutes/bundles
part minutes/calendars
part minutes/doubts
part minutes/motions
part minutes/wordless
part minutes/subjects
part minutes/formalities
part minutes/conditions
part minutes/results
part minutes/voter_lists
part minutes/votes
part minutes/vetoes
part minutes/members

// A motion that fits nothing on the agenda. It's followed as an item of its own.
pub data Unlisted { item: Int, place: Place, guess: Int? }

// `items` has the agenda's items, and then one for each unlisted motion.
pub data Minutes { items: List<Item>, unlisted: List<Unlisted>, floor: Floor, deeds: List<Placed> }

type Reader {
  index: Index,
  marks: List<Mark>,
  answers: List<Answer>,
  floor: Floor,
  unlisted: List<Unlisted> = [],
  // Those of the unlisted items that were kept from a formality.
  raised: List<Int> = [],
  // The clause that's being read.
  place: Place = nowhere,
  // What the clerk has said of that clause's motion.
  choice: Choice? = none,
  // The items that a motion is on if it names none, and the last single item that was.
  topic: List<Int> = [],
  last_item: Int? = none,
  // The size of the log when the notes last gave the topic a heading, or 0 if they haven't.
  headed_at: Int = 0,
  // The items that the notes last plainly turned to. They differ from the topic while they have no
  // outcome, if `mentions` or the motion at `fork` have led away from them.
  discussed: List<Int> = [],
  mentions: List<Mention> = [],
  fork: Fork? = none,
  // The clauses that the clerk's answers show to have been only mentions.
  asides: List<Place> = [],
  // The clause that's being read tells of a change to the agenda that's being approved.
  is_change: Bool = false,
  // A heading in the notes that names no item. It gives a title to the motion that follows.
  heading: Text = "",
  // An item of each consent calendar that the notes have had a word of, such as "water".
  hinted: List<Int> = [],
  // The id of a main motion that's pending only because its item was reopened.
  revived: Int? = none,
  // The ids of the motions that would approve only because they have no words.
  wordless: List<Int> = [],
  // The clauses so far that cast doubt on such a motion, and whether this one does.
  misgivings: List<Misgiving> = [],
  is_misgiving: Bool = false,
  // The clause before this one and any lists spoke of the main motion, and gave no vote.
  is_on_main: Bool = false,
  // Which vote of the meeting the latest roll belongs to, counting from 1.
  listed_vote: Int = 0,
  // Where that roll's verdict is, if that comes after its lists, and what they come to.
  awaited: (Place, Result)? = none,
  // Where each roll begins that isn't part of the vote before it.
  next_votes: List<Place> = [],
  // Where the meeting was at each clause that tells of a member.
  contexts: Map<Place, Context> = Map(),
}

pub fn follow(
  items: [Item],
  notes: Str,
  marks: [Mark],
  answers: [Answer] = [],
  heading: [Text] = [],
  roster: Roster = Roster {},
) -> Minutes {
  claim result.floor.picks == picks_in(items, marks)

  picks = picks_in(items, marks)
  var reader = Reader { index: Index(items), marks, answers, floor: Floor(picks) }
  statements = read_notes(notes, reader.index, heading, roster)
  reader.read_all(statements)

  // A mention has done things, such as end the pending motion, by the time that it's known for one.
  if not reader.asides.is_empty() {
    reader = Reader {
      index: Index(items),
      marks,
      answers,
      floor: Floor(picks),
      asides: reader.asides,
    }

    reader.read_all(statements)
  }

  deeds =
    place_deeds(statements, reader.contexts, reader.next_votes, reader.floor.log, reader.index)
  Minutes { items: reader.index.items, unlisted: reader.unlisted, floor: reader.floor, deeds }
}

fn Reader.read_all(edit self, statements: [Statement]) {
  for statement in statements {
    if statement.counted is some(counted) and @take_roll(counted, statements) is some(result) {
      @read(statement.with_result(result))
    } else {
      @read_as_meant(statement)
    }
  }

  @floor.clear(:unrecorded)
}

fn Reader.read_as_meant(edit self, statement: Statement) {
  if @has_item_for_mover(statement) { @read(statement.as_remark()) } else { @read(statement) }
}

fn Reader.read(edit self, statement: Statement) {
  @place = statement.place
  @choice = choice_in(@marks, @place, :motion)
  @is_change = @is_agenda_change(statement)
  @is_misgiving = @has_misgiving(statement)
  if @picked() == @discussed { @asides.extend(@mentions.map(mention => mention.place)) }
  since = @floor.log.size
  stage = @agenda_stage()
  business = @last_business()
  if @is_attendance(statement) {
    @read_remark(Statement { ..statement, topic: statement.words })
  } else if @is_change and is_item_moved(statement) {
    @read_remark(statement)
  } else if @voted_again(statement) is some(motion) {
    @unsettle(motion, statement.result?.tally?.text else "")
  } else if statement.proposal is some(proposal) and @is_made(proposal, statement) {
    @read_motion(proposal, statement)
  } else {
    if @seconded_change(statement) is some(change) { @move_amendment(change) }
    match statement.result {
      some(result) => @read_result(result, statement)
      none => @read_remark(statement)
    }
  }

  is_listing = @is_on_main and (statement.poll is not none or statement.listing.is_firm())
  @is_on_main = statement.result is none and (is_listing or main_words.are_in(statement.words))
  @weigh_turn(statement, since)
  for item in @vetoed(statement, business) { @floor.remark(@place, :vetoed(item)) }
  if @is_misgiving { @note_misgiving(statement, since) }
  @note_doubts(statement)
  for item in @moved_from_bundle(statement, stage, since) { @note_doubt(item) }
  @note_earlier_answers(statement)
  @note_members(statement)
  @hinted.extend(@index.calendars_hinted(statement.words))

  // Each line gets a moment, so that the page can say what was pending during it.
  if @floor.log.last()?.place.line != @place.line { @floor.remark(@place, :discussion) }
}

// The item that the clerk has paired with this clause, if it's still on the agenda.
fn Reader.marked_item(self) -> Int? {
  some(:item(key)) = @choice else return none
  @index.items.find_where(item => item.key == key)
}

// The items that the clerk has said this clause's motion was on, if they're still on the agenda.
fn Reader.picked(self) -> List<Int>? {
  if picked_at(@floor.picks, @place) is some(items) { return items }

  // She may have picked an unlisted motion, or a bundle that has since lost an item.
  some(:motion_on(keys)) = @choice else return none
  items =
    keys.filter_map(key => @index.items.find_where(item => item.key == key).map(at => Int(at)))
  if items.is_empty() { none } else { items }
}

// Whether the clause leaves the meeting where it is, whatever it names.
fn Reader.is_aside(self) -> Bool { @is_change or @asides.has(@place) }

fn Reader.current(self) -> Int? {
  if @topic is [item] { item } else { none }
}

fn Reader.main_motion(self) -> read Motion? {
  @floor.pending.first_where(motion => motion.purpose.is_main)
}
