// The floor of the meeting: which motions are pending at each moment, and which one a vote decides.
import json { Json }
import ./division { Margin }
import ./outcome { Outcome }

// A clause of the notes. Both numbers count from 0.
pub data Place { line: Int, clause: Int }
pub Place is Json

// For words that are read apart from the notes, and for a place that's still to be given.
pub const nowhere = Place { line: 0, clause: 0 }

pub fn Place.is_before(self, other: Place) -> Bool {
  @line < other.line or (@line == other.line and @clause < other.clause)
}

pub table Purpose | label: Str          | is_main: Bool {
  main            | "Main motion"       | true
  bundle          | "Bundle"            | true
  // One motion on several items that had all been pulled from an earlier bundle.
  regrouped       | "Pulled items"      | true
  amendment       | "Amendment"         | false
  delay           | "Motion to put off" | false
  reopening       | "Motion to reopen"  | false
  procedure       | "Procedural motion" | false
}

pub data Motion {
  // A motion keeps its id when it's reconsidered or taken from the table.
  id: Int,
  purpose: Purpose,
  // What a main motion or a delay would do to its items.
  aim: Outcome = :approved,
  // Positions in the list of items.
  items: List<Int> = [],
  // The id of the motion that an amendment would change.
  amends: Int? = none,
  wording: Text = "",
  // The notes give only its result, and `wording` quotes that.
  is_implied: Bool = false,
  // The page doesn't know what its words would do.
  is_vague: Bool = false,
  // It picks out each of its items, so any earlier doubt about one of them doesn't touch it.
  is_itemized: Bool = false,
  mover: Text = "",
  seconder: Text = "",
  place: Place = nowhere,
  // Where each of the two spoke. These stay as they were when the motion comes back.
  moved_at: Place = nowhere,
  seconded_at: Place = nowhere,
} where (purpose != :delay and not is_vague) or aim != :approved

pub table Ending | label: Str {
  carried        | "carried"
  failed         | "failed"
  died           | "had no second"
  withdrawn      | "withdrawn"
  // There was a vote, but the notes leave its result or its effect in doubt.
  unclear        | "unclear"
  // The meeting went on, and the notes give no vote.
  unrecorded     | "has no vote"
  // It was ruled out of order, or was pending when its item was put off or withdrawn.
  set_aside      | "set aside"
}

// `about` is the kind of motion that the notes say was voted on, if they say.
pub data Vote { ending: Ending, margin: Margin = :unstated, about: Purpose? = none }

// Nothing is approved without a motion.
pub type Unmoved = Outcome where it is not :approved

// The two things that the motion at `place` may have been on. `mentions` are the clauses that led
// from the one to the other, if it wasn't the motion's own words that did.
pub data Fork { place: Place, discussed: List<Int>, other: List<Int>, mentions: List<Place> = [] }

pub fn Fork.has(self, item: Int) -> Bool { @discussed.has(item) or @other.has(item) }

// Something that happens without changing which motions are pending.
pub type Remark =
  | discussion
  | taken_up(items: List<Int>)
  | settled(item: Int, outcome: Unmoved)
  | pulled(item: Int)
  // The notes say that something was pulled from a bundle, but not what.
  | pulled_unknown
  // The notes name a bundled item by its number, and don't say whether it stayed in.
  | singled_out(item: Int)
  // What this clause moves or settles may be on either of two items. If the fork is at an earlier
  // place, it's on whichever that motion was.
  | in_question(Fork)
  | vetoed(item: Int)
  // A member comes, goes or is recused, or the attendance is taken.
  | attendance
  // A vote that fits no pending motion.
  | stray(Vote)

pub type Event = moved(Motion) | ended(Motion, Vote) | remark(Remark)

// `pending` is what's pending after the event. The main motion is first, and the motion that
// would be voted on next is last.
pub data Moment { place: Place, event: Event, pending: List<Motion> }

spec fn follows(before: [Motion], moment: Moment) -> Bool {
  match moment.event {
    :moved(motion) => moment.pending == before + [motion]
    :ended(motion, _) => before == moment.pending + [motion]
    :remark(_) => moment.pending == before
  }
}

spec fn pending_before(log: [Moment], at: Int) -> [Motion] {
  if 0 < at <= log.size { log[at - 1].pending } else { [] }
}

// Where the moment's motion was made, or else where the moment itself is.
pub fn Moment.origin(self) -> Place {
  if @event is :ended(motion, _) { motion.place } else { @place }
}

pub fn Moment.purpose(self) -> Purpose? {
  if @event is :moved(motion) | :ended(motion, _) { motion.purpose } else { none }
}

// A vote is taken here, even if it fits no motion.
pub fn Moment.is_vote(self) -> Bool {
  @event is :ended(_, vote) | :remark(:stray(vote)) and vote.ending is :carried | :failed | :unclear
}

pub fn Moment.is_passage(self) -> Bool { @event is :ended(_, vote) and vote.ending == :carried }

pub fn Moment.passes_main_motion(self) -> Bool {
  @event is :ended(motion, vote) and vote.ending == :carried and motion.purpose.is_main
}

// The items that the clerk has said the motion at `place` was on. It's empty if she hasn't said.
pub data Pick { place: Place, items: List<Int> }

pub fn picked_at(picks: [Pick], place: Place) -> List<Int>? {
  (try picks.first_where(it => it.place == place and not it.items.is_empty())).items
}

// An amendment follows its main motion, and a motion on procedure is on no item.
pub spec fn is_as_picked(picks: [Pick], motion: Motion) -> Bool {
  motion.purpose is :amendment | :procedure
    or (if picked_at(picks, motion.place) is some(items) { motion.items == items })
}

pub spec fn keeps_to(picks: [Pick], moment: Moment) -> Bool {
  match moment.event {
    :moved(motion) | :ended(motion, _) => is_as_picked(picks, motion)
    :remark(:in_question(_)) => picked_at(picks, moment.place) is none
    :remark(_) => true
  }
}

pub type Floor {
  pub readonly log: List<Moment>,
  pub readonly pending: List<Motion>,
  pub readonly picks: List<Pick>,
}
  // A motion is pending from when it's moved until it ends, and the latest always ends first.
  claim every at in 0..@log.size { follows(pending_before(@log, at), @log[at]) }
  claim @pending == pending_before(@log, @log.size)
  // Once the clerk has said what a motion was on, it's on just that, and isn't in question.
  claim every moment in @log { keeps_to(@picks, moment) }
  claim every motion in @pending { is_as_picked(@picks, motion) }

pub fn Floor.new(picks: [Pick] = []) -> Floor { Floor { log: [], pending: [], picks } }

pub fn Floor.remark(edit self, place: Place, remark: Remark) {
  proved require remark is not :in_question(_) or picked_at(@picks, place) is none

  @log.push(Moment { place, event: :remark(remark), pending: @pending })
}

// Two main motions can't be pending at once, so a new one shows that the notes missed a vote.
pub fn Floor.move(edit self, motion: Motion) {
  proved require is_as_picked(@picks, motion)
  claim @pending == if motion.purpose.is_main { [motion] } else { old @pending + [motion] }
  claim every at in (old @log.size)..@log.size { not @log[at].is_passage() }

  if motion.purpose.is_main { @clear(:unrecorded) }
  @pending.push(motion)
  @log.push(Moment { place: motion.place, event: :moved(motion), pending: @pending })
}

// Ends every pending motion without passing it.
pub fn Floor.clear(edit self, ending: Ending) {
  proved require ending != :carried

  @end_down_to(0, ending)
}

// Gives a vote to the latest pending motion that it could be about, and returns that motion.
pub fn Floor.vote(edit self, place: Place, vote: Vote) -> Motion? {
  spec start = old @log.size
  spec latest = (old @pending).last()
  spec is_on_amendment =
    vote.about == :amendment or (vote.about is none and latest?.purpose == :amendment)

  // A vote on an amendment never passes a main motion.
  claim if is_on_amendment {
    every at in start..@log.size { not @log[at].passes_main_motion() }
  }

  // One vote passes one motion at most.
  claim every at in start..@log.size {
    if @log[at].is_passage() { at == @log.size - 1 }
  }

  // A vote that names no motion decides the latest one, and leaves the others pending.
  claim if vote.about is none and latest is some(motion) {
    result == motion
      and old @pending == @pending + [motion]
      and @log.last()?.event == :ended(motion, vote)
  }

  position = @pending.find_last_where(motion => could_decide(vote, motion)) else {
    @remark(place, :stray(vote))
    return none
  }

  @end_down_to(position + 1, :unrecorded)
  @end_latest(place, vote)
}

fn could_decide(vote: Vote, motion: Motion) -> Bool {
  about = vote.about else return true
  about == motion.purpose or (about.is_main and motion.purpose.is_main)
}

// The notes don't say where these ended, so they end with the last thing that was noted.
fn Floor.end_down_to(edit self, size: Size, ending: Ending) {
  proved require size <= @pending.size and ending != :carried
  claim @pending == (old @pending)[..size]
  claim @log.size >= old @log.size
  claim every at in (old @log.size)..@log.size { not @log[at].is_passage() }

  while @pending.size > size { _ = @end_latest(@log[@log.size - 1].place, Vote { ending }) }
}

fn Floor.end_latest(edit self, place: Place, vote: Vote) -> Motion {
  proved require not @pending.is_empty()

  motion = @pending.pop() else panic("nothing is pending")
  @log.push(Moment { place, event: :ended(motion, vote), pending: @pending })
  motion
}
