// Gives each item its one outcome, and lists what the clerk still has to resolve.
import ../reading/agenda/agenda { Agenda, Item, read_agenda }
import ../reading/members/attendance { attendance_of }
import ../reading/pairing/minutes { Minutes, Unlisted, follow }
import ./clerk_answers { picks_in }
import ./division { Finding }
import ./findings { Council, has_its_movers, is_sound }
import ./floor { Fork, Moment, Place, keeps_to }
import ./meeting { Meeting, Ruling, current_reading }
import ./outcome { Outcome }
import ./standing { Gap, Standing, decision_at, standing_of }

pub type Fate =
  | by_notes(outcome: Outcome, at: Int)
  | by_clerk(outcome: Outcome, note: Text)
  | unresolved(Gap)

pub fn Fate.outcome(self) -> Outcome? {
  match self {
    :by_notes(outcome, _) | :by_clerk(outcome, _) => outcome
    :unresolved(_) => none
  }
}

// Those that have `at` give the moment that raises them.
pub type Question =
  | no_outcome(item: Int)
  | was_it_pulled(item: Int)
  | not_listed(Unlisted)
  | which_item(at: Int)
  | what_was_pulled(at: Int)
  | stray_vote(at: Int)
  | missing_vote(at: Int)
  | nothing_to_amend(at: Int)
  | which_member(place: Place, name: Text, members: List<Int>)
  // A member is recused from, or votes on, an item that the page can't find.
  | which_business(place: Place)

pub type Review {
  pub readonly heading: List<Text>,
  pub readonly council: Council,
  pub readonly items: List<Item>,
  pub readonly unlisted: List<Unlisted>,
  pub readonly log: List<Moment>,
  // For each item, how the vote that would give it its outcome was found.
  pub readonly findings: List<Finding?>,
  pub readonly fates: List<Fate>,
  pub readonly questions: List<Question>,
  // For each clause that's in question, what it may have been on.
  pub readonly forks: Map<Place, Fork>,
}
  // Every item has one outcome, or else it's unresolved and the clerk is asked about it.
  claim @fates.size == @items.size and @findings.size == @items.size
  claim every item, fate in @fates {
    if fate is :unresolved(_) { is_asked(@questions, @log, item) }
  }
  // She's asked whether an item was pulled just when that's why it has no outcome.
  claim every question in @questions {
    if question is :was_it_pulled(item) { @fates.get(item) == :unresolved(:singled_out) }
  }
  claim every item, fate in @fates {
    if fate == :unresolved(:singled_out) { @questions.has(:was_it_pulled(item)) }
  }
  // While she's asked which item a motion was on, no outcome comes from that motion's clause.
  claim every question in @questions {
    if question is :which_item(asked) {
      0 <= asked < @log.size and every fate in @fates {
        if fate is :by_notes(_, at) {
          0 <= at < @log.size and @log[at].origin() != @log[asked].place
        }
      }
    }
  }
  // An outcome that the clerk didn't record herself is the one that the rules of standing give.
  claim every item, fate in @fates {
    if fate is :by_notes(outcome, at) {
      standing_of(@log, item) == :decided(outcome, at) and decision_at(@log, at, item) == outcome
    }
  }
  // Unless she records it, no outcome comes from a vote that had no quorum, and no approval from
  // fewer ayes than the item needs.
  claim every item, fate in @fates {
    if fate is :by_notes(outcome, at) and @council.has_members() and @log[at].is_vote() {
      @findings[item] is some(:stands(division))
        and is_sound(@council, item, @items[item], @log[at].place, outcome, division)
    }
  }
  // No row lists its own mover or seconder as Absent, unless he left after he spoke.
  claim every item, fate in @fates {
    if fate is :by_notes(_, at) and @findings[item] is some(:stands(division)) {
      has_its_movers(@council, @log[at], division)
    }
  }
  // With no Members line, no vote is checked.
  claim @council.has_members() or every finding in @findings { finding is none }

spec fn is_asked(questions: [Question], log: [Moment], item: Int) -> Bool {
  any question in questions {
    question == :no_outcome(item)
      or question == :was_it_pulled(item)
      or (question is :which_item(at) and fork_at(log, at) is some(fork) and fork.has(item))
      or (question is :not_listed(unlisted) and unlisted.item == item)
  }
}

pub fn fork_at(log: [Moment], at: Int) -> Fork? {
  if log.get(at)?.event is some(:remark(:in_question(fork))) { fork } else { none }
}

pub fn Review.new(meeting: Meeting) -> Review {
  // Each item gets what the notes give it, or else what the clerk has recorded.
  claim every item, fate in result.fates {
    fate == fate_of(result.standing(item), meeting.ruling_on(result.items[item].key))
  }

  // Votes are checked against the agenda's own members and quorum.
  claim result.council.roster == read_agenda(meeting.agenda).roster

  // The items that she picks get the motion and its vote, and she isn't asked about it again.
  claim every moment in result.log {
    keeps_to(picks_in(read_agenda(meeting.agenda).items, meeting.marks), moment)
  }

  agenda = read_agenda(meeting.agenda)
  minutes = follow(
    agenda.items, meeting.notes, meeting.marks, meeting.answers, agenda.heading, agenda.roster,
  )
  review_of(agenda, minutes, meeting)
}

fn review_of(agenda: Agenda, minutes: Minutes, meeting: Meeting) -> Review {
  // No item is left out, and the clerk is asked about every unlisted motion that she hasn't added.
  claim result.items == minutes.items and result.log == minutes.floor.log
  claim result.council.roster == agenda.roster
  claim every unlisted in minutes.unlisted {
    meeting.choice_at(unlisted.place) == :added or result.questions.has(:not_listed(unlisted))
  }

  log = minutes.floor.log
  council = Council {
    roster: agenda.roster,
    deeds: minutes.deeds,
    attendance: attendance_of(agenda.roster.members.size, minutes.deeds, log),
  }

  standings = List.filled_by(minutes.items.size, item => standing_of(log, item))
  findings = List.filled_by(minutes.items.size, item => {
    finding_on(council, log, item, minutes.items[item], standings[item])
  })

  waiting = minutes.unlisted.filter(unlisted => meeting.choice_at(unlisted.place) != :added)
  fates = List.filled_by(minutes.items.size, item => {
    fate_of(checked(standings[item], findings[item]), meeting.ruling_on(minutes.items[item].key))
  })

  asked = List.filled_by(log.size, at => at).filter(at => is_fork_open(log, at, fates, meeting))
  var questions = asked.map(at => Question.which_item(at))
    + loose_ends(log, meeting)
    + about_members(council, log, meeting)
    + waiting.map(unlisted => Question.not_listed(unlisted))
  for item, fate in fates {
    awaits_fork = fate == :unresolved(:in_question)
      and asked.any(at => fork_at(log, at) is some(fork) and fork.has(item))
    if fate == :unresolved(:singled_out) {
      questions.push(:was_it_pulled(item))
    } else if fate is :unresolved(_)
        and not awaits_fork
        and not waiting.any(unlisted => unlisted.item == item) {
      questions.push(:no_outcome(item))
    }
  }

  forks = forks_in(log)
  Review {
    heading: agenda.heading,
    council,
    items: minutes.items,
    unlisted: minutes.unlisted,
    log,
    findings,
    fates,
    questions,
    forks,
  }
}

// Where the notes leave the item, once its vote has been checked.
pub fn Review.standing(self, item: Int) -> Standing {
  checked(standing_of(@log, item), @findings[item])
}

fn finding_on(
  council: Council,
  log: [Moment],
  item: Int,
  listed: Item,
  standing: Standing,
) -> Finding? {
  proved require if standing is :decided(outcome, at) { decision_at(log, at, item) == outcome }
  claim council.has_members() or result is none
  claim if standing is :decided(outcome, at) and council.has_members() and log[at].is_vote() {
    result is some(:falls(_))
      or (result is some(:stands(division))
        and is_sound(council, item, listed, log[at].place, outcome, division))
  }

  claim if standing is :decided(_, at) and result is some(:stands(division)) {
    has_its_movers(council, log[at], division)
  }

  :decided(outcome, at) = standing else return none
  council.finding(log, at, item, listed, outcome)
}

fn checked(standing: Standing, finding: Finding?) -> Standing {
  if finding is some(:falls(_)) { :open(:vote_falls) } else { standing }
}

fn forks_in(log: [Moment]) -> Map<Place, Fork> {
  var forks = Map<Place, Fork>()
  for moment in log {
    if moment.event is :remark(:in_question(fork)) { forks[moment.place] = fork }
  }

  forks
}

// A motion that only follows from an earlier one needs no question of its own. Nor does one whose
// items have all had their outcomes recorded by the clerk.
fn is_fork_open(log: [Moment], at: Int, fates: [Fate], meeting: Meeting) -> Bool {
  fork = fork_at(log, at) else return false
  fork.place == log[at].place
    and meeting.choice_at(fork.place) != :aside
    and not (fork.discussed + fork.other).all(item => fates[item] is :by_clerk(_, _))
}

// A ruling stands until the notes change so as to say something else.
fn fate_of(standing: Standing, ruling: Ruling?) -> Fate {
  claim if result is :by_clerk(outcome, _) { ruling?.outcome == outcome }
  claim if ruling is none { result.outcome() == standing.outcome() }
  claim if ruling is some(ruled) {
    result
      == if standing.outcome() == ruled.over or standing.outcome() == ruled.outcome {
        :by_clerk(ruled.outcome, ruled.note)
      } else {
        :unresolved(:notes_changed)
      }
  }

  if ruling is some(ruled) {
    is_standing = standing.outcome() == ruled.over or standing.outcome() == ruled.outcome
    return if is_standing {
      :by_clerk(ruled.outcome, ruled.note)
    } else {
      :unresolved(:notes_changed)
    }
  }

  match standing {
    :decided(outcome, at) => :by_notes(outcome, at)
    :open(gap) => :unresolved(gap)
  }
}

// Keeps the clerk's rulings standing where it's the page's reading that has changed, and not her
// notes. It's for those of the first five releases, and upgrading/upgrade.stet sees to later ones.
pub fn reread(meeting: Meeting) -> Meeting {
  // Her notes, and all that she said about their lines, are kept. So is each outcome and its note.
  claim identical(result, Meeting { ..meeting, rulings: result.rulings })
  claim result.rulings.size == meeting.rulings.size
  claim every at, ruling in meeting.rulings {
    kept = result.rulings[at]
    kept == Ruling { ..ruling, over: kept.over, reading: kept.reading }
      and kept.reading >= current_reading
      and (if ruling.reading >= current_reading { kept == ruling })
  }

  // An outcome that she recorded under an earlier reading still stands, unless she's asked again.
  claim every at, ruling in meeting.rulings {
    if ruling.reading < current_reading and standing_for(Review(meeting), ruling) is some(now) {
      fate_of(now, result.rulings[at])
        == if is_asked_again(ruling, now) {
          :unresolved(:notes_changed)
        } else {
          :by_clerk(ruling.outcome, ruling.note)
        }
    }
  }

  if meeting.rulings.all(ruling => ruling.reading >= current_reading) { return meeting }
  review = Review(meeting)
  rulings = meeting.rulings.map(ruling => renewed(ruling, standing_for(review, ruling)))
  Meeting { ..meeting, rulings }
}

// The notes say something new, and either they gave no outcome before or they contradict an
// approval.
spec fn is_asked_again(ruling: Ruling, now: Standing) -> Bool {
  is_new = now.outcome() != ruling.over and now.outcome() != ruling.outcome
  is_against_approval = match now {
    :decided(outcome, _) => outcome is not :approved | :resolved
    :open(gap) => gap is :pulled | :moved_again | :conflict | :vetoed
  }

  is_new and (ruling.over is none or (ruling.outcome == :approved and is_against_approval))
}

// It's none if the ruling's item is no longer on the agenda.
fn standing_for(review: Review, ruling: Ruling) -> Standing? {
  review.standing(try review.items.find_where(item => item.key == ruling.item_key))
}

fn renewed(ruling: Ruling, standing: Standing?) -> Ruling {
  if ruling.reading >= current_reading { return ruling }
  over = if standing is some(now) and may_be_misread(ruling, now) {
    now.outcome()
  } else {
    ruling.over
  }

  Ruling { ..ruling, over, reading: current_reading }
}

// An earlier reading could give any outcome to the wrong item. But her notes may have changed too,
// so an approval that they now contradict is asked about.
fn may_be_misread(ruling: Ruling, now: Standing) -> Bool {
  ruling.over is not none and not (ruling.outcome == :approved and contradicts_approval(now))
}

pub fn contradicts_approval(now: Standing) -> Bool {
  now is :open(:pulled | :moved_again | :conflict | :vetoed)
    or (now.outcome() is some(outcome) and outcome != :resolved)
}

// The questions that are about a place in the notes, and not about an item.
fn loose_ends(log: [Moment], meeting: Meeting) -> List<Question> {
  claim every question in result { question is not :was_it_pulled(_) | :which_item(_) }

  var questions = List<Question>()
  for at, moment in log {
    question = loose_end_at(log, at) else continue
    place = moment.origin()
    is_left = meeting.choice_at(place, :loose_end) is not none or meeting.choice_at(place) == :aside
    if question is :what_was_pulled(_) or not is_left { questions.push(question) }
  }

  questions
}

// A voter's name that fits two is asked about with its item, if that vote would decide one.
fn about_members(council: Council, log: [Moment], meeting: Meeting) -> List<Question> {
  claim every question in result { question is :which_member(_, _, _) | :which_business(_) }

  var questions = List<Question>()
  for (place, who) in council.named_outside_votes(log) {
    :either(name, members) = who else continue
    question = Question.which_member(place, name, members)
    if meeting.choice_at(place, :loose_end) is none and not questions.has(question) {
      questions.push(question)
    }
  }

  for it in council.deeds {
    question = Question.which_business(it.place)
    is_open = it.is_lost and meeting.choice_at(it.place, :loose_end) is none
    if is_open and not questions.has(question) { questions.push(question) }
  }

  questions
}

fn loose_end_at(log: [Moment], at: Size) -> Question? {
  match log[at].event {
    :remark(:pulled_unknown) => :what_was_pulled(at)
    :remark(:stray(_)) => :stray_vote(at)
    :ended(motion, vote) if motion.purpose is :amendment | :delay | :reopening => {
      if motion.purpose == :amendment and motion.amends is none { return :nothing_to_amend(at) }

      // If the main motion has no vote either, its item is already being asked about.
      is_last_missing =
        log.get(at + 1)?.event is not some(:ended(_, floor.Vote { ending: :unrecorded, .. }))
      if vote.ending is :unrecorded | :unclear and is_last_missing {
        :missing_vote(at)
      } else {
        none
      }
    }
    else => none
  }
}

// The items that the next meeting has to take up. One that's unresolved is kept, to be safe.
pub fn Review.carried_over(self) -> List<Int> {
  claim every item, fate in @fates {
    result.has(item)
      == (fate.outcome() is none | some(:postponed | :tabled | :referred | :not_reached))
  }

  claim every at in 1..result.size { result[at - 1] < result[at] }
  claim every item in result { 0 <= item < @items.size }

  var carried = List<Int>()
  for item, fate in @fates {
    if fate.outcome()?.weight is none | some(:put_off) { carried.push(item) }
  }

  carried
}

pub fn Review.places_singling_out(self, item: Int) -> List<Place> {
  @log.filter(moment => moment.event == :remark(:singled_out(item))).map(moment => moment.place)
}

pub fn Review.is_unlisted(self, item: Int) -> Bool { @unlisted.any(it => it.item == item) }

// What the latest pending motion is on. An amendment or a motion on procedure goes by the one
// that's under it.
pub fn Review.items_on_floor(self, at: Int) -> List<Int> {
  pending = @log[at].pending.filter(motion => motion.amends is none and not motion.items.is_empty())
  latest = pending.last() else return []
  moved_at = @log[..at + 1].find_last_where(it => it.event is :moved(motion) and motion == latest)
  @items_at(moved_at else panic("a pending motion was never moved"))
}

// The items that a moment bears on. A bundle doesn't bear on those that were pulled from it, and a
// motion that's in question bears on both of its candidates.
pub fn Review.items_at(self, at: Int) -> List<Int> {
  moment = @log[at]
  if moment.purpose() is not none and @forks.get(moment.origin()) is some(fork) {
    return Set.of(fork.discussed + fork.other).keys().sorted()
  }

  match moment.event {
    :moved(motion) | :ended(motion, _) => {
      motion.items.filter(item => not standing.is_pulled_from(@log, at + 1, motion, item))
    }
    :remark(:taken_up(items)) => items
    :remark(:settled(item, _) | :pulled(item) | :vetoed(item)) => [item]
    :remark(_) => []
  }
}
