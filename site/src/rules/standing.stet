// Where an item stands once the whole meeting has been followed.
import ./floor { Moment, Motion, Place, Remark, Vote }
import ./outcome { Outcome }

part standing/decisions

// Why an item has no outcome. A later case says more than an earlier one, and replaces it.
pub table Gap   | reason: Str {
  unmentioned   | "The notes never mention it."
  undecided     | "It came up, but the notes don't say how it ended."
  pulled        | "It was pulled from the bundle, so the bundle's vote doesn't count for it."
  only_amended  | "An amendment passed, but that doesn't pass the main motion."
  reopened      | "It was reopened, and the notes have no new vote."
  no_vote       | "It was moved, but the notes have no vote on the main motion."
  unclear_vote  | "The notes don't make clear what its vote decided."
  in_question   | "The notes don't show whether a motion was on it or on another item."
  singled_out   | "The notes single it out, and don't say whether it stayed in the bundle."
  maybe_pulled  | "Something was pulled from its bundle, and the notes don't say what."
  moved_again   | "It was decided, and then came up again with no clear vote."
  conflict      | "The notes give it two outcomes that disagree."
  vetoed        | "It passed, and was then vetoed."
  vote_falls    | "Its vote can't stand."
  notes_changed | "The notes now disagree with the outcome that you recorded."
}

// `at` is the moment that gave the outcome.
pub type Standing = decided(outcome: Outcome, at: Int) | open(Gap)

pub fn Standing.outcome(self) -> Outcome? {
  if self is :decided(outcome, _) { outcome } else { none }
}

// What one moment does to one item.
type Effect =
  | nothing
  | hint(Gap)      // It explains an open item, and leaves a decided one alone.
  | unsettle(Gap)  // It opens even a decided item.
  | oppose         // It decides nothing, but an approval can't stand beside it.
  | veto           // It opens an item that has passed.
  | hear(Outcome)  // It deals with the item in passing, with no vote.
  | decide(Outcome)

pub fn standing_of(log: [Moment], item: Int) -> Standing {
  // An item is approved only by a vote that passed a main motion to approve it.
  claim if result is :decided(:approved, at) {
    0 <= at < log.size
      and log[at].event is :ended(motion, vote)
      and vote.ending == :carried
      and motion.purpose.is_main
      and motion.aim == :approved
      and motion.items.has(item)
  }

  // No outcome at all comes from a vote on an amendment.
  claim if result is :decided(_, at) {
    0 <= at < log.size and (if log[at].event is :ended(motion, _) { motion.purpose != :amendment })
  }

  // A bundle's vote never decides an item that was pulled, whether before the vote or after it.
  // A motion that regroups pulled items counts only if it was moved after every pull.
  claim if result is :decided(_, at) and log[at].event is :ended(motion, _) {
    every other in 0..log.size {
      if log[other].event == :remark(:pulled(item)) {
        motion.purpose != :bundle
          and (motion.purpose != :regrouped
            or any later in other..at { log[later].event == :moved(motion) })
      }
    }
  }

  // Nor does it decide one that may have been pulled, unless it picked that item out afterwards.
  claim if result is :decided(_, at)
      and log[at].event is :ended(motion, _)
      and motion.purpose is :bundle | :regrouped {
    every other in 0..log.size {
      if log[other].event == :remark(:singled_out(item)) {
        motion.is_itemized and any later in other..at { log[later].event == :moved(motion) }
      }
    }
  }

  // A motion decides no item while it's in question which item it was on.
  claim if result is :decided(_, at) {
    every moment in log {
      if moment.event is :remark(:in_question(_)) { moment.place != log[at].origin() }
    }
  }

  // An item that was passed on its own, and otherwise only discussed, gets what was moved.
  claim every at in 0..log.size {
    if log[at].event is :ended(motion, vote)
        and vote.ending == :carried
        and motion.purpose == :main
        and motion.items.has(item)
        and is_only_decision(log, at, item) {
      result == :decided(motion.aim, at)
    }
  }

  // An outcome is the item's own: a vote on it gave it, or the notes settled it so.
  claim if result is :decided(outcome, at) { decision_at(log, at, item) == outcome }

  // A motion that carries decides each item that stayed in it, if it has the last word. So a bundle
  // approves its items, and a motion to postpone, table or refer puts its item off. Whatever came
  // before the item was reopened makes no difference.
  claim every at in 0..log.size {
    every from in 0..=at {
      if carries_for(log, at, item) is some(motion) and is_last_word(log, from, at, item) {
        result == :decided(motion.aim, at)
      }
    }
  }

  // A different decision after a final one leaves the item unresolved, unless it was reopened.
  claim every first in 0..log.size {
    every second in first..log.size {
      if are_at_odds(log, first, second, item) {
        result is :open(:conflict | :moved_again | :vetoed)
      }
    }
  }

  // No outcome outlasts the item's reopening.
  claim if result is :decided(_, at) {
    every later in at..log.size { not reopens(log, later, item) }
  }

  // No approval outlasts its veto.
  claim if result is :decided(:approved, at) {
    every later in at..log.size { log[later].event != :remark(:vetoed(item)) }
  }

  var standing = Standing.open(:unmentioned)
  for size in 0..log.size {
    invariant every at in 0..log.size {
      if is_only_passage(log, at, item) is some(motion) {
        if at < size {
          standing == :decided(motion.aim, at)
        } else {
          standing is :open(_) and gives_way(standing)
        }
      }
    }

    invariant every at in 0..log.size {
      every from in 0..=min(at, size) {
        if carries_for(log, at, item) is some(motion) and is_last_word(log, from, at, item) {
          if at < size { standing == :decided(motion.aim, at) } else { gives_way(standing) }
        }
      }
    }

    invariant every first in 0..size {
      every second in first..log.size {
        if are_at_odds(log, first, second, item) {
          standing is :open(:conflict | :moved_again | :vetoed)
            or (size <= second
              and standing.outcome() == decision_at(log, first, item)
              and not is_vague(log, standing))
        }
      }
    }

    standing = standing_after(log, size, item, standing)
  }

  standing
}

fn standing_after(log: [Moment], at: Int, item: Int, standing: Standing) -> Standing {
  match effect_at(log, at, item) {
    :nothing => standing
    // An item that was only noted still has to be asked about.
    :hint(:singled_out) if standing.outcome()?.weight == :passing => :open(:singled_out)
    :hint(:in_question) if is_only_heard(log, standing) => :open(:in_question)
    :hint(gap) => with_hint(standing, gap)
    // Only reopening an item frees it from a final decision, or from a conflict.
    :unsettle(:reopened) => :open(:reopened)
    :unsettle(_) if standing is :open(:moved_again | :conflict | :vetoed) => standing
    :unsettle(_) if standing.outcome()?.weight == :final => :open(:moved_again)
    :unsettle(gap) => :open(gap)
    :oppose => if standing.outcome() == :approved { :open(:conflict) } else { standing }
    :veto => if standing.outcome() is some(:approved | :resolved) {
      :open(:vetoed)
    } else {
      standing
    }
    // Hearing an item again doesn't make up for a vote that's missing.
    :hear(_) if standing is :open(gap) and Int(gap) >= Int(Gap.only_amended) => standing
    // A motion that wasn't understood can't be said to disagree with an approval.
    :decide(:approved) if is_vague(log, standing) => :decided(:approved, at)
    // Nor does it take the place of one that was.
    :decide(:resolved)
      if standing is :decided(:resolved, _)
        and is_vague(log, :decided(:resolved, at))
        and not is_vague(log, standing) => standing
    :hear(outcome) | :decide(outcome) => with_outcome(standing, outcome, at)
  }
}

// Apart from the moment `at`, nothing ends a motion on the item, unless that's an amendment, and
// nothing vetoes it or settles it without a motion. Nor is it in question which item that motion
// was on.
spec fn is_only_decision(log: [Moment], at: Int, item: Int) -> Bool {
  every other in 0..log.size {
    other == at or match log[other].event {
      :ended(motion, _) => motion.purpose == :amendment or not motion.items.has(item)
      :remark(:settled(settled, _)) => settled != item
      :remark(:vetoed(named)) => named != item
      :remark(:in_question(_)) => log[other].place != log[at].origin()
      else => true
    }
  }
}

fn is_vague(log: [Moment], standing: Standing) -> Bool {
  standing is :decided(:resolved, at) and log[at].event is :ended(motion, _) and motion.is_vague
}

fn is_only_heard(log: [Moment], standing: Standing) -> Bool {
  standing is :decided(:noted, at) and log[at].event is :remark(_)
}

fn with_hint(standing: Standing, gap: Gap) -> Standing {
  if standing is :open(known) and Int(gap) > Int(known) { :open(gap) } else { standing }
}

fn with_outcome(standing: Standing, outcome: Outcome, at: Int) -> Standing {
  match standing {
    :open(:moved_again | :conflict | :vetoed) => standing
    :open(_) => :decided(outcome, at)
    :decided(earlier, _) => match second_outcome(earlier, outcome) {
      :replaces => :decided(outcome, at)
      :yields => standing
      :conflicts => :open(:conflict)
    }
  }
}

type Precedence = replaces | yields | conflicts

fn second_outcome(earlier: Outcome, later: Outcome) -> Precedence {
  if earlier.weight == :final and later.weight == :final {
    return if earlier == later { :replaces } else { :conflicts }
  }

  if Int(later.weight) >= Int(earlier.weight) { return :replaces }
  if later.weight == :passing { :yields } else { :conflicts }
}

// Whether the notes leave it open which item the clause at `place` is on.
pub fn is_in_question(log: [Moment], place: Place) -> Bool {
  log.any(moment => moment.place == place and moment.event is :remark(:in_question(_)))
}

// Whether the moment would give an outcome to the items that it's about.
pub fn is_decisive(moment: Moment) -> Bool {
  match moment.event {
    :ended(motion, vote) => effect_of_vote(motion, vote) is :decide(_)
    :remark(:settled(_, outcome)) => outcome != :noted
    else => false
  }
}

// Whether the moment counts for this item, as a bundle's vote doesn't for one that was held.
pub fn decides(log: [Moment], at: Int, item: Int) -> Bool {
  claim result == (decision_at(log, at, item) is not none)

  effect_at(log, at, item) is :hear(_) | :decide(_)
}

fn effect_at(log: [Moment], at: Int, item: Int) -> Effect {
  claim match result {
    :hear(outcome) | :decide(outcome) => decision_at(log, at, item) == outcome
    else => decision_at(log, at, item) is none
  }

  claim (result == :unsettle(:reopened)) == reopens(log, at, item)
  claim (result == :veto) == (log[at].event == :remark(:vetoed(item)))

  effect = effect_as_read(log, at, item)
  is_void = effect is not :nothing | :hint(_) | :veto and is_in_question(log, log[at].origin())
  if is_void { :nothing } else { effect }
}

fn effect_as_read(log: [Moment], at: Int, item: Int) -> Effect {
  match log[at].event {
    :moved(motion) => if motion.items.has(item) { :hint(:undecided) } else { :nothing }
    :remark(remark) => effect_of_remark(remark, item)
    :ended(motion, vote) => {
      if not motion.items.has(item) or is_pulled_from(log, at, motion, item) { return :nothing }
      if motion.purpose is :bundle | :regrouped
          and log.any(it => it.event == :remark(:pulled_unknown)) {
        return :hint(:maybe_pulled)
      }

      effect = effect_of_vote(motion, vote)
      is_in_doubt = effect is :decide(_) and is_singled_out(log, at, motion, item)
      if is_in_doubt { :hint(:singled_out) } else { effect }
    }
  }
}

fn is_singled_out(log: [Moment], at: Int, motion: Motion, item: Int) -> Bool {
  if motion.purpose is not :bundle | :regrouped { return false }
  from = if motion.is_itemized { when_moved(log, at, motion) } else { 0 }
  log[from..].any(it => it.event == :remark(:singled_out(item)))
}

fn when_moved(log: [Moment], ended_at: Int, motion: Motion) -> Size {
  log[..ended_at].find_last_where(it => it.event is :moved(moved) and moved == motion) else 0
}

// `at` is the moment when the motion ended. Pulled items that are moved again together are a new
// bundle, so only a pull that comes after it was moved takes one out of that.
pub fn is_pulled_from(log: [Moment], at: Int, motion: Motion, item: Int) -> Bool {
  from = match motion.purpose {
    :bundle => 0
    :regrouped => when_moved(log, at, motion)
    else => return false
  }

  log[from..].any(it => it.event == :remark(:pulled(item)))
}

fn effect_of_remark(remark: Remark, item: Int) -> Effect {
  match remark {
    :taken_up(items) if items.has(item) => :hint(:undecided)
    :singled_out(named) if named == item => :hint(:undecided)
    :in_question(fork) if fork.has(item) => :hint(:in_question)
    :pulled(named) if named == item => :hint(:pulled)
    :vetoed(named) if named == item => :veto
    :settled(named, outcome) if named == item => {
      if outcome.weight == :passing { :hear(outcome) } else { :decide(outcome) }
    }
    else => :nothing
  }
}

fn effect_of_vote(motion: Motion, vote: Vote) -> Effect {
  match (motion.purpose, vote.ending) {
    (:procedure, _) => :nothing
    (:amendment, :carried) if motion.items.size == 1 => :hint(:only_amended)
    (:amendment, _) => :nothing
    (_, :unclear) => :unsettle(:unclear_vote)
    (:reopening, :carried) => :unsettle(:reopened)
    (:reopening, _) => :nothing
    (_, :carried) => :decide(motion.aim)
    (:delay, _) => :nothing
    (_, :unrecorded) => :unsettle(:no_vote)
    // When a bundle or a motion to deny fails, nothing has been decided about the item itself.
    (:main, :failed) if motion.aim != :denied => :decide(:failed)
    (:main, :died) if motion.aim != :denied => :decide(:died)
    (:bundle | :regrouped, :failed) if motion.aim == :approved => :oppose
    else => :nothing
  }
}
