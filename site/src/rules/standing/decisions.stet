// The words in which the claims about an item's standing are stated. None of this is built, and it
// shares no code with what it judges.
part of standing

// What the moment says became of the item, taken by itself.
pub spec fn decision_at(log: [Moment], at: Int, item: Int) -> Outcome? {
  if not is_clear(log, at) { return none }
  match log[at].event {
    :remark(:settled(settled, outcome)) if settled == item => some(outcome)
    :ended(motion, vote) if motion.items.has(item) and stayed_in(log, at, motion, item) => {
      is_lone = motion.purpose == :main and motion.aim != :denied
      match vote.ending {
        :carried if motion.purpose.is_main or motion.purpose == :delay => some(motion.aim)
        :failed if is_lone => some(:failed)
        :died if is_lone => some(:died)
        else => none
      }
    }
    else => none
  }
}

// It isn't in question which item the moment is about.
spec fn is_clear(log: [Moment], at: Int) -> Bool {
  0 <= at < log.size and every moment in log {
    if moment.event is :remark(:in_question(_)) { moment.place != log[at].origin() }
  }
}

// Nothing takes the item out of the motion that ends at `at`, or casts doubt on its being in.
spec fn stayed_in(log: [Moment], at: Int, motion: Motion, item: Int) -> Bool {
  motion.purpose is not :bundle | :regrouped or every other in 0..log.size {
    match log[other].event {
      :remark(:pulled_unknown) => false
      :remark(:pulled(pulled)) if pulled == item =>
        motion.purpose == :regrouped and is_moved_between(log, other, at, motion)
      :remark(:singled_out(named)) if named == item =>
        motion.is_itemized and is_moved_between(log, other, at, motion)
      else => true
    }
  }
}

spec fn is_moved_between(log: [Moment], from: Int, to: Int, motion: Motion) -> Bool {
  any at in from..to { 0 <= at < log.size and log[at].event == :moved(motion) }
}

// A motion to reconsider the item, or to take it from the table, carries here.
spec fn reopens(log: [Moment], at: Int, item: Int) -> Bool {
  is_clear(log, at)
    and log[at].event is :ended(motion, vote)
    and motion.purpose == :reopening
    and vote.ending == :carried
    and motion.items.has(item)
}

// The motion that carries at `at`, if it would finish with the item or put it off.
spec fn carries_for(log: [Moment], at: Int, item: Int) -> Motion? {
  if is_clear(log, at)
      and log[at].event is :ended(motion, vote)
      and vote.ending == :carried
      and motion.purpose is :main | :bundle | :regrouped | :delay
      and motion.aim.weight is :final | :put_off
      and motion.items.has(item)
      and stayed_in(log, at, motion, item) {
    some(motion)
  } else {
    none
  }
}

// `from` is the start of the meeting, or just after the item was reopened. From there on, no other
// motion on the item carries before the one at `at`, and none of substance follows it.
spec fn is_last_word(log: [Moment], from: Int, at: Int, item: Int) -> Bool {
  (from == 0 or reopens(log, from - 1, item)) and every other in from..log.size {
    other == at or is_by_the_way(log, other, item) or (other < at and is_not_carried(log, other))
  }
}

spec fn is_not_carried(log: [Moment], at: Int) -> Bool {
  log.get(at)?.event is some(:ended(_, vote)) and vote.ending != :carried
}

// As an amendment is, or a bundle that the item had left, or a motion to table that was lost.
spec fn is_by_the_way(log: [Moment], at: Int, item: Int) -> Bool {
  match log.get(at)?.event {
    some(:ended(motion, vote)) => not motion.items.has(item)
      or motion.purpose is :amendment | :procedure
      or (motion.purpose == :bundle
        and any moment in log { moment.event == :remark(:pulled(item)) })
      or vote.ending is :withdrawn | :set_aside
      or (not motion.purpose.is_main and vote.ending is :failed | :died | :unrecorded)
    some(:remark(:settled(settled, outcome))) => settled != item or outcome.weight == :passing
    some(:remark(:vetoed(named))) => named != item
    else => true
  }
}

// The first is a final decision, in words that the page knows. The second is a different one, and
// the item is never reopened.
spec fn are_at_odds(log: [Moment], first: Int, second: Int, item: Int) -> Bool {
  decision_at(log, first, item) is some(earlier)
    and earlier.weight == :final
    and not (log[first].event is :ended(motion, _) and motion.is_vague)
    and decision_at(log, second, item) is some(later)
    and later != earlier
    and later.weight != :passing
    and every at in first..log.size { not reopens(log, at, item) }
}

spec fn is_only_passage(log: [Moment], at: Int, item: Int) -> Motion? {
  if 0 <= at < log.size
      and log[at].event is :ended(motion, vote)
      and vote.ending == :carried
      and motion.purpose == :main
      and motion.items.has(item)
      and is_only_decision(log, at, item) {
    some(motion)
  } else {
    none
  }
}

// Any decision that finishes with the item, or puts it off, would take this one's place.
spec fn gives_way(standing: Standing) -> Bool {
  match standing {
    :open(gap) => gap is not :moved_again | :conflict | :vetoed
    :decided(outcome, _) => outcome.weight is :passing | :setback
  }
}
