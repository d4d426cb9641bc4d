// The shape of the meeting over time, for the chart. Time is counted in moments.
import ../rules/floor { Ending, Motion }
import ../rules/review { Review }
import ../rules/standing { standing_of }
import ./narration { topics }

// A run of moments that was spent on one item. Items that were dealt with together share the run,
// each with an equal part of it.
pub data Stretch { item: Int, start: F64, end: F64, is_pull: Bool }

pub fn stretches(review: Review) -> List<Stretch> {
  all_topics = topics(review)
  var found = List<Stretch>(), start = 0
  for run in all_topics.chunks_by(items => items) {
    items = run[0]
    share = F64(run.size) / F64(max(items.size, 1))
    is_pull = review.log[start..start + run.size].all(
      moment => moment.event is :remark(:pulled(_) | :discussion | :attendance)
    )
    for place, item in items {
      from = F64(start) + F64(place) * share
      found.push(Stretch { item, start: from, end: from + share, is_pull })
    }

    start += run.size
  }

  found
}

// The time that a motion was pending. `depth` counts the motions under it.
pub data Tenure { motion: Motion, depth: Int, moved_at: Int, ended_at: Int, ending: Ending }

pub fn tenures(review: Review) -> List<Tenure> {
  var found = List<Tenure>(), open = List<Int>()
  for at, moment in review.log {
    match moment.event {
      :moved(_) => open.push(at)
      :ended(motion, vote) => {
        moved_at = open.pop() else panic("a motion ended before it was moved")
        found.push(Tenure { motion, depth: open.size, moved_at, ended_at: at, ending: vote.ending })
      }
      :remark(_) => {}
    }
  }

  found
}

// The first moment at which the most motions were pending.
pub fn most_tangled(review: Review) -> Int? {
  review.log.find_min_by(moment => -moment.pending.size)
}

// The moment that gave an item its outcome, or else the last that bore on it.
pub fn last_word_on(review: Review, item: Int) -> Int? {
  if review.fates[item] is :by_notes(_, at) { return at }
  if review.fates[item] == :unresolved(:vote_falls)
      and standing_of(review.log, item) is :decided(_, at) {
    return at
  }

  for at in reverse 0..review.log.size {
    if review.items_at(at).has(item) { return at }
  }

  none
}

// The line of a vote that can't stand, or the one that has the name that's at fault.
pub fn line_at_fault(review: Review, item: Int) -> Int? {
  moment = review.log[try last_word_on(review, item)]
  vote = moment.place
  some(:falls(flaw)) = review.findings[item] else return none
  if flaw is :absent_movers(mover, _) and moment.event is :ended(motion, _) {
    return (if mover.is_empty() { motion.seconded_at } else { motion.moved_at }).line
  }

  named = review.council.deeds.filter(it => match flaw {
    :not_a_member(name) => it.deed.who == :stranger(name)
    :fits_several(name, members) => it.deed.who == :either(name, members)
    :could_not_vote(member, _) | :not_unanimous(member) | :both_ways(member) =>
      it.deed.who == :member(member) and it.deed.act.is_vote() and it.vote == vote
    else => false
  })

  named.min_by(it => it.vote != vote)?.place.line else vote.line
}
