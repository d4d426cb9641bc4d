// One entry for a consent calendar, in place of the rows that would repeat it.
part of summary

pub fn can_group(review: Review) -> Bool { review.items.count(item => item.is_consent()) >= 2 }

// What the table and the copied text both show.
pub fn entries(review: Review, is_grouped: Bool) -> List<Action> {
  claim if not is_grouped { result == actions(review) }

  // Every item is shown just once, by its own row or under an entry.
  claim every item in 0..review.items.size { result.count(entry => shows(entry, item)) == 1 }
  claim every entry in result {
    if entry.listed.is_empty() { actions(review).has(entry) } else { is_entry_of(review, entry) }
  }

  rows = actions(review)
  if not is_grouped { return rows }
  var shown = List<Action>(), begun = List<Calendar>(), listed = List<Int>()
  for item, row in rows {
    invariant every other in 0..rows.size {
      shown.count(entry => shows(entry, other))
        == if other < item or listed.has(other) { 1 } else { 0 }
    }

    // An item hasn't been shown until its calendar has begun.
    invariant every other in 0..rows.size {
      if (other < item or listed.has(other)) and review.items[other].calendar is some(calendar) {
        begun.has(calendar)
      }
    }

    if review.items[item].calendar is some(calendar) and not begun.has(calendar) {
      begun.push(calendar)
      if entry_for(review, rows, calendar) is some(entry) {
        listed.extend(entry.listed.map(it => it.item))
        shown.push(entry)
      }
    }

    if not listed.has(item) { shown.push(row) }
  }

  shown
}

spec fn shows(entry: Action, item: Int) -> Bool {
  if entry.listed.is_empty() { entry.item == item } else { entry.listed.any(it => it.item == item) }
}

// Each item that it lists is on the calendar that it names, and has its outcome, movers, count and
// voters. None was pulled, unless a motion put it off.
spec fn is_entry_of(review: Review, entry: Action) -> Bool {
  every it in entry.listed {
    0 <= it.item < review.items.size
      and review.items[it.item].calendar is some(calendar)
      and (entry.number == calendar.number and entry.title == calendar.title)
      and says_the_same(entry, it, actions(review)[it.item])
      and (was_put_off(review, it.item) or not was_pulled(review, it.item))
  }
}

spec fn says_the_same(entry: Action, listed: Listed, row: Action) -> Bool {
  listed.number == row.number
    and listed.title == row.title
    and entry.outcome == row.outcome
    and entry.movers == row.movers
    and entry.vote == row.vote
    and entry.voters == row.voters
}

spec fn was_put_off(review: Review, item: Int) -> Bool {
  review.fates[item] is :by_notes(outcome, at)
    and outcome != :approved
    and review.log[at].event is :ended(motion, _)
    and motion.purpose == :delay
}

spec fn was_pulled(review: Review, item: Int) -> Bool {
  any moment in review.log { moment.event == :remark(:pulled(item)) }
}

// Two items can share an entry only if all of this is the same. `vote_at` is the moment of the
// vote, since two votes may have the same movers and count.
data Decision { vote_at: Int?, outcome: Text, detail: Text, movers: Text, vote: Text, voters: Text }

fn decision_of(review: Review, row: Action) -> Decision {
  claim result.outcome == row.outcome and result.movers == row.movers
  claim result.vote == row.vote and result.voters == row.voters

  parts = row.detail.split_text(in_a_bundle).map(part => part.trim())
  Decision {
    vote_at: vote_on(review, row.item),
    outcome: row.outcome,
    detail: parts.filter(part => part != "").join(" "),
    movers: row.movers,
    vote: row.vote,
    voters: row.voters,
  }
}

fn vote_on(review: Review, item: Int) -> Int? {
  :by_notes(_, at) = review.fates[item] else return none
  if review.log[at].event is :ended(_, _) { at } else { none }
}

fn entry_for(review: Review, rows: [Action], calendar: Calendar) -> Action? {
  proved require rows == actions(review)
  claim if result is some(entry) {
    not entry.listed.is_empty()
      and is_entry_of(review, entry)
      and every it in entry.listed { review.items[it.item].calendar == calendar }
  }

  items =
    List.filled_by(rows.size, item => item).filter(item => review.items[item].calendar == calendar)
  decisions = items
    .filter(item => may_be_listed(review, item))
    .map(item => (item, decision_of(review, rows[item])))
  shared = try calendars_decision(review, items, decisions)
  listed = decisions
    .filter(((_, decision)) => decision == shared)
    .map(((item, _)) => Listed { item, number: rows[item].number, title: rows[item].title })
  prove every pair in decisions {
    0 <= pair.0 < rows.size
      and review.items[pair.0].calendar == calendar
      and may_be_listed(review, pair.0)
      and pair.1 == decision_of(review, rows[pair.0])
  }

  Action {
    item: (try listed.first()).item,
    number: calendar.number,
    title: calendar.title,
    outcome: shared.outcome,
    detail: shared.detail,
    movers: shared.movers,
    vote: shared.vote,
    voters: shared.voters,
    listed,
  }
}

// A pulled item would seem to have had the calendar's vote, which it has only if that put it off.
fn may_be_listed(review: Review, item: Int) -> Bool {
  claim if result { was_put_off(review, item) or not was_pulled(review, item) }

  is_put_off = vote_on(review, item) is some(at) and review.log[at].purpose() == :delay
  is_put_off or pulls_of(review, item).is_empty()
}

fn pulls_of(review: Review, item: Int) -> List<Place> {
  review.log.filter(moment => moment.event == :remark(:pulled(item))).map(moment => moment.place)
}

// What was done with the most of the calendar's items. Of the rows that one vote gave, it takes
// those on which the fewest members stood apart, and then the commonest and the earliest.
fn calendars_decision(review: Review, items: [Int], decisions: [(Int, Decision)]) -> Decision? {
  ranks = decisions.filter_map(((item, decision)) => {
    sharing = decisions.count(((_, other)) => other == decision)
    reach = try reach_of(review, items, item, sharing)
    sides = division_on(review, item)?.sides else []
    apart = sides.count(side => side is :no | :abstained | :recused)
    ((reach, -apart, sharing, -item), copy decision)
  })

  (try ranks.max_by(((rank, _)) => rank)).1
}

// How many of the calendar's items were dealt with as this one was. It's none if that wasn't the
// calendar's own decision.
fn reach_of(review: Review, items: [Int], item: Int, sharing: Int) -> Int? {
  var reach = sharing, least = items.size / 2 + 1
  if vote_on(review, item) is some(at) and review.log[at].event is :ended(motion, _) {
    // A motion to put off some of the items pulls them itself.
    if pulls_of(review, item).any(place => place != motion.place) { return none }
    reach = items.count(it => motion.items.has(it))
    if motion.purpose == :bundle { least = 2 }
  }

  if reach >= max(least, 2) { reach } else { none }
}
