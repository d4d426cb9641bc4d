// One entry for a consent calendar, in place of the rows that would repeat it.
part of summary

pub fn can_group(review: Review) -> Bool { review.items.count(item => item.is_consent()) >= 2 }

// What the table and the copied text both show.
pub fn entries(review: Review, is_grouped: Bool) -> List<Action> {
  rows = actions(review)
  if not is_grouped { return rows }
  var shown = List<Action>(), begun = List<Calendar>(), listed = List<Int>()
  for item, row in rows {
    if review.items[item].calendar is some(calendar) and not begun.has(calendar) {
      begun.push(calendar)
      if entry_for(review, rows, calendar) is some(entry) {
        listed.extend(entry.listed.map(it => it.item))
        shown.push(entry)
      }
    }

    if not listed.has(item) { shown.push(row) }
  }

  shown
}

// Two items can share an entry only if all of this is the same. `vote_at` is the moment of the
// vote, since two votes may have the same movers and count.
data Decision { vote_at: Int?, outcome: Text, detail: Text, movers: Text, vote: Text, voters: Text }

fn decision_of(review: Review, row: Action) -> Decision {
  parts = row.detail.split_text(in_a_bundle).map(part => part.trim())
  Decision {
    vote_at: vote_on(review, row.item),
    outcome: row.outcome,
    detail: parts.filter(part => part != "").join(" "),
    movers: row.movers,
    vote: row.vote,
    voters: row.voters,
  }
}

fn vote_on(review: Review, item: Int) -> Int? {
  :by_notes(_, at) = review.fates[item] else return none
  if review.log[at].event is :ended(_, _) { at } else { none }
}

fn entry_for(review: Review, rows: [Action], calendar: Calendar) -> Action? {
  items =
    List.filled_by(rows.size, item => item).filter(item => review.items[item].calendar == calendar)
  decisions = items
    .filter(item => may_be_listed(review, item))
    .map(item => (item, decision_of(review, rows[item])))
  shared = try calendars_decision(review, items, decisions)
  listed = decisions
    .filter(((_, decision)) => decision == shared)
    .map(((item, _)) => Listed { item, number: rows[item].number, title: rows[item].title })
  Action {
    item: (try listed.first()).item,
    number: calendar.number,
    title: calendar.title,
    outcome: shared.outcome,
    detail: shared.detail,
    movers: shared.movers,
    vote: shared.vote,
    voters: shared.voters,
    listed,
  }
}

// A pulled item would seem to have had the calendar's vote, which it has only if that put it off.
fn may_be_listed(review: Review, item: Int) -> Bool {
  is_put_off = vote_on(review, item) is some(at) and review.log[at].purpose() == :delay
  is_put_off or pulls_of(review, item).is_empty()
}

fn pulls_of(review: Review, item: Int) -> List<Place> {
  review.log.filter(moment => moment.event == :remark(:pulled(item))).map(moment => moment.place)
}

// What was done with the most of the calendar's items. Of the rows that one vote gave, it takes
// those on which the fewest members stood apart, and then the commonest and the earliest.
fn calendars_decision(review: Review, items: [Int], decisions: [(Int, Decision)]) -> Decision? {
  ranked = decisions.filter_map(((item, decision)) => {
    sharing = decisions.count(((_, other)) => other == decision)
    (reach, is_bundle) = if decision.vote_at is some(at)
        and review.log[at].event is :ended(motion, _) {
      // A motion to put off some of the items pulls them itself.
      if pulls_of(review, item).any(place => place != motion.place) { return none }
      (items.count(it => motion.items.has(it)), motion.purpose == :bundle)
    } else {
      (sharing, false)
    }

    if reach < 2 or not (is_bundle or reach * 2 > items.size) { return none }
    apart = division_on(review, item)?.sides.count(side => side is :no | :abstained | :recused)
    ((reach, -(apart else 0), sharing, -item), copy decision)
  })

  (try ranked.max_by(((rank, _)) => rank)).1
}
