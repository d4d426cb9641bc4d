// Finds the verdict that may be a roll's, and what the roll comes to if it has none.
part of votes_by_list

const voters = Phrases("those, voting, voted")
const straw_polls = Phrases("straw poll, straw vote")

pub data Counted {
  roll: Roll,
  // The statement with the first result from its start on, unless that goes with other lists.
  verdict: Size?,
  // Words on the main motion come before that, or another vote's lists come in its place.
  is_left_behind: Bool,
  // It's none if the lists may not have every voter.
  result: Result?,
}

pub fn counted_rolls(statements: [Statement], index: Index) -> List<Counted> {
  rolls = rolls_in(statements, index)
  List.filled_by(rolls.size, at => {
    roll = rolls[at]
    next: read Roll? = rolls.get(at + 1)
    is_followed = next?.names_again == true or next?.follows_main == true
    verdict = roll.verdict_in(statements, if is_followed { next } else { none })
    is_left_behind = match verdict {
      some(given) => statements[min(roll.end, given)..given].any(it => turns_to_main(it))
      none => is_followed
    }

    result = roll.result_in(statements[..next?.start else statements.size], index)
    Counted { roll, verdict, is_left_behind, result }
  })
}

// As "Back to the main motion" does, with nothing else to say.
fn turns_to_main(statement: Statement) -> Bool {
  speaks_of_main(statement) and keywords(statement.words).is_empty()
}

// `next` is the roll after it, if that's another vote on the same business. A verdict between two
// rolls goes with the first, unless something shows that it's the second's.
fn Roll.verdict_in(self, statements: [Statement], next: read Roll?) -> Size? {
  for at in @start..(next.map(it => it.start + 1) else statements.size) {
    if at > @start and statements[at].is_new_motion() { return none }
    result = statements[at].result else continue
    below = next else return at
    is_beside = at >= @end
      and not below.follows_main
      and not statements[at + 1..max(below.start, at + 1)].any(it => it.is_business())
    is_theirs = at == below.start
      or result.announces_voters
      or (not @bears_out(result) and below.bears_out(result))
    return if is_beside and is_theirs { none } else { at }
  }

  none
}

fn Roll.bears_out(self, result: Result) -> Bool {
  not result.is_vote() or (@number(:aye) > @number(:no)) != result.is_lost()
}

// The statements stop short of the next roll.
fn Roll.result_in(self, statements: [Statement], index: Index) -> Result? {
  (first, later) = (statements[@start], statements[@end..])
  size = later.find_where(it => it.is_business() or speaks_of_main(it) or heads_item(it, index))
  parts = statements[@start..@end + (size else later.size)]

  // A list with no ayes may give only those who dissented.
  (ayes, nays) = (@number(:aye), @number(:no))
  if ayes == 0 or has_others(parts) { return none }

  lead = statements[..@start + 1].last_items(2)
  is_on_main = @follows_main
    and lead.any(it => main_words.are_in(it.words) and names_nobody(before_lists(it.topic)))
  is_bare = @is_called or first.proposal is not none or first.listing.sides.is_empty()
  Result {
    verdict: none,
    tally: Tally {
      margin: Margin.of_sides(ayes, nays),
      has_majority: ayes > nays,
      has_nays: nays > 0,
      span: Span { start: 0, end: 0 },
    },
    about: if is_on_main { :main } else { none },
    subject: if is_bare {
      []
    } else {
      before_lists(first.words).filter(word => not voters.has(word))
    },
    is_qualified: lead.any(it => straw_polls.are_in(it.words))
      or parts.first_items(@end - @start + 1)
        .any(it => qualifies_count(it.topic) and it.proposal is none),
  }
}

// Whether they may tell of voters who weren't counted.
fn has_others(parts: [Statement]) -> Bool {
  for at, part in parts {
    if part.poll?.is_cut_short == true { return true }

    // What's under a bare "Noes:" has to be names, another list or nobody.
    next: read Statement? = parts.get(at + 1)
    is_empty_list = part.topic.last()?.ends_heading() == true
      and names_nobody(part.topic)
      and (next?.listing.is_firm() != false or names_nobody(next?.topic else []))

    // As "No further business" does.
    begins_with_no = part.topic is [no, _, ..] and no.text == "no" and not no.ends_phrase
    if has_uncounted(without_empty_lists(part.topic)) and not (is_empty_list or begins_with_no) {
      return true
    }
  }

  false
}

// Leaves out each "Noes: none".
fn without_empty_lists(words: [Word]) -> List<Word> {
  var kept = List<Word>(), at = 0
  while at < words.size {
    if headed_side(words, at) is some((_, end)) and nobody.end_at(words, end) is some(next) {
      at = next
    } else {
      kept.push(words[at])
      at += 1
    }
  }

  kept
}
