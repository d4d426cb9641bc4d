// Gathers the lists of voters into rolls. A roll is all the lists of one vote.
import ../../rules/division { Margin }
import ../clauses/statement { Statement }
import ../members/cues { Act, names_nobody, nobody }
import ../pairing/index { Index }
import ../words/keywords { keywords }
import ../words/words { Phrases, Span, Word }
import ./aye_and_no_lists { Listing }
import ./other_bodies { awaits_count }
import ./results { Result, amendment_words, as_amended, hearsay, main_words, qualifies_count }
import ./voter_names { Ballot, before_lists, has_uncounted, headed_side }
import ./written_counts { Tally }

part votes_by_list/verdict_and_count

// Its positions are among the statements.
pub data Roll {
  start: Size,
  end: Size,
  is_called: Bool,
  sides: List<Act> = [],
  ballots: List<Ballot> = [],
  // It names someone who's on the roll before it, and nothing has been moved since.
  names_again: Bool = false,
  // Words on the main motion come between it and the last motion or result.
  follows_main: Bool = false,
}

// A few voters who are only mentioned, as in "Ford and Moss voted no", make no roll.
pub fn rolls_in(statements: [Statement], index: Index) -> List<Roll> {
  var rolls = List<Roll>()
  for at, statement in statements {
    (listing, is_called) = (statement.listing, statement.poll?.is_called == true)
    may_open = listing.is_firm()
      and not listing.is_doubtful
      and (statement.result is none or not listing.sides.is_empty())
    if rolls.last()?.goes_on_at(statements, at, index) != true {
      if not is_called and not may_open { continue }
      rolls.push(Roll { start: at, end: at, is_called })
    }

    rolls[rolls.size - 1].add(listing, at)
  }

  rolls.retain(roll => roll.is_a_vote(statements))
  for at in 0..rolls.size {
    lead = statements[if at > 0 { rolls[at - 1].end } else { 0 }..rolls[at].start + 1]
    since = lead.find_last_where(it => it.is_business()).map(last => last + 1) else 0
    rolls[at].follows_main = lead[since..].any(it => speaks_of_main(it))
    rolls[at].names_again =
      at > 0 and rolls[at - 1].has_any(rolls[at].ballots) and not lead.any(it => it.is_new_motion())
  }

  rolls
}

// Whether the statement at `at` has more of it.
fn Roll.goes_on_at(self, statements: [Statement], at: Size, index: Index) -> Bool {
  (statement, listing) = (statements[at], statements[at].listing)
  if listing.sides.is_empty() and listing.ballots.is_empty() { return false }
  if statement.poll?.is_called == true and not @ballots.is_empty() { return false }
  if statement.result is not none and statement.poll is none { return false }
  if listing.is_doubtful and not @takes_lone_name(statements, at) { return false }
  is_parted = statements[@end..at + 1].any(it => {
    it.proposal is not none or speaks_of_main(it) or heads_item(it, index)
  })

  if is_parted or statements[@start..at + 1].count(it => it.result is not none) > 1 { return false }

  // A verdict may stand right between its ayes and its noes.
  between = statements[@end..at]
  is_near = if between.any(it => it.result is not none) {
    between.size == 1 and not listing.ballots.is_empty()
  } else {
    @is_called or listing.is_firm() or between.all(it => names_nobody(it.topic))
  }

  is_near and not @is_begun_again(listing)
}

// It does if another list or name follows, or if its lists run down the page a name to a line.
fn Roll.takes_lone_name(self, statements: [Statement], at: Size) -> Bool {
  next: read Statement? = statements[at..].first_where(it => not it.listing.is_doubtful)
  next?.listing.sides.is_empty() == false
    or statements.get(at + 1)?.listing.is_doubtful == true
    or statements[@start..@end].any(it => {
      it.listing.is_doubtful or (it.listing.open is not none and it.listing.ballots.is_empty())
    })
}

fn Roll.is_begun_again(self, listing: Listing) -> Bool {
  side = listing.sides.first() else return @has_any(listing.ballots) and @number(:aye) > 0
  if listing.ballots.is_empty() { return @sides.has(side) or @number(side) > 0 }

  // A name that's on both its ayes and its noes is only a slip.
  is_other_side = not @sides.has(side) and (not @sides.is_empty() or @number(:aye) == 0)
  @has_any(listing.ballots) and not is_other_side
}

fn Roll.add(edit self, listing: Listing, at: Size) {
  fresh =
    listing.ballots.filter(one => not @ballots.any(it => it.side == one.side and it.is_by(one)))
  @ballots.extend(fresh)
  @sides.extend(listing.sides)
  @end = at + 1
}

fn Roll.has_any(self, ballots: [Ballot]) -> Bool {
  ballots.any(one => @ballots.any(other => one.is_by(other)))
}

fn Roll.number(self, side: Act) -> Int { @ballots.count(ballot => ballot.side == side) }

fn Roll.is_a_vote(self, statements: [Statement]) -> Bool {
  (parts, ayes, noes) = (statements[@start..@end], @number(:aye), @number(:no))
  if not @is_called and is_another_bodys(statements[..@start + 1]) { return false }

  // "Carried, Noes: Ford" only names the dissenters.
  if @is_called or not @sides.is_empty() {
    return ayes > 0 or (parts.all(it => it.result is none) and (noes > 0 or @sides.has(:aye)))
  }

  ayes > 0
    and ayes + noes > 1
    and parts.all(it => it.proposal is not none or names_nobody(it.topic))
}

// For the lists that begin in the last of the statements.
fn is_another_bodys(statements: [Statement]) -> Bool {
  statements.last_items(2).any(it => {
    lead = before_lists(it.words)
    awaits_count(lead) or (lead.last() is some(last) and last.is_reported and last.ends_heading())
  })
}

// As "On the main motion:" does, and "Ford said the main motion was weak" doesn't.
pub fn speaks_of_main(statement: Statement) -> Bool {
  words = before_lists(statement.words)
  (main_words.are_in(words) or as_amended.are_in(words))
    and statement.proposal is none
    and not (amendment_words.are_in(words) or hearsay.are_in(words))
}

fn heads_item(statement: Statement, index: Index) -> Bool {
  statement.listing.ballots.is_empty()
    and index.named(statement.topic, none) != :nothing
    and index.is_new_business(statement.topic)
}
