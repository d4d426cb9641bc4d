// Whether a roll is a vote of its own, or only has the voters of a verdict beside it.
part of minutes

data VoterLists {
  // The last clause, apart from any lists, spoke of the main motion and gave no vote.
  is_on_main: Bool = false,
  // Which vote of the meeting the latest roll belongs to, counting from 1.
  vote: Int = 0,
  // Where that roll's verdict is, if that comes after its lists, and what they come to.
  awaited: (Place, Result)? = none,
  // Where each roll begins that isn't part of the vote before it.
  next_votes: List<Place> = [],
}

fn VoterLists.note_talk_of_main(edit self, statement: Statement) {
  is_listing = @is_on_main and (statement.poll is not none or statement.listing.is_firm())
  @is_on_main = statement.result is none and (is_listing or main_words.are_in(statement.words))
}

// The result that the roll stands for, if it's a vote of its own. Its first clause is still to be
// read.
fn Reader.take_roll(edit self, counted: Counted, statements: [Statement]) -> Result? {
  (roll, first) = (counted.roll, statements[counted.roll.start])
  votes = @floor.log.count(moment => moment.is_vote())
  is_next = if @lists.vote == votes {
    roll.follows_main or roll.names_again
  } else {
    roll.follows_main and not @has_just_voted_on_main()
  }

  if not is_next and not first.is_business() and @has_just_voted() {
    @lists.vote = votes
    return none
  }

  @lists.vote = votes + 1
  if is_next { @lists.next_votes.push(first.place) }
  is_subsidiary = @floor.pending.last()?.purpose.is_main == false
  is_left_behind = is_subsidiary and counted.is_left_behind
  if counted.verdict is some(at)
      and not is_left_behind
      and @is_verdict_on(counted, at, statements) {
    if at >= roll.end or roll.is_called {
      @lists.awaited = counted.result.map(count => (statements[at].place, count))
    }

    return none
  }

  // Lists that can't be counted mustn't leave their motion to take the next vote.
  if counted.result is none and is_left_behind {
    return Result { verdict: none, is_qualified: true }
  }

  is_awaited = is_next or first.proposal is not none or @awaits_vote()
  if is_awaited { counted.result } else { none }
}

// What the lists come to that the clause gives the verdict for.
fn Reader.count_above(self) -> Result? {
  if @lists.awaited is some((place, count)) and place == @clause.place { count } else { none }
}

// After a majority to reconsider, a loss may be the item's. After a minority to put it off,
// "Carried" may be the main motion's.
fn Reader.is_against_lists(self, result: Result) -> Bool {
  count = @count_above() else return false
  match @floor.pending.last()?.purpose {
    some(:reopening) => not count.is_lost() and is_bare_loss(result)
    some(:delay) => count.is_lost() and result.is_vote() and not result.is_lost()
    else => false
  }
}

// A vote may bring a motion back or set one aside, so it needn't be the last thing in the log.
fn Reader.has_just_voted(self) -> Bool {
  latest = @floor.log.last_where(it => it.is_vote() or it.purpose() is not none) else return false
  @floor.log.last_where(it => it.is_vote())?.place == latest.place
}

// The notes said so, as in "Main motion carried".
fn Reader.has_just_voted_on_main(self) -> Bool {
  @floor.pending.is_empty()
    and @floor.log.last_where(it => it.is_vote())?.event is some(:ended(_, vote))
    and vote.about == :main
}

// A motion is pending, or the notes have left the last one with no vote.
fn Reader.awaits_vote(self) -> Bool {
  latest: read Moment? = @floor.log.last_where(it => it.purpose() is not none)
  not @floor.pending.is_empty()
    or (latest?.event is some(:ended(_, vote)) and vote.ending == :unrecorded)
}

// Whether the result at `at` is the roll's own. It may name its motion or its item in any way, so
// this reads ahead on a copy, to see whether the meeting would leave the roll's motion behind.
fn Reader.is_verdict_on(self, counted: Counted, at: Size, statements: [Statement]) -> Bool {
  roll = counted.roll
  result = statements[at].result else panic("a verdict has a result")
  is_plain = statements[at].proposal is none
    and result.is_vote()
    and result.about is none
    and not result.says_as_amended
    and vote_talk.cover(result.subject)
  if at < roll.end or (at == roll.end and is_plain) { return true }

  var trial = copy self
  trial.read_as_meant(statements[roll.start])
  is_on_main = counted.result?.about == :main
  listed: read Motion? = if is_on_main { trial.main_motion() } else { trial.floor.pending.last() }
  id = listed?.id else return true
  since = trial.floor.log.size
  for statement in statements[roll.start + 1..at + 1] { trial.read_as_meant(statement) }
  for moment in trial.floor.log[since..] {
    :ended(motion, vote) = moment.event else continue
    if motion.id == id { return vote.ending != :unrecorded }
    if motion.purpose == :procedure { return false }
  }

  // The lists may have been on an amendment that the page didn't recognize.
  result.verdict is not some(:became(:noted | :no_action | :not_reached))
}
