// Tells one vote that's spread over several sentences from two votes that stand side by side.
part of notes

// "Vote 3-2. Motion carried." is one vote. Read as two, it could pass an amendment and then the
// main motion. So two results are one vote, unless something shows that they can't be.
fn join_votes(edit earlier: List<Statement>, edit statement: Statement, index: Index) {
  if statement.proposal is not none { return }
  second = copy (statement.result else return)
  at = earlier.find_last_where(it => it.is_business()) else return
  first = copy (earlier[at].result else return)

  // A verdict may go on to give its reason, or to say who dissented.
  has_dissent = second.tally is some(tally) and tally.has_nays and not tally.is_in_figures()
  said = if second.verdict is some(:carried | :failed | :died) or has_dissent {
    second.subject
  } else {
    statement.topic
  }

  if not vote_talk.cover(said.first_items(2)) { return }
  has_voters = earlier[at + 1..].any(it => it.listing.is_firm())
  if has_voters and has_spare_roll(earlier, index) { return }

  between = earlier[at + 1..].filter(it => it.poll is none and not vote_talk.cover(it.topic))
  if between.any(it => not has_uncounted(it.topic) and index.is_new_business(it.topic)) {
    statement.result = Result { ..second, may_repeat: is_one_vote(first, second, is_next: false) }
    return
  }

  if is_all_in_favor(first) and second.is_lost() {
    earlier[at].result = Result { ..first, is_disputed: first.verdict is none }
    return
  }

  if not is_one_vote(first, second, is_next: between.is_empty()) { return }

  // If a motion to reconsider passed, what follows may be the item's new outcome.
  is_reopened = first.verdict is none and not first.is_lost() and is_on_reopening(earlier[..at + 1])
  if is_reopened and second.verdict is some(:became(outcome)) and outcome.weight == :put_off {
    return
  }

  is_recounted =
    first.tally is some(one) and second.tally is some(other) and not one.agrees_with(other)
  is_disputed = first.is_disputed or (is_reopened and (is_bare_loss(second) or is_recounted))
  earlier[at].result = Result { ..joined(first, second), is_disputed }
  statement.result = none

  // The "Amendment" of "Amendment carried" mustn't go on to name an item.
  if vote_talk.cover(statement.topic) { statement.topic.clear() }
  statement.sentence = earlier[at].sentence
}

fn joined(first: Result, second: Result) -> Result {
  Result {
    ..first,
    is_casual: false,
    verdict: if second.verdict == :died {
      second.verdict
    } else {
      first.verdict else second.verdict
    },
    tally: if first.tally?.is_in_figures() == true {
      first.tally
    } else {
      second.tally else first.tally
    },
    about: first.about else second.about,
    makes_amendment: first.makes_amendment or second.makes_amendment,
    says_as_amended: first.says_as_amended or second.says_as_amended,
    announces_voters: first.announces_voters or second.announces_voters,
  }
}

// `is_next` says that nothing but voters' names comes between them.
fn is_one_vote(first: Result, second: Result, is_next: Bool) -> Bool {
  // "No second, motion fails" tells of one motion twice.
  if (first.verdict, second.verdict) is (some(:died), some(:died | :failed))
      | (some(:failed), some(:died)) {
    return second.tally is none and first.tally is none
  }

  if first.is_lost() and is_all_in_favor(second) { return false }

  // No count is taken for these.
  if second.verdict is some(:became(:withdrawn | :noted | :no_action | :not_reached)) {
    return false
  }

  is_same_count = match (first.tally, second.tally) {
    (some(one), some(other)) => one.margin == other.margin or (is_next and one.agrees_with(other))
    else => true
  }

  // "Passed, approved unanimously" tells of one motion twice too.
  if first.verdict == :carried
      and second.verdict == :became(:approved)
      and second.subject.is_empty() {
    return first.tally is none or second.tally is none or (is_next and is_same_count)
  }

  is_same_motion = second.about is none
    or second.about == first.about
    or (first.about is none and first.verdict is none and second.about == :amendment)
  is_counted_out = first.tally?.is_in_figures() == false and second.verdict is none
  is_same_motion
    and (is_same_count or is_counted_out)
    and (first.verdict is none or second.verdict is none)
    and (first.says_as_amended or not second.says_as_amended)
}

fn is_all_in_favor(result: Result) -> Bool {
  result.tally?.is_all_ayes == true and not result.is_lost()
}

// Whether the notes have listed the voters of more votes than they have results for, since the
// last motion or the last words on the main one.
fn has_spare_roll(earlier: [Statement], index: Index) -> Bool {
  since = earlier[earlier.find_last_where(it => it.is_new_motion() or speaks_of_main(it)) else 0..]
  rolls = rolls_in(since, index)
  not rolls.is_empty()
    and rolls.count(it => it.names_again) >= since.count(it => it.result is not none)
}

// It says that a motion was lost, but not which one, nor how that squares with a majority.
pub fn is_bare_loss(result: Result) -> Bool {
  result.verdict is some(:failed | :became(:denied))
    and result.is_bare
    and result.tally is none
    and result.about is none
    and not result.has_reason()
}

// Whether the last of the statements has the first vote since a motion to reconsider.
fn is_on_reopening(statements: [Statement]) -> Bool {
  for at, statement in reverse statements {
    if statement.result is not none and at + 1 < statements.size { return false }
    proposal = statement.proposal else continue
    return intent_of(proposal.words).purpose == :reopening
  }

  false
}
