// Which motion a vote ends, and what follows from it.
part of minutes

fn Reader.vote(edit self, result: Result) {
  about = result.about
    else @count_above()?.about
    else if result.says_as_amended { @latest_amended() } else { none }
  ending = @ending(result, about)
  vote = Vote { ending, margin: result.tally?.margin else :unstated, about }
  motion = @floor.vote(@clause.place, vote) else return
  if vote.ending != :carried { return }
  if motion.purpose == :amendment { @pull_by_amendment(motion) }
  if motion.purpose == :delay and @floor.pending.first()?.items == motion.items {
    @floor.clear(:set_aside)
  }

  is_in_question = standing.is_in_question(@floor.log, motion.place)
  if motion.purpose == :reopening and motion.items is [item] and not is_in_question {
    @revive(item)
  }
}

// How the result ends the latest motion of the kind that it's `about`.
fn Reader.ending(self, result: Result, about: Purpose?) -> Ending {
  if @is_unclear(result) { return :unclear }
  motion = @floor.pending.last_where(it => about is none or it.purpose.is_main == about?.is_main)
    else return ending_of(result, none)
  ending = ending_of(result, motion.aim)
  if ending is :carried | :failed and @may_not_approve(motion) { return :unclear }
  if ending == :carried and @was_turned_around(motion) { :unclear } else { ending }
}

// As a motion to approve is, once a substitute motion to deny has carried.
fn Reader.was_turned_around(self, motion: Motion) -> Bool {
  motion.purpose == :main and @amendments_in_force(motion).any(amendment => {
    words = words_of(amendment.wording)
    turns_around(words, motion.aim, @index.titled(motion.items, words))
  })
}

// An amendment to an amendment counts only if that one carried too, which it does later.
fn Reader.amendments_in_force(self, motion: Motion) -> List<Motion> {
  var in_force = List<Motion>()
  for moment in reverse @floor.log {
    :ended(amendment, _) = moment.event else continue
    amended = amendment.amends else continue
    if moment.is_passage() and (amended == motion.id or in_force.any(it => it.id == amended)) {
      in_force.push(amendment)
    }
  }

  in_force
}

// In "All in favor. Motion failed.", the second sentence needs another motion to be about.
fn Reader.is_unclear(self, result: Result) -> Bool {
  if result.verdict is none and result.is_qualified { return true }
  if result.is_lost() and result.tally?.is_all_ayes == true { return true }
  if @is_against_lists(result) { return true }
  is_alone = @floor.pending is [only] and only.purpose != :reopening
  result.is_disputed and (is_alone or result.verdict is not none)
}

// The kind of motion that "carried as amended" is about.
fn Reader.latest_amended(self) -> Purpose? {
  amended: read Motion? = @floor.pending.last_where(motion => @floor.log.any(moment => {
    moment.is_passage() and moment.event is :ended(amendment, _) and amendment.amends == motion.id
  }))

  amended?.purpose else @main_motion()?.purpose
}

// `aim` is that of the motion that's voted on.
fn ending_of(result: Result, aim: Outcome?) -> Ending {
  has_majority = result.tally?.has_majority
  match result.verdict {
    none => if has_majority == true { :carried } else { :failed }
    some(:failed) => :failed
    // A motion that was counted had a second.
    some(:died) => if result.tally is none { :died } else { :failed }
    some(:ruled_out) => :set_aside
    some(:became(:withdrawn)) => :withdrawn
    some(:became(:denied)) if aim != :denied => :failed
    // Of a motion to deny, "Motion denied 4-1" may mean either.
    some(:became(:denied)) if result.subject.any(word => word.text == "motion") => if has_majority
        == true {
      :unclear
    } else {
      :failed
    }
    some(:became(outcome)) if result.about == :amendment and outcome != :approved => :set_aside
    some(:became(outcome)) if outcome is :no_action | :not_reached and aim != outcome => :unrecorded
    else => if has_majority == false { :unclear } else { :carried }
  }
}

// The main motion that the clause gives a vote on, if it has already had one. The first may have
// been on an amendment that the page didn't recognize.
fn Reader.voted_again(self, statement: Statement) -> Motion? {
  result = try statement.result
  is_vote = result.is_vote() or result.verdict == :became(:denied)
  is_moved = statement.proposal is not none and statement.mover != ""
  if not is_vote or is_moved or result.about == :amendment { return none }
  if @main_motion() is not none or @clause.choice is not none or @picked() is not none {
    return none
  }

  naming = @named(if statement.proposal is none { result.subject } else { statement.words })
  is_bare = result.is_bare and naming == :nothing

  // "Carried. Item approved as amended." says the same thing twice.
  is_repeated = result.verdict == :became(:approved) and result.tally is none
  is_of_main = main_words.are_in(statement.words)
    or (is_bare and not is_repeated and (result.about == :main or result.says_as_amended))
    or (is_bare and @lists.is_on_main)
  if not is_of_main { return none }

  is_outcome = result.verdict is some(:became(_)) and not main_words.are_in(statement.words)
  items = if naming != :nothing {
    @items_of(naming)
  } else if is_outcome {
    copy @topic.items
  } else {
    @last_business()
  }

  :ended(motion, vote) = @floor.log[try @last_main_motion_on(items)].event else return none
  if vote.ending is not :carried | :failed | :unclear { return none }
  if standing.is_in_question(@floor.log, motion.place) { return none }

  // "Stop sign: main motion carried" is on other business.
  has_heading = result.subject.any(word => word.ends_heading())
  if has_heading and naming == :nothing and not is_about(result, result.subject, motion) {
    return none
  }

  motion
}

// The moment at which it ended.
fn Reader.last_main_motion_on(self, items: [Int]) -> Size? {
  @floor.log.find_last_where(moment => {
    moment.event is :ended(motion, _) and motion.purpose.is_main and motion.items == items
  })
}

// The items of the latest main motion, unless the notes have since given others a heading.
fn Reader.last_business(self) -> List<Int> {
  at = @floor.log.find_last_where(it => it.purpose()?.is_main == true) else return @topic.items
  :ended(motion, _) = @floor.log[at].event else return @topic.items
  if @topic.headed_at > at or @topic.heading != "" { @topic.items } else { motion.items }
}

// Puts the motion again with an unclear vote, which leaves its items for the clerk.
fn Reader.unsettle(edit self, motion: Motion, margin: Margin) {
  proved require picked_at(@floor.picks, @clause.place) is none

  @floor.move(Motion { ..motion, place: @clause.place })
  _ = @floor.vote(@clause.place, Vote { ending: :unclear, margin })
  @set_topic(motion.items)
  @discuss(motion.items)
}

// Reopening an item puts its last main motion back on the floor, with any amendments that were
// pending.
fn Reader.revive(edit self, item: Int) {
  motions = @floor.log.filter_map(moment => match moment.event {
    :moved(motion) if motion.purpose.is_main and motion.items.has(item) => some(motion)
    else => none
  })

  earlier = motions.last() else return
  if @picked() is some(items) and items != [item] { return }

  // An item that passed in a bundle comes back on its own.
  motion = if earlier.purpose == :main {
    earlier
  } else {
    Motion { id: @floor.log.size, purpose: :main, aim: earlier.aim }
  }

  amendments = @amendments_set_aside(motion)
  @revived = motion.id
  @floor.move(Motion { ..motion, items: [item], place: @clause.place })
  for amendment in amendments {
    @floor.move(Motion { ..amendment, purpose: :amendment, place: @clause.place })
  }
}

// Those that were pending when the motion was last put off, in the order that they were moved.
fn Reader.amendments_set_aside(self, motion: Motion) -> List<Motion> {
  ended = @floor.log.find_last_where(it => it.event is :ended(other, _) and other.id == motion.id)
    else return []
  var amendments = List<Motion>()
  for moment in reverse @floor.log[..ended] {
    :ended(amendment, vote) = moment.event else break
    if vote.ending != :set_aside or moment.pending.is_empty() { break }
    if amendment.purpose == :amendment { amendments.push(amendment) }
  }

  amendments
}
