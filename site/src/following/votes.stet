// Which motion a result belongs to, and what follows from it.
part of minutes

const matters = Phrases("item, application, applicant, request, agenda, staff")

// Reads a result whose clause makes no motion.
fn Reader.read_result(edit self, result: Result, statement: Statement) {
  follows_talk = @floor.log.last()?.event == :remark(:discussion)
  if result.is_casual and follows_talk { return }

  has_pull = @take_pulls(statement.topic).size < statement.topic.size
  subject = if has_pull {
    find_pull(result.subject)?.kept else result.subject
  } else {
    result.subject
  }

  naming = if not has_pull and @marked_item() is some(item) {
    Naming.these([item], true)
  } else if has_pull and result.verdict is some(:became(outcome)) and outcome != :approved {
    @named(statement.topic)
  } else {
    @named_by_subject(subject)
  }

  items = @items_of(naming)
  draft = Draft {
    intent: implied_intent(result.verdict),
    words: subject,
    naming,
    is_off_agenda: off_agenda.are_in(statement.topic),
    motion: Motion { ..@new_motion(written(result.words), statement), is_implied: true },
  }

  if result.about == :amendment { return @vote(result) }
  if @main_motion() is some(main) and (items.is_empty() or items == main.items) {
    @read_result_of_pending(result, draft)
  } else if @floor.pending.last() is some(latest)
      and items.all(item => latest.items.has(item))
      and @main_motion() is none {
    @read_result_of_pending(result, draft)
  } else {
    @read_result_alone(result, draft)
  }
}

// In "Due to the hour, the roof was postponed", only the last phrase names an item.
fn Reader.named_by_subject(self, subject: [Word]) -> Naming {
  naming = @named(subject)
  comma = subject.find_last_where(word => word.written.ends_with(",")) else return naming
  if naming == :nothing { @named(subject[comma + 1..]) } else { naming }
}

fn Reader.read_result_of_pending(edit self, result: Result, draft: Draft) {
  latest = copy (@floor.pending.last() else panic("nothing is pending"))
  wording = keywords(words_of(latest.wording))
  is_named = not @items_of(draft.naming).is_empty()
  is_relevant = result.is_bare or is_named or keywords(draft.words).any(it => wording.has(it))
  if result.verdict == :became(:withdrawn) { return @withdraw(result, draft, is_named) }
  if not is_relevant {
    // A counted vote on something else was a motion that the notes left out.
    if result.tally is not none and result.verdict is not none {
      @move(Draft { ..draft, intent: intent_of(draft.words) })
      @vote(result)
    }

    return
  }

  if result.verdict is some(:became(outcome)) and outcome is not :approved | :denied {
    if latest.aim == outcome { return @vote(result) }
    if draft.intent.purpose != :delay { return }
    @move(draft)
  }

  // "Consent carried" isn't a vote on a motion to pull something from it.
  is_past_procedure = is_named and latest.purpose == :procedure and @main_motion() is not none
  @vote(if is_past_procedure { Result { ..result, about: :main } } else { result })
}

fn Reader.withdraw(edit self, result: Result, draft: Draft, is_named: Bool) {
  is_motion = draft.words.any(word => word.text == "motion")
  if is_motion or not (is_named or matters.are_in(draft.words)) { return @vote(result) }
  items = copy @floor.pending[0].items
  @floor.clear(:set_aside)
  @settle(items, :withdrawn)
}

// Brief notes often give only the result, as in "Minutes approved 5-0".
fn Reader.read_result_alone(edit self, result: Result, draft: Draft) {
  is_named = draft.naming != :nothing
  has_names = draft.motion.mover != "" or draft.motion.seconder != ""
  some(:became(outcome)) = result.verdict else {
    if is_named
        or has_names
        or (result.tally is not none and not result.is_bare and result.verdict is not none) {
      @move(draft)
      return @vote(result)
    }

    if result.is_bare and (result.verdict is not none or keywords(draft.words).is_empty()) {
      @vote(result)
    }

    return
  }

  items = if is_named { @items_of(draft.naming) } else if result.is_bare { copy @topic } else { [] }

  // "Motion carried. Item approved." says the same thing twice.
  is_repeated = result.tally is none
    and not items.is_empty()
    and items.all(item => @standing_outcome(item) == outcome)
  if is_repeated { return }
  if outcome == :withdrawn and draft.words.any(word => word.text == "motion") {
    return @vote(result)
  }

  if outcome is :withdrawn | :not_reached | :no_action | :noted {
    return @settle(if draft.naming == :the_rest { @unmentioned() } else { items }, outcome)
  }

  // "Ford referred to the map" decides nothing.
  if outcome == :referred and not is_named and not result.is_bare and result.tally is none {
    return
  }

  @move(draft)
  @vote(result)
}

fn Reader.settle(edit self, items: [Int], outcome: Outcome) {
  unmoved = floor.Unmoved.of(outcome) else panic("an approval needs a motion")
  if items.is_empty() { return }
  if not @is_pending(items) { @floor.clear(:unrecorded) }
  if outcome.weight != :passing { @single_out(items) }
  if @floor.pending.is_empty() { @set_topic(items) }
  for item in items { @floor.remark(@place, :settled(item, unmoved)) }
}

// The motion that a result stands for when the notes give none.
fn implied_intent(verdict: Verdict?) -> Intent {
  some(:became(aim)) = verdict else return Intent { purpose: :main }
  Intent {
    purpose: if aim is :postponed | :tabled | :referred | :dropped { :delay } else { :main },
    aim,
  }
}

fn Reader.vote(edit self, result: Result) {
  about = result.about else if result.says_as_amended { @latest_amended() } else { none }
  aim = @floor.pending.last_where(
    motion => about is none or motion.purpose.is_main == about?.is_main
  )?.aim
  vote = Vote { ending: ending_of(result, aim), tally: result.tally?.text else "", about }
  motion = @floor.vote(@place, vote) else return
  if vote.ending != :carried { return }
  if motion.purpose == :delay and @floor.pending.first()?.items == motion.items {
    @floor.clear(:set_aside)
  }

  if motion.purpose == :reopening and motion.items is [item] { @revive(item) }
}

// The kind of motion that "carried as amended" is about.
fn Reader.latest_amended(self) -> Purpose? {
  amended: read Motion? = @floor.pending.last_where(motion => @floor.log.any(moment => {
    moment.is_passage() and moment.event is :ended(amendment, _) and amendment.amends == motion.id
  }))

  amended?.purpose else @main_motion()?.purpose
}

// `aim` is that of the motion that's voted on.
fn ending_of(result: Result, aim: Outcome?) -> Ending {
  has_majority = result.tally?.has_majority
  match result.verdict {
    none => if has_majority == true { :carried } else { :failed }
    some(:failed) => :failed
    some(:died) => :died
    some(:became(:withdrawn)) => :withdrawn
    some(:became(:denied)) if aim != :denied => :failed
    some(:became(outcome)) if result.about == :amendment and outcome != :approved => :set_aside
    else => if has_majority == false { :unclear } else { :carried }
  }
}

// Reopening an item puts its last main motion back on the floor.
fn Reader.revive(edit self, item: Int) {
  motions = @floor.log.filter_map(moment => match moment.event {
    :moved(motion) if motion.purpose.is_main and motion.items.has(item) => some(motion)
    else => none
  })

  earlier = motions.last() else return

  // An item that passed in a bundle comes back on its own.
  motion = if earlier.purpose == :main {
    earlier
  } else {
    Motion { id: @floor.log.size, purpose: :main, aim: earlier.aim }
  }

  @revived = motion.id
  @floor.move(Motion { ..motion, items: [item], place: @place })
}
