// What a result means when its clause makes no motion.
part of minutes

const matters = Phrases("item, application, applicant, request, agenda, staff")

fn Reader.read_result(edit self, result: Result, statement: Statement) {
  follows_talk = @floor.log.last()?.event == :remark(:discussion)
  if result.is_casual and follows_talk { return }

  // A true heading would have cleared the floor. This mustn't pass the motion under an amendment.
  if result.may_repeat and result.is_vote() and not @floor.pending.is_empty() {
    return @floor.remark(@clause.place, :stray(Vote { ending: ending_of(result, none) }))
  }

  if @withdraws_other_item(result) { return }
  has_pull = @take_pulls(statement.topic).size < statement.topic.size
  kept = if has_pull { find_pull(result.subject)?.kept } else { none }
  subject = kept else result.subject
  gist = @without_conditions(subject)
  naming = if has_pull {
    @named_beside_pull(result, gist)
  } else if @is_on_consent_beside(result) {
    Naming.consent_bundle(@main_motion()?.items else [])
  } else if @is_on_consent() and @may_leave_out(result) {
    Naming.doubtful(none)
  } else {
    @named_by_subject(gist)
  }

  if not has_pull and @picked() is none { @take_up_heading(gist, naming, statement) }
  var draft = Draft {
    intent: @implied_intent(result, operative_words(subject, gist), naming),
    words: subject,
    gist,
    naming: @as_picked(naming),
    is_off_agenda: off_agenda.are_in(statement.topic),
    is_wordless: @has_only_movers(result, statement, naming),
    motion: Motion { ..@new_motion(written(result.words), statement), is_implied: true },
  }

  if @clause.is_change { draft = @as_agenda_result(draft, result) }
  if result.makes_amendment {
    @read_amending(result, draft)
  } else if result.about == :amendment {
    @vote(result)
  } else if @is_on_pending(draft.naming) {
    @read_result_of_pending(result, draft)
  } else {
    @read_result_alone(result, draft)
  }
}

// "Diaz withdrew 2c" may be from the agenda or only from the bundle, so the clerk is asked. Either
// way it isn't the pending motion that's withdrawn. What's plainly no motion and no item, such as
// an objection, has already been left out by recasting/withdrawals.stet.
fn Reader.withdraws_other_item(self, result: Result) -> Bool {
  if result.verdict != :became(:withdrawn) or @named(result.subject) != :nothing { return false }
  cited = @cited_lists(result.after).flat_map(items => items)
  if cited.any(item => @is_waiting(item)) { return true }

  latest = @floor.pending.last() else return false
  if result.words.any(word => word.text is "motion" | "amendment") { return false }

  object = object_of(result.after)
  named = if cited.is_empty() { @index.picked_out(object, @index.all()) } else { copy cited }
  if named.is_empty() { return false }
  is_own = @floor.pending[0].items.all(item => named.has(item))
  if latest.purpose.is_main { return not is_own }

  // An amendment stays unless its own words are what's withdrawn, or the whole item is.
  wording = keywords(words_of(latest.wording))
  is_latest = cited.is_empty() and keywords(object).any(keyword => wording.has(keyword))
  not is_latest and not (is_own and matters.are_in(result.subject))
}

// In "Library roof: same contractor as item 5, approved", the roof is under discussion.
fn Reader.take_up_heading(edit self, subject: [Word], naming: Naming, statement: Statement) {
  end = subject.find_where(word => word.ends_heading()) else return
  if @marked_item() is not none or naming is not :these(_, _) { return }
  :these(items, _) = @named(subject[..end + 1]) else return

  // So is public comment in "Public comment: crosswalk referred".
  is_formality = items.any(item => @index.items[item].is_formality())
  is_its_subject = if is_formality {
    end + 1 == subject.size and statement.mover == ""
  } else {
    items == @items_of(naming)
  }

  if is_its_subject or not @index.begins_with_heading(subject, items) { return }
  @take_up(items)
  @weigh_turn(statement, @floor.log.size)
}

fn Reader.read_amending(edit self, result: Result, draft: Draft) {
  // With nothing pending, "Minutes amended, approved" approves the minutes.
  if @floor.pending.is_empty() and result.verdict is some(:became(_)) {
    return @read_result_alone(Result { ..result, about: none }, draft)
  }

  if @named(object_of(draft.words)) is :these(items, true) { @take_up(items) }
  if @floor.pending.last()?.purpose != :amendment {
    @move_amendment(Motion { ..draft.motion, wording: written(draft.words) })
  }

  @vote(result)
}

fn Reader.is_on_pending(self, naming: Naming) -> Bool {
  latest = @floor.pending.last() else return false
  if naming is :doubtful(_) { return false }
  items = @items_of(naming)
  main = @main_motion() else return items.all(item => latest.items.has(item))
  items.is_empty() or items == main.items
}

// While consent is pending, "2c flagged, carried" is its vote, and "2c continued, 5-0" isn't.
fn Reader.is_on_consent_beside(self, result: Result) -> Bool {
  result.is_vote()
    and @marked_item() is none
    and @index.is_calendar(@main_motion()?.items else [])
    and @index.mentions_in_passing(result.subject)
    and instead_of_approval(result.subject, []) is none
}

// Under the consent calendar, "Approved bar 2c" may be about 2c or about the rest.
fn Reader.may_leave_out(self, result: Result) -> Bool {
  result.verdict == :became(:approved)
    and @marked_item() is none
    and result.subject == result.after
    and not starts_with_number(result.after)
    and @named(result.after) is :these(_, true)
    and @index.mentions_in_passing(result.after)
}

// "2c pulled and postponed" is about 2c. "2c pulled, approved" may be about 2c or about the rest.
fn Reader.named_beside_pull(self, result: Result, kept: [Word]) -> Naming {
  if result.verdict is some(:became(outcome)) and outcome != :approved {
    return @named(result.subject)
  }

  naming = @named_by_subject(kept)
  is_exception = find_pull(result.words)?.is_exception == true
  is_unclear = naming == :nothing and @floor.pending.is_empty() and not is_exception
  if is_unclear { :doubtful(none) } else { naming }
}

// In "Due to the hour, the roof was postponed", only the last phrase names an item.
fn Reader.named_by_subject(self, subject: [Word]) -> Naming {
  if @marked_item() is some(item) { return :these([item], true) }
  naming = @named(subject)
  comma = subject.find_last_where(word => word.written.ends_with(",")) else return naming
  last = subject[comma + 1..]
  if naming == :nothing or begins_with_agenda(last) { @named(last) } else { naming }
}

fn Reader.read_result_of_pending(edit self, result: Result, draft: Draft) {
  latest = copy (@floor.pending.last() else panic("nothing is pending"))
  is_named = not @items_of(draft.naming).is_empty()
  if result.verdict == :became(:withdrawn) { return @withdraw(result, draft, is_named) }
  if result.verdict == :ruled_out { return @vote(result) }

  // "Item 3 continued, 4-1" is no vote on the motion to approve it.
  if draft.intent.purpose is :delay | :procedure and result.is_vote() {
    if latest.purpose != draft.intent.purpose { @move(draft) }
    return @vote(result)
  }

  if not is_named and not is_about(result, draft.words, latest) {
    // A vote on something else was on a motion that the notes left out.
    if result.verdict is not none and (result.tally is not none or result.is_bare) {
      intent = intent_of(draft.words)
      is_approval = intent.is_vague and result.verdict == :became(:approved)
      @move(Draft { ..draft, intent: if is_approval { implied_approval } else { intent } })
      @vote(result)
    }

    return
  }

  if result.verdict is some(:became(outcome)) and outcome is not :approved | :denied {
    if latest.aim == outcome { return @vote(result) }
    if draft.intent.purpose != :delay { return }
    @move(draft)
  }

  // "Consent carried" isn't a vote on a motion to pull something from it.
  is_past_procedure = is_named and latest.purpose == :procedure and @main_motion() is not none
  @vote(Result {
    ..result,
    about: if is_past_procedure { :main } else { result.about },
    is_qualified: result.is_qualified or @says_more_than_count(draft, latest),
    is_disputed: result.is_disputed or approves_instead(result, draft, latest),
  })
}

// "Item 3 approved" can't be taken for the vote on a motion to deny it, or to put it off.
fn approves_instead(result: Result, draft: Draft, latest: Motion) -> Bool {
  result.verdict == :became(:approved)
    and draft.intent.aim == :approved
    and (latest.purpose == :delay or (latest.purpose.is_main and latest.aim == :denied))
    and (draft.naming != :nothing or matters.are_in(draft.words))
    and not draft.words.any(word => word.text == "motion")
}

// In "Straw poll, 3-2" and "Turned down, 4-1", the figures don't say that the motion carried.
fn Reader.says_more_than_count(self, draft: Draft, latest: Motion) -> Bool {
  said = draft.gist.filter(word => not vote_talk.has(word) and not deliberation.has(word))
  not @new_keywords(Draft { ..draft, words: said }, latest).is_empty()
    and draft.naming is not :consent_bundle(_) | :the_rest(_)
}

// "After debate, carried" is about the motion, and "Stop sign: carried" is only if it mentions one.
fn is_about(result: Result, subject: [Word], motion: Motion) -> Bool {
  said = keywords(subject.filter(word => not vote_talk.has(word)))
  has_heading = not said.is_empty() and subject.any(word => word.ends_heading())
  wording = keywords(words_of(motion.wording))
  (result.is_bare and not has_heading) or said.any(keyword => wording.has(keyword))
}

fn Reader.withdraw(edit self, result: Result, draft: Draft, is_named: Bool) {
  is_motion = draft.words.any(word => word.text == "motion")
  if is_motion or not (is_named or matters.are_in(draft.words)) {
    // In "Chen withdrew her motion", hers may be under someone else's.
    hers = @floor.pending.last_where(motion => has_name(draft.words, motion.mover))?.purpose
    return @vote(Result { ..result, about: result.about else hers })
  }

  items = copy @floor.pending[0].items
  @floor.clear(:set_aside)
  @settle(items, :withdrawn)
}

// Brief notes often give only the result, as in "Minutes approved 5-0".
fn Reader.read_result_alone(edit self, result: Result, draft: Draft) {
  if result.verdict is some(:became(outcome)) { return @read_outcome(outcome, result, draft) }

  has_names = draft.motion.mover != "" or draft.motion.seconder != ""
  is_counted_matter = result.tally is not none and result.verdict is not none and not result.is_bare
  is_cut_off = result.is_bare and keywords(draft.words).is_empty() and @is_motion_cut_short()
  if draft.naming != :nothing or has_names or is_counted_matter or is_cut_off {
    @move(draft)
    @vote(result)
  } else if result.is_bare and (result.verdict is not none or keywords(draft.words).is_empty()) {
    // This is a stray vote, which the clerk is asked about.
    @vote(result)
  }
}

fn Reader.read_outcome(edit self, outcome: Outcome, result: Result, draft: Draft) {
  is_named = draft.naming != :nothing
  items = if is_named {
    @items_of(draft.naming)
  } else if result.is_bare {
    copy @topic.items
  } else {
    []
  }

  // "Motion carried. Item approved." says the same thing twice.
  is_repeated = result.tally is none and not items.is_empty() and items.all(item => {
    known = @standing_outcome(item)
    known == outcome or (known == :resolved and outcome == :approved and not is_named)
  })

  if is_repeated { return }
  if outcome == :withdrawn and draft.words.any(word => word.text == "motion") {
    return @vote(result)
  }

  if outcome is :withdrawn | :not_reached | :no_action | :noted {
    if draft.naming is :the_rest(_) { return @settle(@unmentioned(), outcome) }
    @ask_which_calendar(draft.naming, items)
    return @settle(items, outcome)
  }

  // "Ford referred to the map" decides nothing.
  if outcome == :referred and not is_named and not result.is_bare and result.tally is none {
    return
  }

  @move(draft)
  @vote(result)
}

fn Reader.settle(edit self, items: [Int], outcome: Outcome) {
  unmoved = floor.Unmoved.of(outcome) else panic("an approval needs a motion")
  if items.is_empty() or (@is_aside() and outcome == :noted) { return }
  if not @is_pending(items) and not @is_aside() { @floor.clear(:unrecorded) }
  if outcome.weight != :passing { @take_apart(items) }
  if @floor.pending.is_empty() { @set_topic(items) }
  for item in items { @floor.remark(@clause.place, :settled(item, unmoved)) }
}

// The motion that a result stands for when the notes give none.
fn Reader.implied_intent(self, result: Result, subject: [Word], naming: Naming) -> Intent {
  said = @index.without_asides(subject, naming)
  titled = @titled(said, naming)
  match result.verdict {
    some(:became(:approved)) => instead_of_approval(said, titled) else Intent { purpose: :main }
    some(:became(aim)) => Intent {
      purpose: if aim is :postponed | :tabled | :referred | :dropped { :delay } else { :main },
      aim,
    }
    else => {
      // A stray vote that the clerk has paired was on a motion to approve.
      intent = intent_of_subject(said, titled)
      is_paired = @marked_item() is not none and result.is_bare and @named(subject) == :nothing
      if intent.is_vague and is_paired { Intent { purpose: :main } } else { intent }
    }
  }
}
