// What kind of motion was made.
part of minutes

const off_agenda = Phrases("not on the agenda, not on agenda, not listed, unlisted, from the floor")
const restating = Phrases("as amended, main motion, original motion")

// Whether a proposal that may only be talk should be taken as a motion.
fn Reader.is_made(self, proposal: Proposal, statement: Statement) -> Bool {
  if not may_be_talk(proposal, statement) { return true }
  latest = @floor.pending.last() else return false
  if is_request_to_delay(proposal, statement) { return latest.purpose is :main | :amendment }
  if latest.purpose == :amendment and statement.mover == "" { return false }
  is_proposed = statement.topic.is_empty() and proposing.are_in(statement.words)
  proposal.is_amendment or changing.are_in(proposal.words) or is_proposed
}

fn may_be_talk(proposal: Proposal, statement: Statement) -> Bool {
  proposal.is_tentative and statement.seconder is none and statement.result is none
}

// The next vote may be on this or on the main motion. So it's taken for procedure, which decides
// nothing and leaves the main motion without a vote.
fn is_request_to_delay(proposal: Proposal, statement: Statement) -> Bool {
  may_be_talk(proposal, statement) and not proposal.is_amendment and delaying.are_in(proposal.words)
}

fn Reader.read_motion(edit self, proposal: Proposal, statement: Statement) {
  topic = if proposal.words == statement.topic { [] } else { @take_pulls(statement.topic) }
  is_off_agenda = off_agenda.are_in(statement.topic + proposal.words)
  lead = @without_conditions(topic)
  announced = if is_off_agenda or @picked() is not none {
    Naming.nothing
  } else {
    @named_by_heading(lead)
  }

  if @marked_item() is none { @turn_to(announced, lead) }
  if announced != :nothing {
    @weigh_turn(statement, @floor.log.size)
    @clause.is_change = @is_agenda_change(statement)
  }

  (words, apart) = @first_action(@take_pulls(proposal.words))
  for item in apart {
    if @is_waiting(item) { @note_doubt(item) }
  }

  gist = @without_conditions(words)
  object = @named_by_object(gist)
  intent = if is_request_to_delay(proposal, statement) {
    Intent { purpose: :procedure }
  } else if may_be_talk(proposal, statement) {
    Intent { purpose: :amendment }
  } else {
    @intent_behind(proposal, words, gist, object, statement.result)
  }

  naming = if is_off_agenda { Naming.nothing } else { @named_by_motion(gist, object, intent) }
  if statement.result is some(result) { @take_late_pulls(result.after, naming) }
  var draft = Draft {
    intent,
    words,
    gist,
    naming: @as_picked(naming),
    is_announced: not @items_of(announced).is_empty(),
    is_off_agenda,
    is_wordless: is_wordless(words),
    motion: @new_motion(written(proposal.words), statement),
  }

  if @clause.is_change { draft = @as_agenda_motion(draft) }
  about = @restated(draft, statement)
  if about is none { @move(draft) }
  if statement.result is some(result) { @vote_on_proposal(result, proposal, about) }
}

// For a result in the motion's own clause. `about` is the kind of motion that the clause restates.
fn Reader.vote_on_proposal(edit self, result: Result, proposal: Proposal, about: Purpose?) {
  // In "Chen moved approval, tabled 4-1", the vote is on a motion that the notes leave out.
  if result.verdict is some(:became(aim))
      and aim is :postponed | :tabled | :referred | :dropped
      and @floor.pending.last() is some(latest)
      and latest.purpose.is_main {
    @floor.move(Motion {
      id: @floor.log.size,
      purpose: :delay,
      aim,
      items: @picked() else latest.items,
      place: @clause.place,
    })

    return @vote(Result { ..result, about: :delay })
  }

  // In "moved to table the motion as amended, carried", it's the tabling that carried.
  says_as_amended = result.says_as_amended and not as_amended.are_in(proposal.words)
  @vote(Result { ..result, about: result.about else about, says_as_amended })
}

// `kept` is what's left of the proposal once its pulls are taken out. Of a motion that only pulls
// something, that's just its "to".
fn Reader.intent_behind(
  self,
  proposal: Proposal,
  kept: [Word],
  gist: [Word],
  naming: Naming,
  result: Result?,
) -> Intent {
  if proposal.is_amendment { return Intent { purpose: :amendment } }
  is_all_but =
    kept is [only] and only.text != "to" and find_pull(proposal.words)?.is_exception == true
  is_only_pull = kept.size <= 1 and kept.size < proposal.words.size and not is_all_but
  if is_only_pull or changes_agenda(proposal.words) { return Intent { purpose: :procedure } }

  said = operative_words(kept, gist)

  // In "On a motion by Chen, the roof was approved", the result says what was moved.
  if result is some(told) and kept.last()?.text is some("was" | "were") {
    return @implied_intent(told, said, naming)
  }

  intent_of(@index.without_asides(said, naming), @titled(said, naming))
}

// Those of the words that are in the title of an item that they could be about.
fn Reader.titled(self, words: [Word], naming: Naming) -> List<Text> {
  guess = if naming is :doubtful(some(item)) { some(item) } else { @marked_item() }
  @index.titled(@topic.items + @items_of(naming) + [guess].filter_map(it => it), words)
}

// A motion whose kind and items are still to be settled.
data Draft {
  intent: Intent,
  words: List<Word>,
  // The same, without any conditions.
  gist: List<Word>,
  naming: Naming,
  // Its own clause began by naming the topic.
  is_announced: Bool = false,
  is_off_agenda: Bool = false,
  is_wordless: Bool = false,
  motion: Motion,
} where motion.purpose == :procedure

fn Reader.new_motion(self, wording: Str, statement: Statement) -> Motion {
  Motion {
    id: @floor.log.size,
    purpose: :procedure,
    wording,
    mover: statement.mover,
    seconder: statement.seconder else "",
    place: @clause.place,
    moved_at: statement.moved_at else @clause.place,
    seconded_at: statement.seconded_at else @clause.place,
  }
}

// In "Motion to postpone failed", the motion may be one that's already pending. If so, this is
// its kind.
fn Reader.restated(self, draft: Draft, statement: Statement) -> Purpose? {
  purpose = draft.intent.purpose
  pending = try @floor.pending.last_where(motion => {
    motion.purpose == purpose or (motion.purpose.is_main and purpose.is_main)
  })

  is_same_aim =
    pending.aim == draft.intent.aim or (pending.is_vague and draft.intent.aim == :approved)
  is_same_business = is_same_aim and @items_of(draft.naming).all(item => pending.items.has(item))
  if purpose != :amendment and not is_same_business { return none }

  is_report = statement.mover == "" and statement.result is not none
  if is_report and purpose.is_main and @recalls_amendment(draft, pending) { return :amendment }

  // "The original motion with a cap" is a new amendment.
  is_changed = draft.words.any(word => word.text is "with" | "but" | "plus")
    and not @new_keywords(draft, pending).is_empty()
  is_put_again = purpose.is_main
    and draft.intent.is_plain
    and restating.are_in(draft.words)
    and (as_amended.are_in(draft.words) or not is_changed)
  if is_put_again or (is_report and @adds_nothing(draft, pending)) { pending.purpose } else { none }
}

// As "Motion to approve the roof with a cap" does, while the cap is pending.
fn Reader.recalls_amendment(self, draft: Draft, main: Motion) -> Bool {
  latest = @floor.pending.last() else return false
  change = keywords(words_of(latest.wording))
  latest.purpose == :amendment
    and not restating.are_in(draft.words)
    and (amendment_words.are_in(draft.words)
      or @new_keywords(draft, main).any(keyword => change.has(keyword)))
}

fn Reader.adds_nothing(self, draft: Draft, pending: Motion) -> Bool {
  if pending.purpose is :delay | :procedure { return true }
  if pending.purpose.is_main and draft.intent.is_plain and draft.naming != :nothing { return true }
  @new_keywords(draft, pending).is_empty()
}

fn Reader.new_keywords(self, draft: Draft, pending: Motion) -> List<Text> {
  titles = pending.items.map(item => copy @index.items[item].title).join(" ")
  known = keywords(words_of("amend {pending.wording} {pending.mover}/{pending.seconder} {titles}"))
  keywords(draft.words).filter(keyword => not known.has(keyword))
}

fn Reader.move(edit self, draft: Draft) {
  purpose = draft.intent.purpose
  if purpose == :procedure { return @move_procedure(draft) }
  if purpose == :amendment or (purpose.is_main and @is_substitute(draft)) {
    return @move_amendment(draft.motion)
  }

  meant = @items_moved(draft)
  var items = if @picked() is none {
    meant.filter(it => not @is_spared(it, meant, draft))
  } else {
    meant
  }

  if items.is_empty() {
    if @clause.choice == :aside { return @floor.move(draft.motion) }
    items = [@add_unlisted(draft)]
    if not meant.is_empty() { @unlisted.raised.extend(items) }
  }

  kind = if purpose.is_main { @kind_of_main(items, draft.naming) } else { purpose }
  is_itemized = kind == :regrouped or (kind == :bundle and @picks_out(items, draft))
  if not @is_pending(items) and not @clause.is_change { @floor.clear(:unrecorded) }
  if kind.is_main or draft.naming is not :the_rest(_) { @ask_which_calendar(draft.naming, meant) }
  if kind is :main | :delay { @take_apart(items) }
  if kind.is_main or @floor.pending.is_empty() { @set_topic(items) }
  if draft.is_wordless and draft.intent.aim == :approved { @wordless.motions.push(draft.motion.id) }
  @floor.move(Motion {
    ..draft.motion,
    purpose: kind,
    aim: draft.intent.aim,
    is_vague: draft.intent.is_vague,
    is_itemized,
    items,
    place: @clause.place,
  })
}

fn Reader.move_procedure(edit self, draft: Draft) {
  // The agenda's own approval may be one of its items.
  if changes_agenda(words_of(draft.motion.wording))
      and @named(words_of("agenda")) is :these([item], _)
      and not @index.items[item].is_routine {
    return @move(Draft { ..draft, intent: Intent { purpose: :main }, naming: :these([item], true) })
  }

  if @floor.pending.is_empty() {
    if draft.naming is :these(items, is_cited) and (is_cited or draft.intent.reorders) {
      @take_up(items)
    }

    is_adjourning = draft.words.any(word => word.text == "adjourn")
    if is_adjourning and @index.adjournment() is some(item) { @take_up([item]) }
  }

  @floor.move(draft.motion)
}

fn Reader.move_amendment(edit self, motion: Motion) {
  amended = @floor.pending.last_where(it => it.purpose != :procedure).map(it => copy it)
  items = amended?.items else @topic.items
  @floor.move(Motion { ..motion, purpose: :amendment, amends: amended?.id, items })
}

// The amendment in a clause that has a seconder and words of its own but no verb, as "Ten-year
// warranty (Ford/Lind)" has. With nothing pending, they may only be an item and its sponsors.
fn Reader.seconded_change(self, statement: Statement) -> Motion? {
  main = try @main_motion()
  if statement.result is some(result) and (result.about is not none or not result.is_vote()) {
    return none
  }

  var words = (statement.result?.subject else statement.topic).list()
  var motion = @new_motion("", statement)
  if statement.seconder is none {
    pair = try find_pair(words)
    if @index.is_in_a_title([words.remove(pair.at)]) { return none }
    (motion.mover, motion.seconder) = (pair.mover, pair.seconder)
  }

  latest = try @floor.pending.last()
  known = keywords(words_of(latest.wording))
  is_new = words.any(word => word.text[0] == '$')
    or keywords(words.filter(word => not deliberation.has(word) and not vote_talk.has(word)))
      .any(keyword => not known.has(keyword))
  naming = @named(words)
  is_on_main = naming == :nothing
    or (@items_of(naming) == main.items and name_size(words, @titled(words, naming)) < words.size)
  is_anothers = motion.mover == "" or motion.mover != latest.mover
  if not (is_new and is_on_main and is_anothers and may_be_wording(words)) { return none }
  Motion { ..motion, wording: written(words) }
}

// A second motion on the same business is an amendment, whatever the notes call it. If it weren't
// read as one, its vote would decide the item.
fn Reader.is_substitute(self, draft: Draft) -> Bool {
  main = @main_motion() else return false
  if @marked_item() is not none or draft.is_off_agenda { return false }
  if draft.intent.is_plain and (@revived == main.id or draft.naming is :doubtful(_)) {
    return false
  }

  is_definite = draft.intent.is_plain or draft.naming is :these(_, true)
  items = @items_of(draft.naming)
  not is_definite or items.is_empty() or items == main.items
}

fn Reader.kind_of_main(self, items: [Int], naming: Naming) -> Purpose {
  is_consent = naming is :consent_bundle(_) | :the_rest(_)
  if items.size == 1 and not is_consent { return :main }
  is_regrouped = naming is :these(_, _) and items.all(item => @was_pulled(item))
  if is_regrouped { :regrouped } else { :bundle }
}
