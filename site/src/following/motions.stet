// What kind of motion was made, and on which items.
part of minutes

const off_agenda = Phrases("not on the agenda, not on agenda, not listed, unlisted, from the floor")
const restating = Phrases("as amended, main motion, original motion")
const changing = Phrases("""
  add, adding, strike, striking, insert, change, changing, cap, capping, limit, limiting, remove,
  removing, reduce, reducing, increase, increasing, raise, raising, lower, lowering, instead,
  amend, amending, amendment, substitute, condition
  """)

const object_ends = Phrases("to, until, for, pending, so, because, back, as, with, using")

// Whether a proposal that may only be talk should be taken as a motion.
fn Reader.is_made(self, proposal: Proposal, statement: Statement) -> Bool {
  if not proposal.is_tentative or statement.seconder is not none or statement.result is not none {
    return true
  }

  latest = @floor.pending.last() else return false
  if latest.purpose == :amendment and statement.mover == "" { return false }
  proposal.is_amendment or changing.are_in(proposal.words)
}

fn Reader.read_motion(edit self, proposal: Proposal, statement: Statement) {
  topic = if proposal.words == statement.topic { [] } else { @take_pulls(statement.topic) }
  is_off_agenda = off_agenda.are_in(statement.topic + proposal.words)
  announced = if is_off_agenda { Naming.nothing } else { @named(topic) }
  if @marked_item() is none { @turn_to(announced, topic) }

  words = @take_pulls(proposal.words)

  // A motion that only pulls something has nothing left but its "to".
  is_only_pull = words.size <= 1 and words.size < proposal.words.size
  intent = if proposal.is_amendment {
    Intent { purpose: :amendment }
  } else if is_only_pull {
    Intent { purpose: :procedure }
  } else {
    intent_of(words)
  }

  naming = if is_off_agenda { Naming.nothing } else { @named_by_motion(words, intent) }
  draft = Draft {
    intent,
    words,
    naming,
    is_announced: not @items_of(announced).is_empty(),
    is_off_agenda,
    motion: @new_motion(written(proposal.words), statement),
  }

  about = @restated(draft, statement)
  if about is none { @move(draft) }
  if statement.result is some(result) { @vote(Result { ..result, about: result.about else about }) }
}

// A motion whose kind and items are still to be settled.
data Draft {
  intent: Intent,
  words: List<Word>,
  naming: Naming,
  // Its own clause began by naming the topic.
  is_announced: Bool = false,
  is_off_agenda: Bool = false,
  motion: Motion,
}

fn Reader.new_motion(self, wording: Str, statement: Statement) -> Motion {
  Motion {
    id: @floor.log.size,
    purpose: :procedure,
    wording,
    mover: statement.mover,
    seconder: statement.seconder else "",
    place: @place,
  }
}

// The words of a motion up to where it goes on to say how, when or why.
fn object_of(words: [Word]) -> [Word] {
  for end in 2..words.size {
    // The "to" of "4a to 4d" is part of the object.
    is_range = words[end].text == "to"
      and words[end - 1].text[0].is_digit()
      and words.get(end + 1) is some(next)
      and next.text[0].is_digit()
    if object_ends.has(words[end]) and not is_range { return words[..end] }
  }

  words
}

// The rest of the words may mention other items, so they count only if the object names none.
// In a motion to put something off, they never count.
fn Reader.named_by_motion(self, words: [Word], intent: Intent) -> Naming {
  naming = @named(object_of(words))
  is_final = intent.purpose == :delay or naming is :these(_, _) | :consent_bundle
  if is_final { naming } else { @named(words) }
}

// In "Motion to postpone failed", the motion may be one that's already pending. If so, this is
// its kind.
fn Reader.restated(self, draft: Draft, statement: Statement) -> Purpose? {
  purpose = draft.intent.purpose
  pending = try @floor.pending.last_where(motion => {
    motion.purpose == purpose or (motion.purpose.is_main and purpose.is_main)
  })

  items = @items_of(draft.naming)
  if purpose != :amendment and not items.all(item => pending.items.has(item)) { return none }
  if purpose != :amendment and pending.aim != draft.intent.aim { return none }
  if purpose.is_main and restating.are_in(draft.words) { return pending.purpose }
  if statement.mover != "" or statement.result is none { return none }

  known = keywords(
    words_of(pending.wording) + pending.items.flat_map(item => words_of(@index.items[item].title))
  )
  adds_nothing =
    keywords(draft.words.filter(word => not changing.has(word))).all(it => known.has(it))
  if adds_nothing
      or (draft.intent.is_plain and purpose != :amendment and not items.is_empty())
      or purpose is :delay | :procedure {
    return pending.purpose
  }

  none
}

fn Reader.move(edit self, draft: Draft) {
  purpose = draft.intent.purpose
  if purpose == :procedure { return @move_procedure(draft) }
  if purpose == :amendment or (purpose.is_main and @is_substitute(draft)) {
    return @move_amendment(draft.motion)
  }

  var items = @items_moved(draft)
  if items.is_empty() {
    if @choice == :aside { return @floor.move(draft.motion) }
    items = [@add_unlisted(draft)]
  }

  kind = if purpose.is_main { @kind_of_main(items, draft.naming) } else { purpose }
  if not @is_pending(items) { @floor.clear(:unrecorded) }
  if kind is :main | :delay { @single_out(items) }
  if kind.is_main or @floor.pending.is_empty() { @set_topic(items) }
  @floor.move(Motion { ..draft.motion, purpose: kind, aim: draft.intent.aim, items })
}

fn Reader.move_procedure(edit self, draft: Draft) {
  if @floor.pending.is_empty() {
    if draft.naming is :these(items, true) { @take_up(items) }
    is_adjourning = draft.words.any(word => word.text == "adjourn")
    if is_adjourning and @index.adjournment() is some(item) { @take_up([item]) }
  }

  @floor.move(draft.motion)
}

fn Reader.move_amendment(edit self, motion: Motion) {
  amended = @floor.pending.last_where(it => it.purpose != :procedure).map(it => copy it)
  items = amended?.items else @topic
  @floor.move(Motion { ..motion, purpose: :amendment, amends: amended?.id, items })
}

// A second motion on the same business is an amendment, whatever the notes call it. If it weren't
// read as one, its vote would decide the item.
fn Reader.is_substitute(self, draft: Draft) -> Bool {
  main = @main_motion() else return false
  if @marked_item() is not none or draft.is_off_agenda { return false }
  if @revived == main.id and draft.intent.is_plain { return false }
  is_definite = draft.intent.is_plain or draft.naming is :these(_, true)
  items = @items_of(draft.naming)
  not is_definite or items.is_empty() or items == main.items
}

fn Reader.kind_of_main(self, items: [Int], naming: Naming) -> Purpose {
  is_consent = naming is :consent_bundle | :the_rest
  if items.size == 1 and not is_consent { return :main }
  is_regrouped = naming is :these(_, _) and items.all(item => @was_pulled(item))
  if is_regrouped { :regrouped } else { :bundle }
}

// It's empty if the motion can't be paired with confidence.
fn Reader.items_moved(self, draft: Draft) -> List<Int> {
  if @marked_item() is some(item) { return [item] }
  if draft.is_off_agenda or draft.naming is :doubtful(_) { return [] }
  object = if draft.intent.purpose == :delay { object_of(draft.words) } else { draft.words[..] }
  fits_topic = @current() is some(item) and @index.shares_a_word(item, object)
  is_open = draft.intent.purpose == :reopening or not @topic.any(item => @is_finished(item))
  prefers_topic =
    draft.naming is :these([_], false) and (draft.is_announced or (fits_topic and is_open))
  if prefers_topic { return @topic }
  if draft.naming == :the_rest and draft.intent.purpose == :delay { return @unmentioned() }
  if draft.naming != :nothing { return @items_of(draft.naming) }
  if draft.is_announced { return @topic }

  is_general = keywords(object).is_empty()
  if draft.intent.purpose == :delay and @main_motion() is some(main) { return main.items }

  // "Moved to postpone it" is more likely to mean a pulled item than the whole bundle.
  if @topic.size > 1 {
    return if is_general and draft.intent.purpose.is_main { @topic } else { [] }
  }

  if is_open and (is_general or fits_topic) { @topic } else { [] }
}

fn Reader.standing_outcome(self, item: Int) -> Outcome? {
  standing.standing_of(@floor.log, item).outcome()
}

fn Reader.is_finished(self, item: Int) -> Bool { @standing_outcome(item)?.weight == :final }

fn Reader.unmentioned(self) -> List<Int> {
  @index.all().filter(item => {
    not @index.items[item].is_routine
      and standing.standing_of(@floor.log, item) == :open(:unmentioned)
  })
}

fn Reader.add_unlisted(edit self, draft: Draft) -> Int {
  wording = Text(written(draft.words).trim_prefix("to ").trim_prefix("that "))
  has_subject = not keywords(draft.words).is_empty()
  title = if has_subject {
    capitalized(wording)
  } else if @heading != "" {
    @heading
  } else {
    "Motion on line {@place.line + 1}"
  }

  repeats = @unlisted.count(earlier => @index.items[earlier.item].title == title)
  item = @index.add(Item { key: "\n{title}\n{repeats}", title })
  guess = if draft.naming is :doubtful(some(guessed)) { some(guessed) } else { @last_item }
  @unlisted.push(Unlisted { item, place: @place, guess })
  item
}
