// While the agenda is being approved, the items that it removes or moves aren't taken up.
part of minutes

const rearranging = Phrases("""
  remove, removed, removing, removal, strike, struck, stricken, striking, drop, dropped, dropping,
  delete, deleted, deleting, deletion, omit, omitted, omitting, without, minus, less, except, excluding,
  taken off, off the agenda, pulled, withdraw, withdrawn, withdrew, withdrawal, add, added, adding,
  addition, move, moved, moving, reorder, reordered, swap, swapped, switched, be taken, be heard,
  be considered, postpone, postponed, defer, deferred, table, tabled, continued, held,
  to new business, to old business, to unfinished business, to other business, under new business
  """)

const other_agendas = Phrases("consent, future, next, item, items")

// After a verb, these show that it has no object of its own.
const verb_ends = Phrases("with, w/, without, minus, less, except, excluding, and, but, as, after")
const then_approving = Phrases("and approve, and adopt, then approve, then adopt")

fn is_agenda_title(title: Str) -> Bool {
  // It's asked at every clause, and most titles needn't be split into words.
  if not title.lower_ascii().contains("agenda") { return false }
  words = words_of(title)
  words.any(word => word.text == "agenda") and not other_agendas.are_in(words)
}

// Whether the agenda's approval is under discussion, even if it isn't one of the items.
fn Reader.is_on_agenda(self) -> Bool {
  if @topic.items.is_empty() and is_agenda_title(@topic.heading) { return true }
  @discussion.items is [item]
    and is_agenda_title(@index.items[item].title)
    and @standing_outcome(item)?.weight is none | some(:passing | :setback)
}

// "Approval of the agenda with item 5 removed" is a heading for the agenda, and not for item 5.
fn Reader.named_by_heading(self, words: [Word]) -> Naming {
  if not begins_with_agenda(words) { return @named(words) }
  is_of_agenda = keywords(words).size == 1 or rearranging.are_in(words)
  if not is_of_agenda { return @named(words) }
  if @index.items.all(item => not is_agenda_title(item.title)) { return :doubtful(none) }
  @named(words_of("agenda"))
}

fn is_agenda_with_change(words: [Word]) -> Bool {
  changes_agenda(words) and words.any(word => word.text == "with") and rearranging.are_in(words)
}

// Whether the clause tells of a change to the agenda that's being approved.
fn Reader.is_agenda_change(self, statement: Statement) -> Bool {
  said = if statement.proposal is some(proposal) and not is_item_moved(statement) {
    statement.topic + proposal.words
  } else {
    statement.words
  }

  if not rearranging.are_in(said) or @clause.choice is some(:item(_) | :motion_on(_)) {
    return false
  }

  if not @is_on_agenda() { return false }

  naming = @named(said)
  is_business = statement.result is not none
    or (statement.proposal is not none and not is_item_moved(statement))
  if is_business and naming is :consent_bundle(_) | :the_rest(_) { return false }

  named = @items_of(naming) + @index.mentioned(said, @index.all())
  others = @index.all().filter(item => {
    not @discussion.items.has(item) and (named.has(item) or @index.shares_a_word(item, said))
  })

  titled = @index.titled(others, said)
  rearranging.are_in(said.filter(word => not (rearranging.has(word) and titled.has(word.text))))
    and not others.is_empty()
    and not others.any(item => @leaves_agenda_for(statement, [item]))
}

// In "Item 5 moved to February", nobody has made a motion.
fn is_item_moved(statement: Statement) -> Bool {
  statement.mover == ""
    and statement.seconder is none
    and statement.result is none
    and statement.topic.last() is some(last)
    and not last.ends_phrase
    and not last.has_full_stop()
}

// As in "Minutes moved to February".
fn Reader.has_item_for_mover(self, statement: Statement) -> Bool {
  proposal = statement.proposal else return false
  statement.mover != ""
    and statement.seconder is none
    and statement.result is none
    and @is_on_agenda()
    and intent_of(proposal.words).is_vague
    and @index.all().any(item => @index.shares_a_word(item, words_of(statement.mover)))
}

type AgendaStage = under_discussion | just_decided | elsewhere

fn Reader.agenda_stage(self) -> AgendaStage {
  if @is_on_agenda() { return :under_discussion }
  is_topic = @current() is some(item) and is_agenda_title(@index.items[item].title)
  if is_topic { :just_decided } else { :elsewhere }
}

// The bundled items that the clause names by their titles where it may be changing the agenda. No
// list of verbs would do, so while the agenda is under discussion any mention counts. `stage` is as
// it was before the clause, whose moments begin at `since`.
fn Reader.moved_from_bundle(
  self,
  statement: Statement,
  stage: AgendaStage,
  since: Size,
) -> List<Int> {
  said = match statement.proposal {
    some(proposal) => statement.topic + proposal.words + (statement.result?.after else [])
    none => statement.topic
  }

  moved = @floor.log[since..].filter_map(moment => match moment.event {
    :moved(motion) => some(motion)
    else => none
  })

  is_rearranging = @clause.is_change or rearranging.are_in(said)
  is_reordering = moved.any(motion => motion.purpose == :procedure)
    and (is_rearranging or bringing_up.are_in(said) or putting_back.are_in(said))
  is_of_agenda = is_rearranging and (stage == :just_decided or names_agenda(said))
  if stage != :under_discussion and not is_of_agenda and not is_reordering { return [] }

  cited = @index.lists(statement.words, @current()).flat_map(list => list.flat_map(it => it.items))
  described = @index.mentioned(said, @index.all())
  titled = @index.titled(described, said)
  other_words = said.filter(word => not titled.has(word.text) and not rearranging.has(word))
  @index.all().filter(item => {
    is_named = described.has(item) or (is_rearranging and @index.shares_a_word(item, other_words))
    is_taken_up = @discussion.items.has(item)
      and (@discussion.items.size > 1 or not (is_rearranging or is_reordering))
    is_named
      and not cited.has(item)
      and not is_taken_up
      and not moved.any(motion => motion.purpose.is_main and motion.items.has(item))
      and @is_waiting(item)
  })
}

// "The consent agenda" and "the next agenda" aren't this one.
fn names_agenda(words: [Word]) -> Bool {
  at = words.find_where(word => word.text == "agenda") else return false
  at == 0 or not other_agendas.has(words[at - 1])
}

// Under the agenda, "Item 5 taken early" and "Item 5: no longer needed" may only be changes to it.
fn Reader.leaves_agenda_for(self, statement: Statement, items: [Int]) -> Bool {
  lead = match (statement.proposal, statement.result) {
    // What's "moved to new business" isn't a heading, even if someone seconds that.
    (some(proposal), _)
      if proposal.words.first()?.text == "to" and rearranging.begin(proposal.words) =>
        statement.words[..]
    (some(_), _) if not is_item_moved(statement) => statement.topic[..]
    (none, some(result)) if result.is_vote() => result.subject[..]
    else => statement.words[..]
  }

  @index.is_bare_heading(lead, items)
    or (lead.last()?.ends_heading() == true
      and lead.count(word => word.ends_phrase) == 1
      and @index.begins_with_heading(lead, items))
    or @index.goes_to(statement.topic, items)
}

// A motion that gives a change is on the agenda, or else on the order of business.
fn Reader.as_agenda_motion(self, take draft: Draft) -> Draft {
  // In "to remove item 5 and approve the agenda", the change comes first.
  resumption = then_approving.find(draft.words).map(span => span.start + 1)
  is_resumed =
    resumption is some(at) and (at + 1 == draft.words.size or begins_with_agenda(draft.words[at..]))
  if is_resumed { return @on_agenda(draft, Intent { purpose: :main }) }

  verb = verb_of(draft.words)
  intent = intent_of(verb)
  if intent.purpose == :main
      and intent.is_plain
      and intent.aim != :withdrawn
      and keywords(verb).is_empty()
      and @named(verb) == :nothing {
    return @on_agenda(draft, intent)
  }

  if draft.intent.aim == :resolved { Draft { ..draft, intent: reordering } } else { draft }
}

fn verb_of(words: [Word]) -> [Word] {
  for end in 1..words.size {
    if words[end - 1].ends_phrase
        or verb_ends.has(words[end])
        or words[end].written.starts_with("(") {
      return words[..end]
    }
  }

  words
}

// "Item 5 removed, approved" is the vote on the agenda, and "Removal of item 5 approved" isn't.
fn Reader.as_agenda_result(self, take draft: Draft, result: Result) -> Draft {
  if not result.is_vote() or draft.intent.purpose == :delay or draft.intent.aim == :withdrawn {
    return draft
  }

  if result.is_bare and result.verdict is not none {
    return @on_agenda(draft, Intent { purpose: :main })
  }

  Draft { ..draft, intent: reordering, naming: :nothing }
}

fn Reader.on_agenda(self, take draft: Draft, intent: Intent) -> Draft {
  items = if is_agenda_title(@topic.heading) { [] } else { copy @discussion.items }
  Draft { ..draft, intent, naming: :these(items, true) }
}
