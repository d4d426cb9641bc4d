// Which items a motion is on.
part of minutes

const object_ends = Phrases("""
  to, until, for, pending, so, because, back, as, with, using, before, after, ahead of, on hold,
  and postpone, and defer, and continue, and hold, and table, and refer
  """)

// In a motion to put something off, these don't say what.
const delay_talk = Phrases("""
  grant, postponing, deferring, delaying, continuing, tabling, referring, reschedule, return, remand,
  public, hearing
  """)

const action_links = Phrases("and, but, then, also, to")

const qualifiers =
  Phrases("with, without, including, containing, comprising, noting, as, per, at, for, from, in")

data UnlistedSoFar {
  motions: List<Unlisted> = [],
  // The items of those that were kept from a formality.
  raised: List<Int> = [],
}

// In "to approve the roof and deny the fence", the first verb isn't done to the fence. This gives
// the words of the first action, and the items of the second, which are left for the clerk.
fn Reader.first_action(self, words: [Word]) -> (List<Word>, List<Int>) {
  if @clause.is_change { return (words.list(), []) }
  for at in 2..words.size {
    if words[at].text is not "and" | "but" and not words[at - 1].written.ends_with(",") { continue }
    start = at + (words[at..].find_where(word => not action_links.has(word)) else break)
    others = @acted_on_apart(words[..at], words[start..]) else continue
    return (words[..at].list(), others)
  }

  (words.list(), [])
}

// The items that `second` does something else to, if it isn't just more of `first`.
fn Reader.acted_on_apart(self, first: [Word], second: [Word]) -> List<Int>? {
  has_verb = name_size(second, @index.titled(@index.all(), second[..1])) == 0
    and not qualifiers.begin(second)
    and not begins_condition(second)
  if not has_verb { return none }

  (one, other) = (intent_of(first), intent_of(second))
  is_same = (one.purpose, one.aim) == (other.purpose, other.aim)
  if is_same or one.purpose is not :main | :delay { return none }

  :these(items, _) = @named(second[1..]) else return none
  object = @named(first)
  has_object = object != :nothing or first[first.size - 1].text is "it" | "this" | "approval"
  is_own = @items_of(object) == items or (object == :nothing and items == @topic.items)
  if has_object and not is_own { items } else { none }
}

// The words of a motion up to where it goes on to say how, when or why.
fn object_of(words: [Word]) -> [Word] {
  for end in 2..words.size {
    // The "to" of "4a to 4d" is part of the object.
    is_range = words[end].text == "to"
      and words[end - 1].begins_with_digit()
      and words.get(end + 1) is some(next)
      and next.begins_with_digit()
    if object_ends.begin(words[end..]) and not is_range { return words[..end] }
  }

  words
}

// The object of "to approve consent, 2c to be heard later" stops short of 2c.
fn Reader.named_by_object(self, words: [Word]) -> Naming {
  if @index.mentions_in_passing(words) {
    whole = @named(words)
    if whole is :consent_bundle(_) | :the_rest(_) { return whole }
  }

  // The name of "the consent calendar for the water district" goes on past its object.
  object = @named(object_of(words))
  if object is :consent_bundle(_) and @named(words) is :consent_bundle(items) {
    :consent_bundle(items)
  } else {
    object
  }
}

// The rest of the words may mention other items, so they count only if the object names none.
// In a motion to put something off, they never count.
fn Reader.named_by_motion(self, words: [Word], object: Naming, intent: Intent) -> Naming {
  // Under the consent calendar, "approval bar 2c" is of the calendar.
  if intent == (Intent { purpose: :main })
      and @is_on_consent()
      and @index.mentions_in_passing(words) {
    return :consent_bundle(@topic.items)
  }

  is_final = intent.purpose == :delay or object is :these(_, _) | :consent_bundle(_)
  if is_final { object } else { @named(words) }
}

// It's empty if the motion can't be paired with confidence.
fn Reader.items_moved(self, draft: Draft) -> List<Int> {
  if @picked() is some(items) { return items }
  if @marked_item() is some(item) { return [item] }
  if draft.is_off_agenda { return [] }
  match draft.naming {
    :nothing => if draft.is_announced { @topic.items } else { @items_assumed(draft) }
    // In "With item 5 removed, Chen moved to approve the agenda", item 5 is only a change.
    :these([item], false) if begins_with_agenda(draft.words) => [item]
    // A motion may echo another item's title by chance.
    :these([_], false) if draft.is_announced or @fits_topic(draft) => @topic.items
    :the_rest(_) if draft.intent.purpose == :delay => @unmentioned()
    // A pull only keeps an item out of a main motion, so a motion to put off has to leave it out.
    :consent_bundle(items) if draft.intent.purpose == :delay =>
      items.filter(item => not @is_left_out_here(item))
    else => @items_of(draft.naming)
  }
}

// A motion that names nothing is on the topic, unless it has subject matter of its own.
fn Reader.items_assumed(self, draft: Draft) -> List<Int> {
  if draft.intent.purpose == :delay and @main_motion() is some(main) { return main.items }
  is_general = keywords(draft.matter(draft.gist)).is_empty()

  // The clerk has said that it isn't, perhaps when an earlier release asked her.
  if @clause.choice == :added or (@clause.choice == :aside and draft.intent.purpose.is_main) {
    return []
  }

  // "Moved to postpone it" is more likely to mean a pulled item than the whole bundle.
  is_on_topic = if @topic.items.size > 1 {
    is_general and draft.intent.purpose.is_main
  } else {
    @fits_topic(draft) or (is_general and @is_topic_open(draft))
  }

  if is_on_topic { return @topic.items }

  // An item that was only mentioned mustn't keep a motion from the one under discussion.
  if @discussion.mentions.is_empty() or @topic.items.is_empty() { return [] }
  if is_general { return @topic.items }
  fits = @discussion.items is [item] and @index.shares_a_word(item, draft.matter(draft.words))
  if fits { @discussion.items } else { [] }
}

fn Draft.matter(self, words: [Word]) -> List<Word> {
  if @intent.purpose != :delay { return words }
  object_of(words).filter(word => not delay_talk.has(word))
}

fn Reader.fits_topic(self, draft: Draft) -> Bool {
  @current() is some(item)
    and @index.shares_a_word(item, draft.matter(draft.words))
    and @is_topic_open(draft)
}

fn Reader.is_topic_open(self, draft: Draft) -> Bool {
  draft.intent.purpose == :reopening
    or not @topic.items.any(item => @is_finished(item, draft.intent.purpose))
}

fn Reader.standing_outcome(self, item: Int) -> Outcome? {
  standing.standing_of(@floor.log, item).outcome()
}

// Whether the item takes no more motions of this kind, until the notes come back to it.
fn Reader.is_finished(self, item: Int, purpose: Purpose) -> Bool {
  standing.standing_of(@floor.log, item) is :decided(outcome, at)
    and (outcome.weight == :final or (outcome.weight == :put_off and purpose.is_main))
    and at >= @topic.headed_at
}

fn Reader.unmentioned(self) -> List<Int> {
  @index.all().filter(item => {
    not @index.items[item].is_routine
      and standing.standing_of(@floor.log, item) == :open(:unmentioned)
  })
}

fn Reader.add_unlisted(edit self, draft: Draft) -> Int {
  wording = Text(written(draft.words).trim_prefix("to ").trim_prefix("that "))
  has_subject = not keywords(draft.words).is_empty() or draft.words.any(word => word.is_veiled)
  title = if has_subject {
    capitalized(wording)
  } else if @topic.heading != "" {
    @topic.heading
  } else {
    title_for_line(@clause.place.line)
  }

  repeats = @unlisted.motions.count(earlier => @index.items[earlier.item].title == title)
  item = @index.add(Item { key: unlisted_key(title, repeats), title })
  guess = match draft.naming {
    :doubtful(some(guessed)) => some(guessed)
    _ if not @topic.items.is_empty() and @discussion.items is [discussed] => some(discussed)
    else => @topic.last_item
  }

  @unlisted.motions.push(Unlisted { item, place: @clause.place, guess })
  item
}
