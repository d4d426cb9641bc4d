// Which items the meeting is on, and which have been pulled from a bundle.
part of minutes

const turning = Phrases("""
  took up, take up, taken up, taken, moved on, moved up, moved to item, returned to, back to,
  turned to, early, out of order
  """)

fn Reader.read_remark(edit self, statement: Statement) {
  words = @take_pulls(statement.topic)
  if words.size == statement.topic.size and @marked_item() is some(item) { return @take_up([item]) }
  if words.is_empty() { return }

  // While a motion is pending, other items are often mentioned without being taken up.
  opening = words[..words.find_where(word => word.ends_phrase).map(at => at + 1) else words.size]
  if opening.any(word => word.text == "vote") { return }
  is_turning = turning.are_in(words)
  if hearsay.are_in(opening) and not is_turning and not starts_with_number(words) { return }
  naming = @named(if @named(opening) == :nothing { words } else { opening })
  is_announced =
    is_turning or starts_with_number(words) or (@place.clause == 0 and opening.size <= 6)
  if @floor.pending.is_empty() or is_announced { @turn_to(naming, words) }
}

fn starts_with_number(words: [Word]) -> Bool {
  words.first() is some(first) and (first.text is "item" | "items" or first.text[0].is_digit())
}

fn Reader.named(self, words: [Word]) -> Naming { @index.named(words, @current()) }

// The items that a naming picks out. It's empty if there's any doubt.
fn Reader.items_of(self, naming: Naming) -> List<Int> {
  match naming {
    :these(items, _) => items
    :consent_bundle => @index.consent_items()
    :the_rest => @index.consent_items().filter(item => not @was_bundled(item))
    :nothing | :doubtful(_) => []
  }
}

fn Reader.turn_to(edit self, naming: Naming, words: [Word]) {
  is_heading = words.last() is some(last)
    and last.ends_phrase
    and not last.written.ends_with(",")
    and not keywords(words).is_empty()
  match naming {
    :these(_, _) | :consent_bundle => @take_up(@items_of(naming))
    :doubtful(guess) => @lose_topic(written(words), guess else @last_item)
    :nothing if is_heading and @floor.pending.is_empty() => @lose_topic(written(words), @last_item)
    else => {}
  }
}

fn Reader.lose_topic(edit self, heading: Str, guess: Int?) {
  @floor.clear(:unrecorded)
  @topic = []
  @heading = heading
  @last_item = guess
}

fn Reader.take_up(edit self, items: [Int]) {
  if items == @topic or @is_pending(items) { return }
  @floor.clear(:unrecorded)
  @set_topic(items)
  business = items.filter(item => not @index.items[item].is_routine)
  if not business.is_empty() { @floor.remark(@place, :taken_up(business)) }
  for item in items {
    if @index.items[item].is_routine { @floor.remark(@place, :settled(item, :noted)) }
  }
}

fn Reader.set_topic(edit self, items: [Int]) {
  @topic = items
  @heading = ""
  if items is [item] { @last_item = item }
}

// Whether the motion at the bottom of the pile is on all of these items.
fn Reader.is_pending(self, items: [Int]) -> Bool {
  @floor.pending.first() is some(motion) and items.all(item => motion.items.has(item))
}

// Records what the words pull from a bundle, and returns the other words.
fn Reader.take_pulls(edit self, words: [Word]) -> List<Word> {
  pull = find_pull(words) else return words
  bundled = @index.all().filter(item => @could_be_pulled(item))
  var items = @index.mentioned(pull.named, bundled)
  if not pull.is_firm {
    // "Remove the dead oak" may be the item's own title.
    items.retain(item => find_pull(words_of(@index.items[item].title)) is none)
    if items.is_empty() { return words }
  }

  if items.is_empty() { items = @items_pulled_by(pull.named) }
  if items.is_empty() and @choice() != :aside { @floor.remark(@place, :pulled_unknown) }
  for item in items { @floor.remark(@place, :pulled(item)) }

  // Once the bundle's vote is over, an item is pulled in order to take it up.
  if items is [item] and @floor.pending.is_empty() and @was_bundled(item) { @set_topic([item]) }
  pull.kept
}

// For a pull that names nothing in a bundle, as in "Diaz pulled it".
fn Reader.items_pulled_by(self, words: [Word]) -> List<Int> {
  if @marked_item() is some(item) { return [item] }
  if @named(words) is :these(items, true) { return items }
  means_topic = words.any(word => word.text is "it" | "this") or words.size == 1
  if means_topic and @current() is some(item) and @could_be_pulled(item) { [item] } else { [] }
}

fn Reader.could_be_pulled(self, item: Int) -> Bool {
  @index.items[item].is_consent or @floor.log.any(moment => {
    moment.event is :moved(motion) and motion.items.size > 1 and motion.items.has(item)
  })
}

fn Reader.was_pulled(self, item: Int) -> Bool {
  @floor.log.any(moment => moment.event == :remark(:pulled(item)))
}

// Whether a bundle that lists the item has passed.
fn Reader.was_bundled(self, item: Int) -> Bool {
  @floor.log.any(moment => {
    moment.is_passage()
      and moment.event is :ended(motion, _)
      and motion.purpose == :bundle
      and motion.items.has(item)
  })
}

// Dealing with an item on its own takes it out of a bundle that has yet to be voted on.
fn Reader.single_out(edit self, items: [Int]) {
  is_whole_bundle = items == @index.consent_items() or @main_motion()?.items == items
  for item in items {
    is_waiting = @could_be_pulled(item) and not @was_bundled(item) and not @was_pulled(item)
    if is_waiting and not is_whole_bundle { @floor.remark(@place, :pulled(item)) }
  }
}
