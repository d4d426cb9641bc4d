// Which items the meeting is on.
part of minutes

const turning = Phrases("""
  took up, take up, taken up, taken, moved on, moved up, moved to item, returned to, back to,
  turned to, early, out of order
  """)

// The topic follows any naming of an item. `Discussion` follows only a plain turn to one.
data Topic {
  // The items that a motion is on if it names none, and the last single item that was.
  items: List<Int> = [],
  last_item: Int? = none,
  // The size of the log when the notes last gave the topic a heading, or 0 if they haven't.
  headed_at: Int = 0,
  // A heading in the notes that names no item. It gives a title to the motion that follows.
  heading: Text = "",
}

fn Reader.read_remark(edit self, statement: Statement) {
  words = @take_pulls(statement.topic)
  if words.size == statement.topic.size and @marked_item() is some(item) {
    @take_up([item])
    return @note_heading(statement, [item])
  }

  if words.is_empty() { return }

  // While a motion is pending, other items are often mentioned without being taken up.
  opening = first_phrase(words)
  if opening.any(word => word.text == "vote") { return }
  is_turning = turning.are_in(words)
  is_heading = starts_with_number(words) or is_agenda_with_change(words)
  if hearsay.are_in(opening) and not is_turning and not is_heading { return }
  naming = @named_by_heading(if @named_by_heading(opening) == :nothing { words } else { opening })
  is_heard_again = naming is :these([item], _) and @standing_outcome(item) is not none
  if is_heard_again and @may_be_stage(words, @items_of(naming)) { return }

  is_announced =
    is_turning or starts_with_number(words) or (@clause.place.clause == 0 and opening.size <= 6)
  if not @floor.pending.is_empty() and not is_announced { return }

  // Talk of one consent item doesn't leave the bundle, but a heading for it does.
  is_in_bundle =
    @is_on_consent() and naming is :these(items, true) and items.all(item => @is_waiting(item))
  if not is_in_bundle or is_turning or name_size(words, @titled(words, naming)) == words.size {
    @turn_to(naming, words)
    @note_heading(statement, @items_of(naming))
  } else if starts_with_number(words) and @floor.pending.is_empty() {
    // The next motion may be on this item or on the rest, so it has to say which.
    @set_topic([])
  }
}

// "Public comment" may be an item of its own, or a stage of one that has no outcome yet.
fn Reader.may_be_stage(self, words: [Word], items: [Int]) -> Bool {
  stages.begin(words)
    and not @index.titled(items, words[..1]).is_empty()
    and items.all(item => @index.items[item].is_routine)
    and items != @discussion.items
    and is_undecided(@floor.log, @discussion.items)
}

// An item that has been decided takes no more motions, unless the notes plainly come back to it.
fn Reader.note_heading(edit self, statement: Statement, items: [Int]) {
  if items == @topic.items and @is_turn(statement, items) { @topic.headed_at = @floor.log.size }
}

// A roll call is attendance if no motion is pending, unless it's counted once business has begun.
fn Reader.is_attendance(self, statement: Statement) -> Bool {
  poll = statement.poll else return false
  if not roll_call.are_in(statement.words) or not @floor.pending.is_empty() { return false }
  if @is_motion_cut_short() { return false }
  has_decision = statement.proposal is not none
    or statement.result?.verdict is some(verdict) and verdict != :became(:noted)
  is_counted =
    poll.has_votes() or statement.counted is not none or find_tally(statement.words) is not none
  items = @topic.items + @items_of(@named(statement.topic))
  has_begun = @topic.heading != "" or items.any(item => not @index.items[item].is_routine)
  not has_decision and not (is_counted and has_begun)
}

fn Reader.named(self, words: [Word]) -> Naming {
  match @index.named(words, @current()) {
    :consent_bundle(items) => :consent_bundle(@calendar_meant(items, words))
    :the_rest(items) => :the_rest(@calendar_meant(items, words))
    naming => naming
  }
}

// The items that a naming picks out. It's empty if there's any doubt.
fn Reader.items_of(self, naming: Naming) -> List<Int> {
  match naming {
    :these(items, _) | :consent_bundle(items) => items
    :the_rest(items) => items.filter(item => not @was_bundled(item))
    :nothing | :doubtful(_) => []
  }
}

fn Reader.turn_to(edit self, naming: Naming, words: [Word]) {
  is_heading = words.last() is some(last) and last.ends_heading() and not keywords(words).is_empty()
  match naming {
    :these(_, _) | :consent_bundle(_) => @take_up(@items_of(naming))
    :doubtful(guess) => @lose_topic(written(words), guess else @topic.last_item)
    :nothing if is_heading and @floor.pending.is_empty() =>
      @lose_topic(written(words), @topic.last_item)
    else => {}
  }
}

fn Reader.lose_topic(edit self, heading: Str, guess: Int?) {
  if @is_aside() { return }
  @floor.clear(:unrecorded)
  @topic.items = []
  @topic.heading = heading
  @topic.last_item = guess
}

fn Reader.take_up(edit self, items: [Int]) {
  if @is_aside() or items == @topic.items or @is_pending(items) { return }
  @floor.clear(:unrecorded)
  @set_topic(items)
  business = items.filter(item => not @index.items[item].is_routine)
  if not business.is_empty() { @floor.remark(@clause.place, :taken_up(business)) }
  for item in items {
    if @index.items[item].is_routine { @floor.remark(@clause.place, :settled(item, :noted)) }
  }
}

fn Reader.set_topic(edit self, items: [Int]) {
  if @is_aside() { return }
  if items != @topic.items { @topic.headed_at = 0 }
  @topic.items = items
  @topic.heading = ""
  if items is [item] { @topic.last_item = item }
}

// Whether the motion at the bottom of the pile is on all of these items.
fn Reader.is_pending(self, items: [Int]) -> Bool {
  @floor.pending.first() is some(motion) and items.all(item => motion.items.has(item))
}
