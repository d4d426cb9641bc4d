// Which items have been pulled from a bundle.
part of minutes

// Records what the words pull from a bundle, and returns the other words.
fn Reader.take_pulls(edit self, words: [Word]) -> List<Word> {
  pull = find_pull(words) else return words
  bundled = @index.all().filter(item => @is_bundled_now(item))
  var items = @index.mentioned(pull.named, bundled)

  // Another calendar may have its own "minutes", or its own item b.
  if @index.has_several_calendars() and @calendar_under_discussion() is some(calendar) {
    near = @index.mentioned(pull.named, calendar)
    items = bundled.filter(item => items.has(item) or near.has(item))
  }

  if items.is_empty() and pull.is_firm and pull.is_exception {
    items = @index.picked_out(pull.named, bundled)
  }

  if pull.is_all_but {
    staying = items + @index.picked_out(pull.named, bundled)
    items = bundled.filter(item => {
      not staying.has(item)
        and staying.any(other => @index.items[other].calendar == @index.items[item].calendar)
    })
  }

  // "Remove the dead oak" may be the item's own title.
  if not pull.is_firm {
    items.retain(item => find_pull(words_of(@index.items[item].title)) is none)
  }

  if not items.is_empty() {
    @pull(@not_kept_in(items, @clause.place), may_take_up: not pull.is_exception)
    has_more = pull.listed().any(part => @names_nothing(part))
      or @has_unknown_after_comma(pull, items, bundled)
    if has_more and not @pull_as_told(may_be_several: true) {
      @floor.remark(@clause.place, :pulled_unknown)
    }

    return pull.kept
  }

  // In "2c: pulled by Diaz", the item is named apart from the pull.
  if @named(pull.kept) is :these([item], _) and bundled.has(item) and pull.is_firm {
    @pull([item])
    return []
  }

  if not pull.is_firm and not @removes_some_item(pull, bundled) { return words }
  @pull_unnamed(pull)
  pull.kept
}

fn Reader.names_nothing(self, words: [Word]) -> Bool {
  all = @index.all()
  @index.mentioned(words, all).is_empty() and @index.picked_out(words, all).is_empty()
}

// As "pulled 2b, the arborist deal" has. `pulled` are the items that it does name.
fn Reader.has_unknown_after_comma(self, pull: Pull, pulled: [Int], bundled: [Int]) -> Bool {
  pull.after_commas().any(span => {
    thing = pull.named[span.start..span.end]
    not @index.mentioned(pull.named[..span.start], pulled).is_empty()
      and not pulled.any(item => not @index.picked_out(thing, [item]).is_empty())
      and @index.picked_out(thing, bundled).is_empty()
  })
}

// As "Diaz removed one item" does, or "removed the contract" if there are two.
fn Reader.removes_some_item(self, pull: Pull, bundled: [Int]) -> Bool {
  is_of_item = pull.named.any(word => word.text is "item" | "items" | "one")
    or bundled.any(item => @index.shares_a_word(item, pull.named))
  @is_on_consent() and pull.is_removal() and is_of_item and @names_nothing(pull.named)
}

// As in "Chen moved consent, carried 5-0, 2c pulled". `naming` is the motion's.
fn Reader.take_late_pulls(edit self, words: [Word], naming: Naming) {
  topic = copy @topic.items
  if (if naming == :nothing { topic } else { @items_of(naming) }).size <= 1 { return }
  _ = @take_pulls(words)
  @topic.items = topic
}

// For a pull that names nothing in a bundle, as in "Diaz pulled it".
fn Reader.pull_unnamed(edit self, pull: Pull) {
  if @pull_as_told(pull.may_be_several()) { return }
  if @named(pull.named) is :these(items, true) { return @pull(items) }
  if @current() is some(item) and @could_be_pulled(item) and not @was_pulled(item) {
    return @pull([item])
  }

  @floor.remark(@clause.place, :pulled_unknown)
}

// Pulls what the clerk has said that the clause pulled. Returns whether she has said it all.
fn Reader.pull_as_told(edit self, may_be_several: Bool) -> Bool {
  told = @index.all().filter(item => @answer_on(item) == true)
  if not told.is_empty() {
    @pull(told)
    if not may_be_several { return true }
  }

  choice_in(@clerk.marks, @clause.place, :pull) is not none
}

fn Reader.pull(edit self, items: [Int], may_take_up: Bool = true) {
  // An item that's pulled after the bundle's vote, or is called pulled again, is being taken up.
  is_taken_up = may_take_up and items is [item] and (@was_bundled(item) or @was_pulled(item))
  for item in items { @floor.remark(@clause.place, :pulled(item)) }
  if is_taken_up and @floor.pending.is_empty() {
    @set_topic(items)
  } else if items == @topic.items {
    // The next motion may be on this item or on the rest, so it has to say which.
    @set_topic([])
  }
}

// An amendment that puts off or denies some of a bundle's items takes them out of it.
fn Reader.pull_by_amendment(edit self, amendment: Motion) {
  bundle = copy (@main_motion() else return)
  if bundle.purpose == :main or bundle.aim != :approved or amendment.amends != bundle.id { return }
  for change in [amendment] + @amendments_in_force(amendment) {
    words = words_of(change.wording)
    is_against = find_misgiving(words, @index) is not none
      or turns_around(words, :approved, @index.titled(bundle.items, words))
    if not is_against { continue }
    said = words[..words.find_where(word => word.text == "until") else words.size]
    items = @index.mentioned(said, bundle.items) + @index.picked_out(said, bundle.items)
    if not items.is_empty() {
      @pull(@not_kept_in(Set.of(items).keys(), change.place), may_take_up: false)
    } else if not @pull_as_told(may_be_several: true) {
      @floor.remark(@clause.place, :pulled_unknown)
    }
  }
}

fn Reader.could_be_pulled(self, item: Int) -> Bool {
  @index.items[item].is_consent() or @floor.log.any(moment => {
    moment.event is :moved(motion) and motion.items.size > 1 and motion.items.has(item)
  })
}

// Items that are being taken together count too, before any motion is made on them.
fn Reader.is_bundled_now(self, item: Int) -> Bool {
  (@topic.items.size > 1 and @topic.items.has(item)) or @could_be_pulled(item)
}

fn Reader.was_pulled(self, item: Int) -> Bool {
  @floor.log.any(moment => moment.event == :remark(:pulled(item)))
}

fn Reader.is_left_out_here(self, item: Int) -> Bool {
  @floor.log.any(moment => {
    moment.place == @clause.place
      and moment.event is :remark(:pulled(named) | :singled_out(named))
      and named == item
  })
}

// Whether a bundle that lists the item has passed.
fn Reader.was_bundled(self, item: Int) -> Bool {
  @floor.log.any(moment => {
    moment.is_passage()
      and moment.event is :ended(motion, _)
      and motion.purpose == :bundle
      and motion.items.has(item)
      and not standing.is_in_question(@floor.log, motion.place)
  })
}

// Dealing with an item on its own takes it out of a bundle that has yet to be voted on.
fn Reader.take_apart(edit self, items: [Int]) {
  is_whole_bundle = @index.is_calendar(items) or @main_motion()?.items == items
  for item in items {
    if @is_waiting(item) and not is_whole_bundle { @floor.remark(@clause.place, :pulled(item)) }
  }
}

// It's in a bundle that has yet to pass.
fn Reader.is_waiting(self, item: Int) -> Bool {
  @could_be_pulled(item) and not @was_bundled(item) and not @was_pulled(item)
}
