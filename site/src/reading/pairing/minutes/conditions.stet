// Leaves out a motion's conditions and grounds, since an item in those isn't what's being decided.
part of minutes

// These begin a condition if only the verb comes before them, so not in "to proceed with item 5".
const manners = Phrases("with, without, as, like, after, before, when, upon, per")

// These may also begin a title, as in "to approve pending bills", so they need a number too.
const loose_manners = Phrases("pending, using, following, providing, given")

fn Reader.without_conditions(self, words: [Word]) -> List<Word> {
  var kept = List<Word>(), at = 0
  while at < words.size {
    if @condition_end(words, at) is some(end) {
      at = end
    } else {
      kept.push(words[at])
      at += 1
    }
  }

  // "To hire Apex per item 4" may have no other way to say that it's on the topic.
  is_on_topic = kept.size < words.size
    and not @topic.items.is_empty()
    and @items_of(@named(words)) == @topic.items
    and not keywords(kept).is_empty()
    and @named(kept) == :nothing
  if is_on_topic { words } else { kept }
}

// Where the condition that begins at `start` ends, if one does.
fn Reader.condition_end(self, words: [Word], start: Size) -> Size? {
  if not @is_condition(words[..start], words[start..]) { return none }
  if @index.is_in_a_title(words[start..].first_items(2)) { return none }
  if start > 0 and not words[start - 1].ends_phrase { return words.size }

  // With no comma, "Because of the cost the fence" doesn't show where it ends.
  end = phrase_end(words, start)
  if start > 0 or words[end - 1].ends_phrase { end } else { none }
}

fn Reader.is_condition(self, before: [Word], rest: [Word]) -> Bool {
  if begins_condition(rest) { return true }
  if not manners.begin(rest) and not loose_manners.begin(rest) { return false }
  if not keywords(before).is_empty() or not intent_of(before).is_plain { return false }
  naming = @named(rest[1..])
  if manners.begin(rest) { naming != :nothing } else { naming is :these(_, true) }
}

// The commas of "items 5, 6 and 7" don't end it.
fn phrase_end(words: [Word], start: Size) -> Size {
  for end in start + 1..words.size {
    is_listing = words[end - 1].begins_with_digit() and words[end].begins_with_digit()
    if words[end - 1].ends_phrase and not is_listing { return end }
  }

  words.size
}

// The words that say what a motion would do. A condition that isn't set off may have swallowed the
// end of them.
fn operative_words(words: [Word], gist: [Word]) -> List<Word> {
  if words.starts_with(gist) and not gist.is_empty() { words } else { gist }
}
