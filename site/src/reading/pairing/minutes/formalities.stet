// Keeps a formality, such as the roll call or public comment, from a motion that doesn't name it.
part of minutes

// After these, a formality is only where something was raised, or how it was voted on.
const in_passing = Phrases("a, by, on, from, in, during, at, under, after, before")

// Whether the item mustn't get the motion, though it's one of the `items` that it seems to be on.
fn Reader.is_spared(self, item: Int, items: [Int], draft: Draft) -> Bool {
  if @marked_item() is not none or draft.intent.purpose == :reopening or @is_pending(items) {
    return false
  }

  // Each speaker's request is a matter of its own.
  if @unlisted.raised.has(item) { return draft.naming == :nothing and not @fits_topic(draft) }

  // If it may be a stage of another item, the clerk is asked which of the two the motion was on.
  @index.items[item].is_formality()
    and (items == @discussion.items or @fork_to(items, @floor.log.size) is none)
    and not @names_formality(draft.own_words(), item)
}

// In "Public comment: crosswalk referred", the heading is none of them.
fn Draft.own_words(self) -> [Word] {
  if not @motion.is_implied {
    return if @intent.purpose == :delay { object_of(@gist) } else { @gist }
  }

  rest = @gist[@gist.find_where(word => word.ends_heading()).map(at => at + 1) else 0..]
  if keywords(rest).is_empty() and @motion.mover == "" { @gist } else { rest }
}

// One word of its title won't do, as in "to call an election".
fn Reader.names_formality(self, said: [Word], item: Int) -> Bool {
  if @named(said) is :these(items, true) and items.has(item) { return true }

  // A poll has taken the meaning out of "roll call".
  words = words_of(written(said))
  span = formalities.find(words) else return false
  name = words[span.start..span.end]
  lead = words[..span.start].filter(word => word.text != "the")
  is_in_passing = lead.last() is some(last)
    and (in_passing.has(last) or last.ends_phrase or (last.text, name[0].text) == ("to", "pledge"))
  not is_in_passing and @index.titled([item], name).size == name.size
}
