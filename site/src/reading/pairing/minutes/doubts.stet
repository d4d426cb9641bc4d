// Which items may have been pulled from a bundle, in words that the page doesn't know.
part of minutes

// These show that an item stayed in.
const staying_before = Phrases("""
  abstaining on, abstained on, abstains on, abstaining from, abstained from, not pull
  """)

const staying_after = Phrases("""
  not pulled, was not pulled, were not pulled, stayed in, stays in, stayed on, stays on, remains on,
  remained on
  """)

// A bundled item that's named by its number, before the bundle's vote or in that vote's sentence,
// is in doubt until the clerk says whether it was pulled. So is one that a word of its title picks
// out, if the clause may be taking something out.
fn Reader.note_doubts(edit self, statement: Statement) {
  lists = @cited_lists(statement.words)
  leaving = words_of_leaving(statement.words)
  if lists.is_empty() and leaving.is_empty() { return }
  if find_pull(statement.words)?.is_all_but == true { return }
  bundle = @bundle_in(statement.sentence)
  moved = bundle?.items else []
  remaining = moved.filter(item => {
    bundle is some(motion)
      and not standing.is_pulled_from(@floor.log, @floor.log.size, motion, item)
  })

  for items in lists {
    // To list a whole bundle singles out nothing.
    is_whole = items == moved
      or (items == remaining and bundle?.place == @clause.place)
      or @index.is_calendar(items)
    if is_whole and items.size > 1 { continue }
    for item in items {
      if remaining.has(item) or (not moved.has(item) and @is_waiting(item)) { @note_doubt(item) }
    }
  }

  bundled = @index.all().filter(item => @is_bundled_now(item))
  for item in @index.picked_out(leaving, bundled) {
    is_taken_together = @topic.items.size > 1 and @topic.items.has(item) and bundle is none
    is_in = @is_waiting(item) or (is_taken_together and not @was_pulled(item))
    if remaining.has(item) or (is_in and not @was_bundled(item)) { @note_doubt(item) }
  }
}

fn Reader.note_doubt(edit self, item: Int) {
  doubt = floor.Event.remark(:singled_out(item))
  if @floor.log.any(moment => moment.place == @clause.place and moment.event == doubt) { return }
  match @answer_on(item) {
    none => @floor.remark(@clause.place, :singled_out(item))
    some(true) => @floor.remark(@clause.place, :pulled(item))
    some(false) => {}
  }
}

// Whether the clerk has said that this clause pulled the item.
fn Reader.answer_on(self, item: Int) -> Bool? { @answer_at(@clause.place, item) }

fn Reader.answer_at(self, place: Place, item: Int) -> Bool? {
  item_key = @index.items[item].key
  @clerk.answers.first_where(it => it.place == place and it.item_key == item_key)?.was_pulled
}

// The lists of items that the words cite, apart from those that they say stayed in.
fn Reader.cited_lists(self, words: [Word]) -> List<List<Int>> {
  lists = @index.lists(words, @item_at_hand()).filter(list => {
    lead = words[..list[0].at].filter(word => word.text is not "item" | "items")
    is_included = lead is [.., before, last] and last.text == "including" and before.ends_phrase
    is_in = is_included or staying_before.begin(lead.last_items(2))
    not is_in and not staying_after.begin(words[list[list.size - 1].at + 1..])
  })

  lists.map(list => Set.of(list.flat_map(citation => citation.items)).keys())
}

// The bundle that's pending, or else one that has passed since the sentence began.
fn Reader.bundle_in(self, sentence: Place) -> Motion? {
  if @main_motion() is some(main) and main.purpose != :main { return main }
  moment =
    try @floor.log.last_where(it => it.is_passage() and it.purpose() is some(:bundle | :regrouped))
  :ended(motion, _) = moment.event else return none
  is_since = (moment.place.line, moment.place.clause) >= (sentence.line, sentence.clause)
  if is_since { motion } else { none }
}

// Whether a motion on several items is on just those, as "2a and 2b" is. The whole calendar or a
// range may still be written down after one of its items has left it.
fn Reader.picks_out(self, items: [Int], draft: Draft) -> Bool {
  if items == @topic.items and not @index.is_calendar(items) and not @has_new_doubt() {
    return true
  }

  has_range = @index.lists(draft.words, @current())
    .any(list => { Set.of(list.map(citation => citation.at)).size < list.size })

  draft.naming is :these(_, _) and not has_range
}

// Whether an item has been singled out since the clause that took up the topic.
fn Reader.has_new_doubt(self) -> Bool {
  taking_up = floor.Event.remark(:taken_up(@topic.items))
  at = @floor.log.find_last_where(it => it.event == taking_up) else return false
  @floor.log[at..].any(
    it => it.event is :remark(:singled_out(_)) and it.place != @floor.log[at].place
  )
}

fn Reader.is_on_consent(self) -> Bool {
  @topic.items.size > 1
    and @index.is_calendar(@topic.items)
    and @topic.items.any(item => @is_waiting(item))
}
