// Tells words that plainly put an item before the council from those that only mention it.
part of index

const name_filler = Phrases("the, item, items, agenda item, no, number, and, &, through, thru")

// Only a meeting does these.
const taking_up =
  Phrases("took up, takes up, agreed to take up, moved on to, moving on to, turned to")

// These count only if it's the council that does them, so not in "Savings go back to item 6".
const going_to = Phrases("""
  back to, back on, on to, onto, over to, moved to, moving to, returned to, return to, returning to,
  take up, taking up, turning to, skipped to, proceeded to, resumed, next, next up, next is, next was, now, then
  """)

const taken_up = Phrases("""
  taken up, taken, heard, considered, discussed next, moved up, resumed, early, next, up next,
  out of order
  """)

const council = Phrases("""
  the, council, board, members, we, chair, mayor, meeting, discussion, then, now, and, went, came,
  going, took, heard, considered
  """)

const auxiliaries = Phrases("was, were, is, are")
const timings = Phrases("early, first, next, now, again, out of order, before, ahead, after")
const sequels = Phrases("""
  for, with, as, at, so, because, except, excluding, not including, without, minus, by consensus
  """)

// Before an item's name, these show that something else is being decided.
const relations = Phrases("as, from, by, with, in, like, per, same, than, instead, lieu, light")
const lead_ins = Phrases("""
  the, a, an, off, back, over, up, approve, approval, adopt, adoption, accept, acceptance, deny,
  denial, postponement, and file, and approve, and adopt, amended, revised, proposed, consent,
  resolution, ordinance, first reading, second reading, staff recommendation, action, vote, motion,
  request to, postpone
  """)

const verbs_with = Phrases("proceed with, go ahead with, go with, move forward with")
const belonging = Phrases("of, on, for, regarding, re")

// Some words that do nothing but name items. They name them in full if they have each one's number
// or whole title.
data Name { start: Size, end: Size, is_full: Bool }

// The longest name of the items that begins at each word.
fn Index.names_in(self, words: [Word], items: [Int]) -> List<Name> {
  cited = citations(words, @numbers, items).filter(it => it.items.any(item => items.has(item)))
  var names = List<Name>()
  for start in 0..words.size {
    if start > 0 and words[start].written.starts_with("(") { continue }
    var end = start
    while @name_part_end(words, end, items, cited) is some(next) { end = next }
    said = words[start..end]
    if said.is_empty() or said[said.size - 1].written.ends_with("'s") { continue }
    in_part = items.filter(item => {
      not cited.any(it => start <= it.at < end and it.items.has(item))
        and not @titles[item].is_whole_in(said)
        and not (@items[item].is_consent() and said.any(word => word.text == "consent"))
    })

    if in_part.all(item => @shares_a_word(item, said)) {
      names.push(Name { start, end, is_full: in_part.is_empty() })
    }
  }

  names
}

fn Index.name_part_end(self, words: [Word], at: Size, items: [Int], cited: [Citation]) -> Size? {
  word = try words.get(at)
  if at > 0 and word.written.starts_with("(") {
    return at + 1 + (try words[at..].find_where(it => it.written.has(')')))
  }

  is_range =
    word.text == "to" and cited.any(it => it.at == at - 1) and cited.any(it => it.at == at + 1)
  is_name = is_range
    or cited.any(it => it.at == at)
    or items.any(item => @titles[item].has_own(word))
    or (items.all(item => @items[item].is_consent())
      and word.text is "consent" | "calendar" | "agenda")
    or items.any(item => @tells_apart(word, item))
  if is_name { at + 1 } else { name_filler.end_at(words, at) }
}

// Whether the sentence is just the items' numbers or whole titles.
pub fn Index.is_bare_heading(self, sentence: [Word], items: [Int]) -> Bool {
  @names_in(sentence, items)
    .any(name => name.start == 0 and name.end == sentence.size and name.is_full)
}

// Whether it begins with their numbers or words of their titles, and then a colon or a dash. A full
// stop will do after a number.
pub fn Index.begins_with_heading(self, sentence: [Word], items: [Int]) -> Bool {
  end = sentence.find_where(word => word.ends_heading() or is_label(word)) else return false
  @names_in(sentence[..end + 1], items).any(name => name.start == 0 and name.end > end)
}

fn is_label(word: Word) -> Bool {
  (word.has_full_stop() or word.written.ends_with(")"))
    and parts_of(word.text).all(part => is_part(part))
}

// Whether a sentence is a heading, or else plainly turns to some item.
pub fn Index.is_new_business(self, sentence: [Word]) -> Bool {
  last = sentence.last() else return false
  if last.ends_heading() and not keywords(sentence).is_empty() { return true }
  end = sentence.find_where(word => word.ends_heading()).map(at => at + 1) else sentence.size
  items = match @named(sentence[..end], none) {
    :these(items, _) | :consent_bundle(items) => items
    :doubtful(_) => return sentence[0].text == "item"
    :nothing | :the_rest(_) => return false
  }

  @names_in(sentence, items).any(name => name.start == 0 and name.end == sentence.size)
    or @begins_with_heading(sentence, items)
    or @goes_to(sentence, items)
    or @takes_out_of_turn(sentence, items)
}

// As "Back to item 5" and "Council took up the fence" do.
pub fn Index.goes_to(self, words: [Word], items: [Int]) -> Bool {
  @names_in(words, items).any(name => {
    lead = words[..name.start]
    is_closed(words, name.end) and not hearsay.are_in(lead) and ends_in_turn(lead)
  })
}

fn ends_in_turn(lead: [Word]) -> Bool {
  for at in 0..lead.size {
    if taking_up.end_at(lead, at) == lead.size { return true }
    if going_to.end_at(lead, at) == lead.size and is_council(phrase_before(lead, at)) {
      return true
    }
  }

  false
}

fn is_council(words: [Word]) -> Bool {
  is_chair = words.first()?.text is some("mayor" | "chair")
  words.all(word => council.has(word) or (is_chair and word.is_capitalized()))
}

// As "Item 5 taken early" does.
pub fn Index.takes_out_of_turn(self, words: [Word], items: [Int]) -> Bool {
  @names_in(words, items).any(name => {
    at = auxiliaries.end_at(words, name.end) else name.end
    council.cover(phrase_before(words, name.start))
      and taken_up.end_at(words, at) is some(end)
      and is_closed(words, end)
  })
}

// Whether what comes before `end` is complete, as "item 6" isn't in "item 6 funds".
fn is_closed(words: [Word], end: Size) -> Bool {
  rest = words[end..]
  rest.is_empty()
    or words[end - 1].ends_phrase
    or sequels.begin(rest)
    or auxiliaries.cover(rest)
    or (timings.end_at(words, end) is some(next)
      and (rest[0].text is not "next" | "first" or is_closed(words, next)))
}

// Whether the items' numbers or whole titles are the subject of a result, as in "Item 5 approved".
pub fn Index.is_subject(self, words: [Word], items: [Int]) -> Bool {
  @names_in(words, items).any(name => {
    lead = phrase_before(words, name.start).filter(word => not council.has(word))
    end = name.end + name_size(words[name.end..], [])
    name.is_full
      and leads_directly(lead)
      and (is_closed(words, end) or sidetrack_in(words[name.end..], []) is not none)
  })
}

// Whether they're what a motion's verb is done to. If `is_exact`, they have to follow the verb and
// end its phrase, which "the advice of the staff report" doesn't.
pub fn Index.is_object(self, words: [Word], items: [Int], is_exact: Bool) -> Bool {
  verb = words.find_where(word => not preamble.has(word)) else return false
  after_verb = verbs_with.end_at(words, verb) else verb + 1
  @names_in(words, items).any(name => {
    between = words[min(after_verb, name.start)..name.start]
    is_apart = (name.start > verb and relations.has(words[verb]))
      or words[..name.start].any(word => word.ends_phrase)
    is_tied = if is_exact {
      leads_directly(between) and ends_phrase_at(words, name.end)
    } else {
      (leads_directly(between) or leads_by_a_part(between)) and ends_object(words, name.end)
    }

    name.is_full and is_tied and not is_apart
  })
}

// The words between a verb and a name, as in "to approve the second reading of item 5".
fn leads_directly(between: [Word]) -> Bool {
  has_tie = between.last() is some(last) and belonging.has(last)
  lead_ins.cover(if has_tie { between[..between.size - 1] } else { between })
}

// As in "to accept the bid for item 5", and not "to approve regardless of item 6".
fn leads_by_a_part(between: [Word]) -> Bool {
  [first, .., last] = between else return false
  has_article = first.text is "the" | "a" | "an"
  belonging.has(last)
    and (has_article or last.text == "for")
    and between[..between.size - 1].all(word => {
      lead_ins.has(word)
        or not (keywords([word]).is_empty() or word.is_participle() or relations.has(word))
    })
}

fn ends_phrase_at(words: [Word], end: Size) -> Bool {
  rest = words[end..]
  rest.is_empty() or words[end - 1].ends_phrase or rest[0].text is "as" | "to" | "until" | "be"
}

// "To approve item 6 tonight" is on item 6, and "to use item 6 funds" isn't.
fn ends_object(words: [Word], end: Size) -> Bool {
  rest = words[end + name_size(words[end..], [])..]
  intent_of(words).is_plain
    or words[end - 1].ends_phrase
    or keywords(rest.first_items(1)).is_empty()
}
