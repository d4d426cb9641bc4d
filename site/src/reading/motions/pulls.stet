// Finds where a clause takes items out of a bundle.
import ../words/words { Phrases, Span, Word }

// `named` are the words that say what was pulled, and `kept` are the clause's others. A firm pull
// can't be anything else, so it's a problem if it names no item. An exception only says what a
// motion leaves out.
pub data Pull {
  named: List<Word>,
  kept: List<Word>,
  is_firm: Bool,
  is_exception: Bool,
  // It names those that stay in, as "pulled all except 2a" does.
  is_all_but: Bool = false,
}

const firm_cues = Phrases("pull, pulled, pulls, pulling, withheld")
const exceptions = Phrases("""
  except, excepting, excluding, exception of, apart from, aside from, other than, not including,
  save for, but for
  """)

// These leave something out too, but it needn't be an item.
const omissions = Phrases("""
  without, w/o, minus, less, but not, and postpone, and defer, and continue, and hold, and table,
  and refer
  """)

const other_cues = Phrases("""
  remove, removed, removes, removing, removal of, withdrawn from, taken off, taken out, took out,
  take off, excluded, extracted, held out, held for, set aside, separately, separate, off,
  objected, objects, regular agenda, regular business, for discussion, own vote
  """)

// These are oftener done to words or figures, so they only raise a doubt.
const striking = Phrases("""
  strike, struck, stricken, striking, delete, deleted, deleting, drop, dropped, dropping, omit,
  omitted, omitting, withdrew, withdraws, left out, leave out, took off, take out, exclude
  """)

const active_cues = Phrases("pull, pulls, pulling, remove, removes, removing, removal, took, take")
const everything = Phrases("all, everything, all items")
const all_but = Phrases("all but, everything but, all items but")

const negations = Phrases("no item, no items, none, nothing, nobody, no one, not, no requests")
const not_items = Phrases("over, up, together, item, items")
const resumptions = Phrases("approve, adopt, rest, remaining, remainder, balance")
const boundaries = Phrases("with, but, after, approve, adopt, approved, consent, agenda, calendar")

pub fn find_pull(words: [Word]) -> Pull? {
  but = all_but.find(words).map(span => Span { start: span.end - 1, end: span.end })
  cues = [firm_cues, exceptions, omissions, other_cues].map(it => it.find(words)) + [but]
  cue = try cues.filter_map(it => it).min_by(it => it.start)
  before = words[..cue.start]
  if is_negated(before) { return pull_despite(words, cue) }

  // "4c was pulled" names its item first.
  is_omission = cue == but or omissions.begin(words[cue.start..])
  is_exception = is_omission or exceptions.begin(words[cue.start..])
  is_active = is_exception or active_cues.has(words[cue.start])
  start = if is_active { cue.start } else { subject_start(before) }
  end = resumptions.find(words[cue.end..]).map(span => cue.end + span.start) else words.size

  // "The pulled items" and "pulled over" take nothing out.
  is_idle = words[cue.end..] is [next] and not_items.has(next)
    or words.get(cue.end)?.text is some("over" | "up" | "together")
  is_about_consent = words.any(word => word.text == "consent")
    and words[cue.start].text is not "without" | "w/o" | "less" | "separate" | "and"
  is_firm = not is_idle and (firm_cues.has(words[cue.start]) or is_about_consent)

  // What's left of "all but 4c" is the rest.
  var kept = words[..start] + words[end..]
  if is_exception and everything.find(before) is some(all) and all.end == before.size {
    kept[all.start].stand_for(:the_rest)
  }

  follows_with = words[..start].last()?.text == "with"
  Pull {
    named: words[start..end].list(),
    kept,
    is_firm,
    is_exception: is_exception or follows_with,
    is_all_but: pulls_all_but(words, cue),
  }
}

// As "pulled all but 4c" and "All except 4c were pulled" do. `cue` is the first of the two words.
fn pulls_all_but(words: [Word], cue: Span) -> Bool {
  if firm_cues.has(words[cue.start]) or removing.begin(words[cue.start..]) {
    return everything.end_at(words, cue.end) is some(at) and exception_end(words, at) is not none
  }

  [.., before, last] = words else return false
  everything.end_at(words, 0) == cue.start
    and exception_end(words, cue.start) is not none
    and (firm_cues.has(last) or removing.has(last))
    and before.text != "was"
}

// The exception in "No items pulled except 4c" and "No items except 4c were pulled".
fn pull_despite(words: [Word], cue: Span) -> Pull? {
  is_firm = firm_cues.are_in(words)
  if not is_firm and not removing.are_in(words) { return none }
  for start in cue.start..words.size {
    end = exception_end(words, start) else continue
    stop = resumptions.find(words[end..]).map(span => end + span.start) else words.size
    lead = words[..cue.start].last_items(3)
    kept = words[..cue.start - lead.size + (try negations.find(lead)).start] + words[stop..]
    return Pull { named: words[start..stop].list(), kept, is_firm, is_exception: true }
  }

  none
}

// The "but" of "but Ford asked about 4c" begins no exception.
fn exception_end(words: [Word], at: Size) -> Size? {
  if exceptions.end_at(words, at) is some(end) { return end }
  next = try words.get(at + 1)
  is_item = next.begins_with_digit() or next.text is "the" | "item" | "items"
  is_loose = words[at].text == "besides"
    or (words[at].text == "but" and (is_item or not next.is_capitalized()))
  if is_loose and not has_verb(words[at..]) { at + 1 } else { none }
}

const being = Phrases("is, are, was, were, has, have, had, stays, remains")

// Whether the words say something of an item, and don't only name it.
pub fn has_verb(words: [Word]) -> Bool {
  for at, word in words {
    if word.opens_bracket() { return false }
    is_adjective = at + 1 < words.size and (at == 0 or words[at - 1].text == "the")
    if being.has(word) or (word.is_participle() and not is_adjective) { return true }
  }

  false
}

const removing = Phrases("remove, removed, removes, taken off, taken out, took out, take off")
const determiners = Phrases("the, one, another, item")
const officers = Phrases("mayor, chair, council, board, clerk, manager, attorney")
const proceedings = Phrases("the vote, the motion")
const plurals = Phrases("two, three, four, five, both, several, some, few, items, others")

// "The mayor asked if any items should be removed" removes nothing.
pub fn Pull.is_removal(self) -> Bool {
  removing.are_in(@named) and not (@kept + @named).any(word => word.text is "if" | "whether")
}

// The parts of a list, as in "pulled 2b and the Apex deal". It's empty if there's no list.
pub fn Pull.listed(self) -> List<List<Word>> {
  var parts: List<List<Word>> = [[]]
  for word in @named {
    if word.text is "and" | "&" { parts.push([]) } else { parts[parts.size - 1].push(word) }
  }

  things = parts[1..].filter(part => is_thing(part))
  if things.is_empty() { [] } else { [parts[0]] + things }
}

// Each thing that follows a comma and begins with "the", as in "pulled 2b, the Apex deal". They're
// spans of `named`, and may be more pulls or only describe one.
pub fn Pull.after_commas(self) -> List<Span> {
  var spans = List<Span>()
  for start in 1..@named.size {
    if @named[start].text != "the" or not @named[start - 1].written.ends_with(",") { continue }
    var end = start + 1
    while end < @named.size and not begins_another(@named, end) { end += 1 }
    part = @named[start..end]
    if is_thing(part) and not proceedings.begin(part) { spans.push(Span { start, end }) }
  }

  spans
}

fn begins_another(words: [Word], at: Size) -> Bool {
  words[at].text == "the" and (words[at - 1].ends_phrase or words[at - 1].text is "and" | "&")
}

// "The mayor asked why" isn't, and nor is the "the" that's left of "and the rest".
fn is_thing(words: [Word]) -> Bool {
  first = words.first() else return false
  is_sentence = words is [_, subject, verb, ..] and officers.has(subject) and verb.is_participle()
  first.begins_with_digit() or (determiners.has(first) and words.size > 1 and not is_sentence)
}

pub fn Pull.may_be_several(self) -> Bool { plurals.are_in(@named) or not @listed().is_empty() }

// The words that may say what's taken out, if the clause has any word for that.
pub fn words_of_leaving(words: [Word]) -> List<Word> {
  if striking.find(words) is some(cue) and not is_negated(words[..cue.start]) { return words }
  pull = find_pull(words) else return []
  if pull.is_exception { pull.named } else { words }
}

// The "not" of "was not satisfied and pulled 4c" belongs to another verb.
fn is_negated(before: [Word]) -> Bool {
  break_at = before.find_last_where(word => word.ends_phrase or word.text is "and" | "but" | "so")
  negations.are_in(before[break_at.map(at => at + 1) else 0..].last_items(3))
}

fn subject_start(before: [Word]) -> Size {
  boundary = before.find_last_where(word => boundaries.has(word) or word.written.ends_with(":"))
  boundary.map(at => at + 1) else 0
}
