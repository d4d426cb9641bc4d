// Tells the number of an item that's being acted on from one that's mentioned in passing.
part of index

const wholes = Phrases("""
  rest, remaining, remainder, balance, all, all else, everything, everything else, others
  """)

// After a number, these say nothing more of its item.
const closings = Phrases("""
  with, for, at, in, subject, be, was, were, together, approved, adopted, accepted, carried, passed
  """)

// Before a number, these make it the object.
const ties = Phrases("""
  approve, approval, adopt, adoption, accept, acceptance, in, under, for, per, re, regarding, only,
  just, business, council, then, containing, comprising, covering, namely
  """)

// Whether the words for a whole are what's meant, and the numbers only stand beside them, as in
// "consent bar 2c" or "2c flagged, the rest".
fn Index.is_beside(self, whole: Span, words: [Word], cited: [Citation]) -> Bool {
  if whole.end <= cited[0].at { return @is_in_passing(words, cited) }
  lead = words[..whole.start]
  before = if lead.last()?.text == "the" { lead[..lead.size - 1] } else { lead }
  before.last() is some(last)
    and (last.ends_phrase or last.text is "and" | "but" | "then")
    and name_size(before, @titled(cited[0].items, before)) < before.size
    and has_only_filler(words[whole.end..])
}

// Whether the number's own phrase goes on to say something of it, as "2c held" does.
fn Index.says_more(self, words: [Word], citation: Citation) -> Bool {
  rest = words[citation.at..]
  is_closed = rest.size == 1 or rest[0].ends_phrase or rest[0].written.ends_with(")")
  not (is_closed or closings.begin(rest[1..]) or name_size(rest, @titled(citation.items, rest)) > 1)
}

// Where the list begins, along with any "item" before it.
fn start_of(words: [Word], list: [Citation]) -> Size {
  at = list[0].at
  if at > 0 and words[at - 1].text is "item" | "items" { at - 1 } else { at }
}

// It is in "all bar 2c" and "approval, 2c aside", and isn't in "approve 2c" or "all invoices in
// 2c".
fn Index.is_in_passing(self, words: [Word], list: [Citation]) -> Bool {
  start = start_of(words, list)
  if words[start].text.starts_with("-") { return true }
  if start == 0 or words[start - 1].ends_phrase or words[start].written.starts_with("(") {
    return @says_more(words, list[list.size - 1])
  }

  previous = words[start - 1]

  // "Approve revised 2c" describes the item, and "approval omitted 2c" doesn't.
  is_described = previous.is_participle()
    and start > 1
    and words[start - 2].text is "approve" | "adopt" | "accept" | "of"
  is_tied = (start == 2 and words[0].text == "to")
    or ties.has(previous)
    or is_described
    or name_size([previous], @titled(list[0].items, [previous])) > 0
  not is_tied
}

// Whether the first number is a consent item's, and is mentioned in passing.
pub fn Index.mentions_in_passing(self, words: [Word]) -> Bool {
  list = @lists(words, none).first() else return false
  start = start_of(words, list)

  // "Approve Apex item 2c" only describes the item.
  is_described =
    start > 1 and words[start - 1].is_capitalized() and not words[start - 1].ends_phrase
  @is_consent(list[0]) and not is_described and @is_in_passing(words, list)
}

// Leaves out what's said in passing of consent items, which isn't what the motion would do. The
// first number is what's being acted on, unless the words name the bundle.
pub fn Index.without_asides(self, words: [Word], naming: Naming) -> List<Word> {
  var kept = List<Word>(), from = 0
  for at, list in @lists(words, none) {
    is_object = at == 0 and naming is not :consent_bundle(_) | :the_rest(_)
    if is_object or not @is_consent(list[0]) or not @is_in_passing(words, list) { continue }
    start = start_of(words, list)
    cue = if start > 0 and not words[start - 1].ends_phrase { start - 1 } else { start }
    if cue >= from { kept.extend(words[from..cue]) }
    last = list[list.size - 1].at
    from =
      words[last..].find_where(word => word.ends_phrase).map(it => last + it + 1) else words.size
  }

  kept + words[from..]
}
