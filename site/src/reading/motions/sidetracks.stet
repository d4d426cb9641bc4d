// Finds words that put business off or reorder it, which can look much like an approval.
import ../words/keywords { months }
import ../words/words { Phrases, Word }
import ./intent { Intent, reordering }

// These can be part of any item's name.
const generic = Phrases("""
  the, item, items, it, them, this, these, both, all, everything, and, &, through, thru, of, on, as,
  no, consent, calendar, agenda, bundle, en bloc, rest, remaining, remainder, balance, matter,
  resolution, ordinance, application, request, report, contract, bid, agreement, project, proposal,
  plan, staff, recommendation, recommended, presented, submitted, written, listed, corrected,
  amended, proposed, first reading, second reading, final reading, main, original, motion
  """)

const links = Phrases("a, an, to, be, was, were, for")
const object_ends = Phrases("to, until, till, for, pending, so, because, over, off, be, instead")

// Each counts only if it's done to the item itself, so "continue funding" and "hold a fair" don't.
const putting_off: List<(Phrases, Intent)> = [
  (
    Phrases("""
      continue, continuing, continued, continuance, continue the hearing, continue the public hearing,
      hearing continued, public hearing continued, hold, holding, held, postpone, postponing,
      postponement, defer, deferring, deferral, delay, delaying, delayed, reschedule, rescheduled
      """),
    Intent { purpose: :delay, aim: :postponed },
  ),
  (Phrases("table, tabling"), Intent { purpose: :delay, aim: :tabled }),
  (Phrases("refer, referring, referral"), Intent { purpose: :delay, aim: :referred }),
  (Phrases("withdraw, withdrawing, withdrawal"), Intent { purpose: :main, aim: :withdrawn }),
  (Phrases("deny, denying, denial"), Intent { purpose: :main, aim: :denied }),
]

const sending = Phrases("send, sending, sent, return, returning, returned, remand, remanded")
const bodies = Phrases("committee, subcommittee, commission, board, staff")

const hearing = Phrases("consider, considering, hear, hearing, discuss, discussing, swap, skip")
const placing = Phrases("""
  considered, heard, discussed, take, taking, taken, move, moving, moved, put, putting, place,
  placing, placed, add, adding, added, bring, advance, handle, address, deal with
  """)

const positions = Phrases("""
  first, next, last, before, after, ahead, early, earlier, later, now, up, down, forward, out of order,
  to the top, to the end
  """)

const listings = Phrases("""
  to the agenda, on the agenda, to the consent, on the consent, to consent, on consent
  """)

// `titled` has those of the words that are in the item's title. This is where they stop doing
// nothing but name it.
pub fn name_size(words: [Word], titled: [Text]) -> Size {
  var at = 0
  while at < words.size { at = name_part_end(words, at, titled) else break }
  at
}

fn name_part_end(words: [Word], at: Size, titled: [Text]) -> Size? {
  if generic.end_at(words, at) is some(end) { return end }
  word = words[at]
  if word.text == "to" {
    is_range = at > 0
      and is_amount_or_label(words[at - 1])
      and words.get(at + 1) is some(next)
      and is_amount_or_label(next)
    return if is_range { at + 1 } else { none }
  }

  is_name = titled.has(word.text) or months.has(word) or is_amount_or_label(word)
  if is_name { at + 1 } else { none }
}

// As "$500", "#4", "2c" and the "B" of "item B" are.
fn is_amount_or_label(word: Word) -> Bool {
  word.begins_with_digit()
    or word.text[0] is '$' | '#'
    or (word.text.size == 1 and word.text != "a")
}

// As in "continue the item", "a postponement of item 4" or "item 4 be heard first".
pub fn sidetrack_in(words: [Word], titled: [Text]) -> Intent? {
  var at = 0
  while words.get(at) is some(word) {
    // A title may say "(continued)" of an earlier meeting.
    if word.text == "continued" and not word.written.starts_with("(") { break }
    at = links.end_at(words, at) else name_part_end(words, at, titled) else break
  }

  // In "item 4 and continue item 3" or "consent, holding 2c", the first is left as it is.
  if at > 0 {
    has_object = words.get(at + 1) is some(next) and name_size([next], titled) > 0
    is_set_off = words[at - 1].written.ends_with(",") and has_object
    is_joined = words[..at].last_where(word => word.text != "to")?.text is some("and" | "&")
    if is_set_off or is_joined { return none }
  }

  for (verbs, intent) in putting_off {
    if verbs.end_at(words, at) is some(end) and is_on_item(words, end, titled) { return intent }
  }

  if sending.end_at(words, at) is some(end) and is_referral(words[end..], titled) {
    return Intent { purpose: :delay, aim: :referred }
  }

  if is_reordering(words, at, titled) { reordering } else { none }
}

// Whether the verb that ends at `end` has the item for its object, or none.
pub fn is_on_item(words: [Word], end: Size, titled: [Text]) -> Bool {
  stop = end + name_size(words[end..], titled)
  stop == words.size
    or words[stop - 1].ends_phrase
    or words[stop - 1].text == "and"
    or object_ends.begin(words[stop..])
}

fn is_referral(words: [Word], titled: [Text]) -> Bool {
  rest = words[name_size(words, titled)..]
  words.any(word => word.text == "back") or (rest.first()?.text == "to" and bodies.are_in(rest))
}

fn is_reordering(words: [Word], at: Size, titled: [Text]) -> Bool {
  if hearing.end_at(words, at) is some(end) {
    return is_on_item(words, end, titled) or positions.are_in(words[end..])
  }

  rest = words[(placing.end_at(words, at) else return false)..]
  positions.begin(rest[name_size(rest, titled)..]) or listings.are_in(rest)
}
