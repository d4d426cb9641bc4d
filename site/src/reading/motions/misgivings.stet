// Finds where the notes speak of denying something or putting it off, whoever says so.
import ../pairing/index { Index }
import ../votes/results { earlier_meeting, is_history }
import ../words/keywords { months }
import ../words/words { Phrases, Span, Word, phrase_before }

// "Table", "refer" and the like have other meanings, so they need a word beside them.
const cues = Phrases("""
  deny, denying, denial, denied, reject, rejecting, rejection, rejected, to refuse, refusing, refusal,
  be refused, it refused, to decline, disapprove, disapproval, not approve, not to approve,
  not be approved, against approval, against approving, turn down, turn it down, turning it down,
  turned down, vote it down, voted down, postpone, postponing, postponement, postponed, defer,
  deferring, deferral, deferred, to table, table it, table the, table this, tabling, tabled,
  on the table, refer, referring it, referring the, referral, be referred, it referred, put off,
  put it off, putting off, putting it off, hold over, hold it over, held over, hold off, lay over,
  laid over, carry over, carry it over, carried over, send back, send it back, sending it back,
  sent back, to delay, delay it, a delay, delaying, be delayed, continuance, to continue,
  continue it, continue the item, continuing it, continuing the item, be continued, shelve,
  shelving, shelved
  """)

const dating = Phrases("from, in, on, at, since, last")

// An item's history doesn't count, and nor does its title.
pub fn find_misgiving(words: [Word], index: Index) -> Span? {
  for start in 0..words.size {
    span = Span { start, end: cues.end_at(words, start) else continue }
    if not is_past(words, span) and not is_in_title(words, span, index) { return span }
  }

  none
}

// As "Postponed from December" is, and "to postpone it from January to March" isn't.
fn is_past(words: [Word], span: Span) -> Bool {
  (before, after) = (phrase_before(words, span.start), words[span.end..])
  is_dated = earlier_meeting.are_in(before)
    or before.any(word => months.has(word) and word.written.ends_with("'s"))
    or earlier_meeting.begin(if after.first()?.text == "it" { after[1..] } else { after })
  if is_dated { return true }
  if (before.last_items(1) + [words[span.start]]).any(it => it.text is "to" | "be") { return false }
  if is_history(after) { return true }
  is_told = words[span.start..span.end].any(it => it.is_participle() or it.text is "held" | "sent")
  is_told and (earlier_meeting.are_in(words) or has_date(after))
}

// As "at the November meeting" and "in 2025" have, and "to February" hasn't.
fn has_date(words: [Word]) -> Bool {
  at = words.find_where(word => months.has(word) or is_year(word) or word.text == "ago")
    else return false
  words[at].text == "ago" or dating.are_in(words[..at].last_items(2))
}

fn is_year(word: Word) -> Bool { word.text.size == 4 and word.text.starts_with("20") }

fn is_in_title(words: [Word], span: Span, index: Index) -> Bool {
  (span.start > 0 and index.is_in_a_title(words[span.start - 1..span.end]))
    or (span.end < words.size and index.is_in_a_title(words[span.start..span.end + 1]))
}
