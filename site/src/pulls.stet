// Finds where a clause takes items out of a bundle.
import ./words { Phrases, Word }

// `named` are the words that say what was pulled, and `kept` are the clause's others. A firm pull
// can't be anything else, so it's a problem if it names no item.
pub data Pull { named: List<Word>, kept: List<Word>, is_firm: Bool }

const firm_cues = Phrases("pull, pulled, pulls, pulling, withheld")
const exceptions = Phrases("except, excepting, excluding, exception of, apart from, other than")
const other_cues = Phrases("""
  remove, removed, removes, removing, removal of, withdrawn from, taken off, taken out, took out,
  take off, excluded, extracted, held out, held for, set aside, separately, separate, without, minus, less, but not, off,
  objected, objects, regular agenda, regular business, for discussion, own vote
  """)

const active_cues = Phrases("""
  pull, pulls, pulling, remove, removes, removing, removal, took, take, without, minus, less, but
  """)

const negations = Phrases("no item, no items, none, nothing, nobody, no one, not, no requests")
const not_items = Phrases("over, up, together, item, items")
const resumptions = Phrases("approve, adopt, rest, remaining, remainder, balance")
const boundaries = Phrases("with, but, after, approve, adopt, approved, consent, agenda, calendar")

pub fn find_pull(words: [Word]) -> Pull? {
  cue = try [firm_cues, exceptions, other_cues]
    .filter_map(cues => cues.find(words))
    .min_by(it => it.start)
  before = words[..cue.start]
  if negations.are_in(before.last_items(3)) { return none }

  // "4c was pulled" names its item first.
  verb = words[cue.start].text
  is_active = exceptions.begin(words[cue.start..]) or active_cues.has(words[cue.start])
  start = if is_active { cue.start } else { subject_start(before) }
  end = resumptions.find(words[cue.end..]).map(span => cue.end + span.start) else words.size

  // "The pulled items" and "pulled over" take nothing out.
  is_idle = words[cue.end..] is [next] and not_items.has(next)
    or words.get(cue.end)?.text is some("over" | "up" | "together")
  is_about_consent =
    words.any(word => word.text == "consent") and verb is not "without" | "less" | "separate"
  is_firm = not is_idle and (firm_cues.has(words[cue.start]) or is_about_consent)
  Pull { named: words[start..end].list(), kept: words[..start] + words[end..], is_firm }
}

fn subject_start(before: [Word]) -> Size {
  boundary = before.find_last_where(word => boundaries.has(word) or word.written.ends_with(":"))
  boundary.map(at => at + 1) else 0
}
