// Finds where a motion goes on to give a condition, or its grounds.
import ../words/keywords { keywords }
import ../words/words { Phrases, Word }

const cues = Phrases("""
  subject to, contingent on, contingent upon, conditional on, conditional upon, conditioned on,
  conditioned upon, dependent on, on condition, on the condition, if, only if, unless, assuming,
  so long as, as long as, because, based on, according to, as per, pursuant to, in line with,
  in light of, in accordance with, consistent with, with funds, with money, with funding, funded by,
  funded from, paid from
  """)

// These mean something else in "per hour", "once more" and "provided minutes".
const short_cues = Phrases("per, once, provided")
const awaiting = Phrases("if, unless, provided, providing, once, assuming, long as, condition")
const timing = Phrases("after, when, until")

pub fn begins_condition(words: [Word]) -> Bool {
  if cues.begin(words) { return true }
  short_cues.begin(words)
    and words is [_, next, ..]
    and (keywords([next]).is_empty() or words.any(word => word.text is "passes" | "is"))
}

// Whether the verdict that follows `lead` is only awaited, as in "provided item 6 passes".
pub fn is_awaited(lead: [Word], verdict: Word, in_motion: Bool) -> Bool {
  is_present =
    verdict.text is "passes" | "carries" | "fails" or lead.last()?.text is some("is" | "are")
  is_present
    and lead.last()?.text != "motion"
    and (awaiting.are_in(lead) or (in_motion and timing.are_in(lead)))
}
