// Takes out a label that stands before a list's names, as in "AYES: COUNCILMEMBERS: Chen, Diaz".
import ../agenda/roster { Roster, titles_end }
import ../members/cues { cue_at, heading_at }
import ../members/deeds { any_chair, is_idle }
import ../pairing/index { Index }
import ../votes/results { as_amended, main_words }
import ../votes/voter_names { roll_call, voters_in }
import ../words/words { Word, ends_with_full_stop }
import ./list_endings { ends_list }
import ./statement { Statement }

// `above` has the clause before, if this one may go on from it.
pub fn without_labels(
  words: [Word],
  above: [Word],
  earlier: [Statement],
  roster: Roster,
  index: Index,
) -> List<Word> {
  var kept = List<Word>(), at = 0
  while at < words.size {
    if label_end(words, at) is some(end) {
      label = words[at..end]

      // Under an empty list, "Snowplow:" and "Snowplow: Chen moved" have a heading and no label.
      is_first = opens_list(if at > 0 { words[..at] } else { above })
        and (at > 0 or (end < words.size and is_idle(words)))
      is_title = is_known_label(label, roster)
        and (is_first or not any_chair.are_in(label))
        and (is_first or has_list(words[..at]) or is_under_list(earlier, roster, index))
      if is_title or (is_first and may_be_label(label, roster, index)) {
        at = end
        continue
      }
    }

    kept.push(words[at])
    at += 1
  }

  kept
}

// Where a few words end that have a colon or a dash, and then names or nothing.
fn label_end(words: [Word], start: Size) -> Size? {
  last = try words[start..].first_items(4).find_where(word => word.ends_phrase or has_colon([word]))
  end = start + last + 1
  if not words[end - 1].ends_heading() and not has_colon(words[start..end]) { return none }
  rest = words[end..]

  // "Mayor: yes" is her vote.
  is_answered = cue_at(rest, 0) is not none and heading_at(rest, 0) is none
  has_names = rest.is_empty() or rest[0].is_capitalized() or rest[0].text == "none"
  if has_names and not is_answered { end } else { none }
}

// In "Absent: Mayor - Ill", the title is her name.
fn is_known_label(label: [Word], roster: Roster) -> Bool {
  titles_end(label, 0) == label.size and (has_colon(label) or roster.named_at(label, 0) is none)
}

fn may_be_label(label: [Word], roster: Roster, index: Index) -> Bool {
  has_colon(label)
    and roster.named_at(label, 0) is none
    and label.all(word => cue_at([word], 0) is none)
    and not [roll_call, main_words, as_amended].any(phrases => phrases.are_in(label))
    and is_idle(label)
    and index.named(label, none) == :nothing
}

// An empty list may have a full stop after it.
fn has_colon(words: [Word]) -> Bool {
  words.last()?.written.trim_suffix(".").ends_with(":") == true
}

// Whether they end as "Ayes:" and "Roll call:" do.
fn opens_list(words: [Word]) -> Bool {
  words.last()?.ends_heading() == true and awaits_names(words)
}

// The same, even with no colon.
pub fn awaits_names(words: [Word]) -> Bool {
  List.filled_by(words.size, at => at).any(start => list_start(words, start) == words.size)
}

// Whether a list may go on after the statements. It needs no Members line.
fn is_under_list(earlier: [Statement], roster: Roster, index: Index) -> Bool {
  for statement in reverse earlier {
    words = statement.words
    if ends_with_full_stop(words) and not roll_call.cover(words) { return false }
    if has_list(words) { return true }
    if voters_in(words) is none or ends_list(words, roster, index) { return false }
  }

  false
}

pub fn has_list(words: [Word]) -> Bool {
  List.filled_by(words.size, at => at).any(start => list_start(words, start) is not none)
}

// Where the names begin, if a list's heading is at `start`.
fn list_start(words: [Word], start: Size) -> Size? {
  heading_at(words, start)?.1 else roll_call.end_at(words, start)
}
