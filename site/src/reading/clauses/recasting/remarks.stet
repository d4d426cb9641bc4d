// Leaves out what's said of a mover or a seconder, as in "Diaz (Ward 2) moved".
part of recasting

const after_ward = Phrases("moved, moves, motioned, seconded, seconds, second, and, to, that")

pub fn without_remarks(words: [Word], index: Index) -> List<Word> {
  var remarks = List<Span>()
  for start in 1..words.size {
    if start < (remarks.last()?.end else 0) or not words[start - 1].is_capitalized() { continue }
    if remark_end(words, start, index) is some(end) { remarks.push(Span { start, end }) }
  }

  if remarks.is_empty() { return words }

  // It's only known whose names they follow once the clause is read without them.
  plain = read_plain_clause(nowhere, without_spans(words, remarks), index)
  without_spans(words, remarks.filter(remark => {
    name = words_of(words[remark.start - 1].written.replace("/", " ")).last_items(1).list()
    has_name(name, plain.mover) or has_name(name, plain.seconder else "")
  }))
}

fn without_spans(words: [Word], spans: [Span]) -> List<Word> {
  var kept = words.list()
  for span in reverse spans { remove_span(edit kept, span) }
  kept
}

fn remark_end(words: [Word], start: Size, index: Index) -> Size? {
  end = bracket_end(words, start)
  if end > start {
    return if is_only_remark(words[start..end], index) { end } else { none }
  }

  // "Ward 2 paving" may be what's moved.
  ward = try ward_end(words, if words[start].text == "of" { start + 1 } else { start })
  is_closed = ward == words.size or words[ward - 1].ends_phrase or after_ward.has(words[ward])
  if is_closed { ward } else { none }
}

// It has no part of the motion or its vote, and names no item. "(Parks)" may be his committee.
fn is_only_remark(bracketed: [Word], index: Index) -> Bool {
  said = bracketed[ward_end(bracketed, 0) else 0..]
  first = said.first() else return true
  names_item = match index.named(said, none) {
    :nothing => false
    :these(_, false) =>
      not first.is_capitalized() or (said.size > 1 and index.has_a_whole_title(said))
    else => true
  }

  is_idle(said)
    and find_pair(said) is none
    and not (names_item or motion_cues.has(first) or is_motion_verb(first))
}
