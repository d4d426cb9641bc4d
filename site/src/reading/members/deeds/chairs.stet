// Finds who's said to chair the meeting, as in "Diaz presided" and "Called to order by Chen".
part of deeds

// These follow her name.
const chairing = Phrases("""
  presided, presides, presiding, chaired, chairing, chairs the meeting, in the chair, took the chair,
  takes the chair, assumed the chair, opened the meeting, convened the meeting
  """)

const this_meeting = Phrases("""
  meeting, the meeting, this meeting, tonight meeting, the regular meeting, the special meeting,
  the council meeting, the session
  """)

const before_chairing = Phrases("was, is, who, then, who was")
const calling = Phrases("called, calls")
const to_order = Phrases("to order")
const sittings = Phrases("meeting, session, council, board, hearing")

// Her name follows these, after "by" or a colon.
const being_chaired =
  Phrases("to order, chaired, presided over, meeting opened, meeting was opened")

const chair_titles = Phrases("""
  chair, chairman, chairwoman, chairperson, acting chair, in the chair, presiding, presiding officer
  """)

pub const any_chair = Phrases("chair, chairman, chairwoman, chairperson, chaired")

// Anything else makes it part of a sentence, as in "chaired the parks committee".
const after_chairing = Phrases("""
  and, but, with, who, as, for, from, until, during, in, on, tonight, because, while
  """)

const when_and_where = Phrases("at, in, on")
const later_meeting = Phrases("next meeting, next time, next week, next month, next year")

// `start` is where her name begins.
data Chair { start: Size, who: Who }

// `above` has the clause before, if this one may go on from it. While a list `is_open`, "Chen
// (Chair)" is only a name on that. Once business `has_begun`, "Chair: Moss" may be a committee's.
fn chairs_in(
  above: [Word],
  words: [Word],
  roster: Roster,
  is_open: Bool,
  has_begun: Bool,
) -> List<Chair> {
  var chairs = List<Chair>()
  for start in 0..words.size {
    if roster.named_at(words, start) is none and words[start].text != "the" { continue }
    some(([who], end)) = name_at(words, start, roster) else continue
    is_titled = start == 0 and not is_open and chair_titles.end_at(words, end) == words.size
    is_led = if words[start].opens_bracket() and words[end - 1].closes_bracket() {
      tells_when_chaired(words[..start])
    } else {
      leads_to_chair(above, words[..start]) and ends_chairing(words, end)
    }

    is_chair = (is_subject(words, start, end) and goes_on_to_chair(words, end, roster))
      or ((is_titled or is_led) and not (has_begun and any_chair.are_in(above + words)))
    if is_chair and who is not :stranger(_) and not is_other_meeting(words[..start]) {
      chairs.push(Chair { start, who })
    }
  }

  chairs
}

fn is_subject(words: [Word], start: Size, end: Size) -> Bool {
  if start == 0 { return true }
  is_acting = words[start - 1].text == "acting" and end > start + 1
  is_acting or (is_start(words, start) and not unnaming.has(words[start - 1]))
}

// The words may come later, as in "Chen welcomed everyone and called the meeting to order".
fn goes_on_to_chair(words: [Word], name_end: Size, roster: Roster) -> Bool {
  remark_end = bracket_end(words, name_end)
  verb = time_at(words, remark_end)?.1 else remark_end
  if (chairing_end(words, name_end) else chairing_end(words, verb)) is not none { return true }
  end = part_end(words, name_end - 1)
  words.get(end)?.text == "and"
    and chairing_end(words, end + 1) is not none
    and not List
      .filled_by(end - name_end, step => name_end + step)
      .any(at => roster.named_at(words, at) is not none)
}

// Where the words end that say, after a name, that she chairs this meeting.
fn chairing_end(words: [Word], name_end: Size) -> Size? {
  start = before_chairing.end_at(words, name_end) else name_end
  if calling.end_at(words, start) is some(from) {
    order = try to_order.find(words[from..])
    called = words[from..from + order.start]
    end = from + order.end
    is_meeting = if called.is_empty() { ends_chairing(words, end) } else { sittings.are_in(called) }
    return if is_meeting and not is_other_meeting(called) { end } else { none }
  }

  verb_end = try chairing.end_at(words, start)
  object = if words.get(verb_end)?.text is some("over" | "at") { verb_end + 1 } else { verb_end }
  end = this_meeting.end_at(words, object) else verb_end
  tail = if ends_part(words, end) { [] } else { words[end..part_end(words, end)] }
  is_past = is_other_meeting(tail) or tail.any(word => months.has(word))

  // In "Absent: Moss, presiding: Chen", the name is still to come.
  if ends_chairing(words, end) and not is_past and not words[end - 1].written.ends_with(":") {
    end
  } else {
    none
  }
}

fn ends_chairing(words: [Word], end: Size) -> Bool {
  ends_part(words, end) or after_chairing.begin(words[end..]) or time_at(words, end) is not none
}

fn is_other_meeting(words: [Word]) -> Bool {
  earlier_meeting.are_in(words) or later_meeting.are_in(words)
}

// Whether a name that follows these words is the chair's.
fn leads_to_chair(above: [Word], before: [Word]) -> Bool {
  last = before.last() else above.last() else return false
  if last.text != "by" and not last.ends_heading() { return false }
  lead = above + before
  if last.text == "by" { return tells_when_chaired(lead[..lead.size - 1]) }

  List.filled_by(lead.size, start => start).any(start => {
    being_chaired.end_at(lead, start) == lead.size
      or (chair_titles.end_at(lead, start) == lead.size
        and (ends_part(lead, start) or lead[start - 1].has_full_stop()))
  })
}

// As "Called to order at 7:00 p.m. in the Town Hall" does, and "Called to order, letter" doesn't.
fn tells_when_chaired(lead: [Word]) -> Bool {
  words = lead[(being_chaired.find(lead) else return false).end..]
  for at, word in words {
    is_first = ends_part(words, at) or words[at - 1].has_full_stop()
    may_be_first = when_and_where.has(word) or word.begins_with_digit() or months.has(word)
    if word.text is "with" | "and" or (is_first and not may_be_first) { return false }
  }

  true
}

// That she chairs comes first, since she may go on to leave. It adds nothing to her coming in, and
// doesn't gainsay her absence.
fn with_chairs(deeds: [Deed], chairs: [Chair]) -> List<Deed> {
  untold = chairs.filter(chair => {
    not deeds.any(deed => deed.who == chair.who and deed.act is :absent | :arrived | :returned)
  })

  untold.map(chair => Deed { who: chair.who, act: :presided }) + deeds
}
