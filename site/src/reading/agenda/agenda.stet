// Reads a pasted agenda into the items that each need an outcome.
import unicode
import ../../rules/item_keys { key_of, title_in_key }
import ../words/words { Phrases, Word, first_phrase, plain_punctuation, words_of }
import ./needs { Need, find_need }
import ./numbering { Numbered, Style, parts_of, read_numbering }
import ./roster { Roster, member_list, read_roster, stated_quorum }

// The heading of a consent calendar. Its position in the outline tells it from another of the same
// name.
pub data Calendar { position: Int, number: Text, title: Text }

pub data Item {
  // It's made from the title, so that it outlasts a renumbering. `item_keys` has its format.
  key: Text,
  number: Text = "",
  title: Text,
  detail: Text = "",
  // The heading that it's under.
  section: Text = "",
  // It's none unless the item is on consent.
  calendar: Calendar? = none,
  // It's heard and not voted on, as a roll call or a report is.
  is_routine: Bool = false,
  // It's none if a majority will do, or if the agenda lists no members.
  need: Need? = none,
}

pub data Agenda { heading: List<Text>, roster: Roster, items: List<Item> }

pub const consent = Phrases("consent agenda, consent calendar, consent items, consent business")
pub const adjournment = Phrases("adjourn, adjournment, adjourned, close of meeting")

const section_words = Phrases("""
  consent, agenda, calendar, old, new, unfinished, other, any, regular, general, business, items,
  action, discussion, public hearings, hearings, ordinances, resolutions, reports, committee, staff,
  presentations, matters, for, decision, information, and, carried over, opening, closing
  """)

const routine = Phrases("""
  call to order, roll call, attendance, pledge, invocation, welcome, apologies, declarations,
  public comment, public comments, public participation, public forum, open forum, comments,
  announcements, correspondence, report, reports, update, updates, presentation, presentations,
  proclamation, next meeting, future agenda, adjourn, adjournment, close of meeting
  """)

pub const formalities = Phrases("""
  call to order, roll call, attendance, pledge, public comment, public comments, citizen comments,
  comments from the public, public participation, public forum, open forum
  """)

const after_formality = Phrases("period, time, session, on, from, regarding")

const action = Phrases("""
  approve, approval, adopt, adoption, accept, acceptance, authorize, award, consider,
  consideration, ordinance, resolution
  """)

const after_things = Phrases("and, &, of, for, to, until, in, at, the, meeting")
const updating = Phrases("update to, updates to")
const audiences = Phrases("council, the council, board, the board")

// These are stages of the item above them, and have no outcome of their own.
pub const stages = Phrases("""
  staff report, presentation, public hearing, public comment, discussion, council, action, vote,
  motion, questions, and
  """)

// A short line that has one of these may be a heading.
const section_nouns = Phrases("""
  business, items, agenda, calendar, hearing, hearings, ordinances, resolutions, reports, matters
  """)

const leaving = Phrases("non, not, end of, off, removed, pulled, excluded, withdrawn")

const permissions =
  Phrases("application, applications, building, planning, advertisement, resource")

const settlements = Phrases("consent decree, consent order, consent judgment, consent agreement")

// A line that has one of these is a sentence, even without its full stop.
const sentence_verbs =
  Phrases("is, are, was, were, has, have, will be, may be, must, shall, please")

// A title as long as this may have been wrapped onto the next line.
const full_line = 50

const masthead = Phrases("""
  agenda, meeting, council, board, hall, chambers, monday, tuesday, wednesday, thursday, friday
  """)

// A line of the outline. It's a heading if another line has it as a parent.
pub data Entry {
  line: Numbered,
  indent: Int,
  number: Text,
  parent: Int?,
  detail: Text = "",
  // The whole line, and the bullets among its details. Only upgrade/form_2.stet needs these.
  text: Text,
  bullets: List<Text> = [],
}

pub fn read_agenda(text: Str) -> Agenda {
  (roster, heading, entries) = parts_of_agenda(text)
  var items = List<Item>(), keys = List<Text>()
  for at in leaves(entries) {
    item = Item { ..item_of(entries, at, keys), need: need_of(entries, at, roster.members.size) }
    keys.push(item.key)
    items.push(item)
  }

  Agenda { heading, roster, items }
}

// Gives the agenda without its Members and Quorum lines too. Under an item, such a line is a
// detail.
pub fn take_roster(text: Str) -> (Roster, Text) {
  var taken = List<Text>(), rest = List<Text>(), is_top = true, is_wrapped = false
  for written in text.lines() {
    line = if is_top { Text(plain_punctuation(written).trim()) } else { "" }
    is_members = member_list(line) is not none or (is_wrapped and not begins_items(line, true))
    if is_members or stated_quorum(line) is not none {
      taken.push(line)
    } else {
      rest.push(written)
      is_top = is_top and (line == "" or is_address(line) or not begins_items(line, true))
    }

    is_wrapped = is_members and [",", ";", " and"].any(end => line.ends_with(end))
  }

  roster = read_roster(taken)
  if roster.members.is_empty() { (roster, Text(text)) } else { (roster, rest.join("\n")) }
}

// As "100 Main Street" is.
fn is_address(line: Str) -> Bool {
  label = read_numbering(line).label
  label is not "" | "1" and line.starts_with("{label} ")
}

// The entries that are items, in the order that `read_agenda` gives those.
pub fn item_entries(text: Str) -> List<Entry> {
  entries = parts_of_agenda(text).2
  leaves(entries).map(at => entries[at])
}

fn parts_of_agenda(text: Str) -> (Roster, List<Text>, List<Entry>) {
  (roster, rest) = take_roster(text)
  plain = plain_punctuation(rest)
  lines = plain.lines().filter(line => not line.is_blank())
  start = first_item_line(lines)
  outline = read_outline(lines[start..], roster.members.size)
  (roster, lines[..start].map(line => Text(line.trim())), outline)
}

fn leaves(entries: [Entry]) -> List<Int> {
  List.filled_by(entries.size, at => at).filter(at => not entries.any(other => other.parent == at))
}

pub fn bare_title(title: Str) -> Str { title.trim_end_chars(ascii_set(".: ")) }

// Whatever comes before the first item names the meeting.
fn first_item_line(lines: [Str]) -> Size {
  labels = lines.map(line => read_numbering(line.trim()).label)
  is_numbered = labels.any(label => label != "")
  for at, line in lines {
    // "100 Main Street" comes before item 1.
    is_above = is_address(line.trim()) and labels[at + 1..].any(label => label is "1" | "I" | "A")
    if not is_above and begins_items(line.trim(), is_numbered) { return at }
  }

  lines.size
}

fn begins_items(line: Str, is_numbered: Bool) -> Bool {
  words = words_of(line)
  if words is [only] and only.text == "agenda" { return false }
  read_numbering(line).style != :plain
    or routine.begin(words)
    or action.begin(words)
    or is_section_title(line)
    or not (is_numbered or masthead.are_in(words))
}

fn read_outline(lines: [Str], members: Size) -> List<Entry> {
  // `open` has the latest entry and those that it's under, outermost first.
  var entries = List<Entry>(), open = List<Int>()
  for position, text in lines {
    if edit entries.last() is some(latest) and is_only_need(text, members) {
      latest.detail = "{latest.detail} {text.trim()}".trim()
      continue
    }

    indent = indent_of(text)
    var line = read_numbering(text.trim(), open.map(at => entries[at].line.label))

    // A calendar with no number of its own has only the next heading to show where it ends.
    if open is [first, .., last]
        and entries[first].number == ""
        and is_consent_title(entries[first].line.title)
        and line.style == :plain
        and entries[last].line.style != :plain
        and may_be_heading(lines, position, entries[last]) {
      _ = open.remove(0)
    }

    is_description = describes_item(text.trim(), line, indent, open.map(at => entries[at]))
    if edit entries.last() is some(latest) and (is_description or is_detail(line, indent, latest)) {
      if line.style == :bullet and not is_detail(line, indent, latest) {
        latest.bullets.push(line.title)
      }

      latest.detail = "{latest.detail} {line.title}".trim()
      continue
    }

    if line.style == :plain {
      line.style = unnumbered_style(line.title, indent, entries.last())
    }

    open.truncate(depth_of(line, indent, open.map(at => entries[at])))
    parent = open.last().map(at => Int(at))
    number = number_of(line, parent.map(at => entries[at].number) else "")
    open.push(entries.size)
    entries.push(Entry { line, indent, number, parent, text: text.trim() })
  }

  entries
}

// A line such as "Needs 4 votes" is never an item.
fn is_only_need(line: Str, members: Size) -> Bool {
  if members == 0 { return false }
  words = words_of(line)
  find_need(words, members) is some((_, span)) and span.end - span.start == words.size
}

// The most that the entry, or a heading that it's under, says that it needs.
fn need_of(entries: [Entry], at: Int, members: Size) -> Need? {
  if members == 0 { return none }
  entry = entries[at]
  own = [entry.line.title, entry.detail].map(text => find_need(words_of(text), members)?.0)
  inherited = if entry.parent is some(parent) { need_of(entries, parent, members) } else { none }
  try (own + [inherited]).filter_map(need => need).max_by(need => need.ayes)
}

fn indent_of(line: Str) -> Int { line.size - line.trim_start().size }

// For a line with no number that follows `latest`. It errs toward yes, since the clerk is asked
// about an item that's wrongly left off the consent calendar, and not about one that's wrongly on.
fn may_be_heading(lines: [Str], at: Size, latest: Entry) -> Bool {
  title = lines[at].trim()
  words = words_of(title)
  is_prose = words.size > 8
    or title.ends_with(".")
    or title.starts_with("(")
    or words.first()?.is_capitalized() != true
    or words[..words.size - 1].any(word => word.written.ends_with(":"))
  if is_prose { return false }
  if indent_of(lines[at]) > latest.indent {
    return is_heading(title) and section_nouns.are_in(words) and not stages.cover(words)
  }

  is_before_item = lines.get(at + 1) is some(next) and read_numbering(next.trim()).style != :plain
  section_nouns.are_in(words) or (is_before_item and lines[at - 1].trim().size < full_line)
}

// Whether a line is a bullet or a sentence under an item of a numbered agenda. That item is the
// last of `open`, and is either numbered or a bullet under a numbered heading.
fn describes_item(text: Str, line: Numbered, indent: Int, open: [Entry]) -> Bool {
  above = (open.last() else return false).line
  is_item = above.label != ""
    or (above.style == :bullet
      and not is_heading(above.title)
      and open.any(entry => entry.line.label != ""))
  if not is_item or is_known_heading(above.title) { return false }

  match line.style {
    :bullet => not open.any(entry => entry.line.style == :bullet and entry.indent >= indent)
    :plain => not is_heading(text)
      and (is_punctuated_as_sentence(text) or sentence_verbs.are_in(words_of(text)))
    // "12 bids came in." isn't item 12, unless the titles have no capitals either.
    else => text.starts_with("{line.label} ")
      and is_punctuated_as_sentence(text)
      and words_of(line.title).first()?.is_capitalized() == false
      and words_of(above.title).first()?.is_capitalized() == true
  }
}

// An agenda's line is judged whole, so an abbreviation's full stop counts too.
fn is_punctuated_as_sentence(text: Str) -> Bool {
  text.trim_suffix("\"").bytes.last() is some('.' | '?' | '!')
}

// Whether a line goes on describing the entry before it, in any kind of agenda.
fn is_detail(line: Numbered, indent: Int, latest: Entry) -> Bool {
  words = words_of(line.title)
  is_under_section = is_section_title(latest.line.title)
  is_lower_case = words.first() is some(first) and not first.is_capitalized()
  match line.style {
    :plain if words.is_empty() or line.title.starts_with("(") => true
    :plain if is_heading(line.title) and indent == 0 => false
    :plain if is_under_section => words.size > 12
    :plain if latest.line.style == :plain => indent > latest.indent and is_lower_case
    :plain => indent > 0 or is_lower_case or words.size > 8 or words[0].ends_phrase
    _ if is_under_section or line.style == latest.line.style => false
    :bullet => is_lower_case or stages.cover(words)
    else => line.style != :digits and stages.cover(words)
  }
}

// A line with no number in a numbered list is one more entry in that list.
fn unnumbered_style(title: Str, indent: Int, latest: read Entry?) -> Style {
  if indent == 0 and is_heading(title) { return :heading }
  above = (latest else return :plain).line
  if above.label != "" and not is_section_title(above.title) { above.style } else { :plain }
}

fn is_section_title(title: Str) -> Bool {
  words = words_of(title)
  not words.is_empty() and (section_words.cover(words) or consent.are_in(words))
}

// Whether the words are like a heading that any agenda may have, as "IV. Old Business" is.
pub fn could_head(words: [Word]) -> Bool {
  (not words.is_empty() and section_words.cover(words))
    or [section_nouns, routine, adjournment].any(phrases => phrases.are_in(words))
}

fn is_known_heading(title: Str) -> Bool {
  is_of_consent = is_consent_title(title) or has_left_consent(title)
  is_section_title(title) or (is_of_consent and not settlements.are_in(words_of(title)))
}

fn is_heading(title: Str) -> Bool {
  is_short = words_of(title).size <= 5
  is_capitals = title == unicode.upper(title) and title != unicode.lower(title)
  is_short and (is_section_title(title) or is_capitals or title.ends_with(":"))
}

// How many of the open entries the line goes under.
fn depth_of(line: Numbered, indent: Int, open: [Entry]) -> Size {
  if line.style == :heading { return 0 }
  if line.style == :compound {
    parts = parts_of(line.label)
    above = open.find_last_where(entry => {
      start = parts_of(entry.number)
      entry.line.style == :heading or (0 < start.size < parts.size and parts.starts_with(start))
    })

    return above.map(at => at + 1) else 0
  }

  sibling = open.find_last_where(entry => {
    entry.line.style == line.style
      and (line.style is not :plain | :bullet or entry.indent == indent)
  })

  if sibling is some(at) { return at }
  if open.any(entry => entry.indent > indent) { return open.count(entry => entry.indent < indent) }
  if line.style != :plain {
    return open.find_where(entry => line.style == :digits and entry.line.style == :compound)
      else open.size
  }

  // A line with no number only goes under a heading, or under a line that it's indented from.
  above = open.find_last_where(entry => {
    entry.indent < indent
      or entry.line.style == :heading
      or (entry == open.last() and is_section_title(entry.line.title))
  })

  above.map(at => at + 1) else 0
}

fn number_of(line: Numbered, parent: Str) -> Text {
  if parent == "" or line.label == "" or line.style == :compound { return line.label }
  is_letter_after_digit = line.style is :lower | :upper and parent[parent.size - 1].is_digit()
  if is_letter_after_digit { "{parent}{line.label}" } else { "{parent}.{line.label}" }
}

fn item_of(entries: [Entry], at: Int, earlier: [Text]) -> Item {
  entry = entries[at]
  title = bare_title(entry.line.title)
  words = words_of(title)
  section = entry.parent.map(parent => entries[parent].line.title.trim_suffix(":")) else ""
  calendar = if adjournment.are_in(words) { none } else { calendar_over(entries, entry) }
  is_heard = routine.are_in(words)
    or routine.are_in(words_of(section))
    or (is_section_title(title) and not consent.are_in(words))

  Item {
    key: key_of(title, earlier),
    number: entry.number,
    title: if title == "" { "Untitled item" } else { title },
    detail: entry.detail,
    section,
    calendar,
    is_routine: is_heard and calendar is none and not needs_decision(words, words_of(section)),
  }
}

// Whether an item needs a decision, though its title or its heading may speak of a report.
fn needs_decision(title: [Word], section: [Word]) -> Bool {
  is_committees = section.any(word => word.text is "committee" | "subcommittee")
    and section.any(word => word.text == "report")
  is_change = updating.find(title) is some(span) and not is_audience(title[span.end..])
  action.are_in(title) or is_committees or is_change
}

// As in "Update to the council on the roof", and not in "Update to the council rules".
fn is_audience(words: [Word]) -> Bool {
  end = audiences.end_at(words, 0) else return false
  words.get(end)?.text is none | some("on")
}

// The outermost, if one is inside another.
fn calendar_over(entries: [Entry], entry: Entry) -> Calendar? {
  position = try entry.parent
  if has_left_consent(entry.line.title) { return none }
  parent = entries[position]
  if calendar_over(entries, parent) is some(outer) { return outer }
  if not is_consent_title(parent.line.title) { return none }
  Calendar { position, number: parent.number, title: bare_title(parent.line.title) }
}

// "Listed building consent" and "Consent to sublet" aren't the calendar.
fn is_consent_title(title: Str) -> Bool {
  words = words_of(title)
  at = words.find_where(word => word.text == "consent") else return false
  is_named = consent.are_in(words) or not permissions.are_in(words[..at])
  is_named and words.get(at + 1)?.text != "to" and not has_left_consent(title)
}

// As "Items removed from consent" has. "Consent (unless removed)" only goes on to explain.
fn has_left_consent(title: Str) -> Bool {
  words = words_of(title.cut('(').0)
  name = first_phrase(words)
  name.any(word => word.text == "consent") and leaving.are_in(name)
}

// How the page names an item, such as "7a Library roof".
pub fn Item.name(self) -> Text { "{@number} {@title}".trim() }

pub fn Item.is_consent(self) -> Bool { @calendar is not none }

// It's routine, and its title is about one of these things. "Attendance policy" isn't attendance.
pub fn Item.is_just(self, things: Phrases) -> Bool {
  words = words_of(@title.replace("/", " and "))
  span = things.find(words) else return false
  is_whole = span.end == words.size
    or words[span.end - 1].ends_phrase
    or after_things.has(words[span.end])
    or words[span.end].written.starts_with("(")
  is_whole and (@is_routine or routine.cover(words.filter(word => word.text != "and")))
}

// As "Public comment period" is, and "Public comment policy" isn't.
pub fn Item.is_formality(self) -> Bool {
  words = words_of(@title)
  span = formalities.find(words) else return false
  @is_routine and (@is_just(formalities) or after_formality.begin(words[span.end..]))
}

// Its title, without what that says of the votes that it needs.
pub fn Item.title_words(self) -> List<Word> {
  words = words_of(@title)
  if @need is none { return words }
  (_, span) = find_need(words, 1) else return words
  words[..span.start] + words[span.end..]
}

// The key that an item has once the agenda is edited. One that's gone keeps its key, in case it's
// pasted back, unless another item now has that.
pub fn key_after_edit(before: [Item], after: [Item], key: Str) -> Text? {
  at = before.find_where(item => item.key == key) else return Text(key)
  if is_retyped(before, after) { return copy after[at].key }

  twins = after.filter(item => title_in_key(item.key) == title_in_key(key))
  if twins.size == before.count(item => title_in_key(item.key) == title_in_key(key)) {
    return Text(key)
  }

  if twins.first_where(item => item.number == before[at].number) is some(same) {
    return copy same.key
  }

  if after.any(item => item.key == key) { none } else { Text(key) }
}

// Whether the only change is to one title, and leaves most of it as it was.
fn is_retyped(before: [Item], after: [Item]) -> Bool {
  if before.size != after.size { return false }
  changed = List.filled_by(before.size, at => at).filter(at => before[at].title != after[at].title)
  [at] = changed else return false
  (one, other) = (before[at].title.bytes, after[at].title.bytes)
  kept = common_start(one, other) + common_start(one.reversed(), other.reversed())
  before[at].number == after[at].number and kept * 2 >= max(one.size, other.size)
}

fn common_start(one: [u8], other: [u8]) -> Int {
  var size = 0
  while size < min(one.size, other.size) and one[size] == other[size] { size += 1 }
  size
}
