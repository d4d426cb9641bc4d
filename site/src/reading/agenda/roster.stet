// The members who vote, as the top of the agenda lists them, and which of them a name means.
import ../words/words { Phrases, Word, spelled_number, texts_of, words_of, written }

// `name` is what a row calls him. `words` are those of his whole name, without a title or a
// `suffix` such as "jr". `office` is a title that's his alone, such as "mayor".
pub data Member { name: Text, words: List<Text>, suffix: Text = "", office: Text = "" }

// It has no members if the agenda lists none. `lines` are as the agenda has them.
pub data Roster { members: List<Member> = [], quorum: Int = 0, lines: List<Text> = [] }

const labels = Phrases("members, council members, councilmembers, board members, voting members")

const offices = Phrases("""
  mayor, vice mayor, vice-mayor, deputy mayor, mayor pro tem, chair, chairman, chairwoman,
  vice chair, vice-chair, deputy chair, president, vice president, council president
  """)

const courtesies = Phrases("""
  council member, council members, councilmember, councilmembers, councilman, councilwoman,
  councillor, councillors, councilor, councilors, cllr, cllrs, clr, cm, ald, alderman, alderwoman,
  aldermen, board member, board members, member, members, trustee, trustees, commissioner,
  commissioners, supervisor, supervisors, mr, mrs, ms, miss, dr, rev, hon
  """)

const suffixes = Phrases("jr, sr, ii, iii")

const particles =
  Phrases("de, del, della, la, le, da, di, du, dos, van, von, der, den, ter, st, al")

// A small number, in figures, or as a word up to "twelve".
pub fn number_in(text: Str) -> Int? {
  if spelled_number(text) is some(number) and number <= 12 { return number }
  if text.size <= 3 { text.parse_digits(10) } else { none }
}

// What follows the colon, if the line lists the members.
pub fn member_list(line: Str) -> Str? {
  (label, list) = line.cut(':')
  words = words_of(label)
  if labels.end_at(words, 0) == words.size { list } else { none }
}

pub fn stated_quorum(line: Str) -> Int? {
  [label, figure, ..] = words_of(line.replace(":", ": ")) else return none
  quorum = try number_in(figure.text)
  if label.text == "quorum" and label.ends_heading() and quorum > 0 { quorum } else { none }
}

// `lines` has the Members line, any that it wraps onto, and any Quorum line.
pub fn read_roster(lines: [Text]) -> Roster {
  list = lines.filter(line => stated_quorum(line) is none).join(" ")
  members = members_in(words_of(member_list(list) else ""))
  if members.is_empty() { return Roster {} }
  quorum = lines.filter_map(line => stated_quorum(line)).first() else more_than_half(members.size)
  Roster { members, quorum, lines }
}

fn more_than_half(size: Size) -> Int {
  claim result * 2 > size and (result - 1) * 2 <= size

  size / 2 + 1
}

// One member's part of the list.
data Listed { name: List<Word>, suffix: List<Word> = [], office: Text = "" }

fn members_in(words: [Word]) -> List<Member> {
  var listed = List<Listed>()
  for piece in pieces_of(words) {
    (office, start) = titles_at(piece, 0)
    name = piece[start..]
    is_remark = name.is_empty()
      or piece[0].written.starts_with("(")
      or name.any(word => word.begins_with_digit() or word.text is "vacant" | "vacancy")
    if not is_remark and not suffixes.cover(name) {
      end = name.find_where(word => suffixes.has(word)) else name.size
      listed.push(Listed { name: name[..max(end, 1)], suffix: name[max(end, 1)..], office })
    } else if edit listed.last() is some(last) {
      // As in "Ana Chen (Mayor)" and "Pat Ford, Jr."
      if name.is_empty() { last.office = office } else if not is_remark { last.suffix = name }
    }
  }

  var members = List<Member>()
  for one in listed {
    member = member_of(one, listed)
    if not members.any(other => other.name == member.name) { members.push(member) }
  }

  members
}

// Cuts the list at each comma, dash, "and" and bracket.
fn pieces_of(words: [Word]) -> List<List<Word>> {
  var pieces: List<List<Word>> = [[]], is_bracketed = false
  for word in words {
    if word.written.starts_with("(") { pieces.push([]) }
    is_bracketed = (is_bracketed or word.written.starts_with("(")) and not word.written.has(')')
    is_link = word.text is "and" | "&"
    if not is_link { pieces[pieces.size - 1].push(word) }
    if not is_bracketed and (is_link or word.ends_phrase or word.written.has(')')) {
      pieces.push([])
    }
  }

  pieces.filter(piece => not piece.is_empty())
}

fn member_of(one: Listed, all: [Listed]) -> Member {
  words = texts_of(one.name)
  is_shared = all.any(other => {
    other.name.last()?.text == words.last()
      and (texts_of(other.name), texts_of(other.suffix))
        != (texts_of(one.name), texts_of(one.suffix))
  })

  var start = one.name.size - 1
  while start > 1 and particles.has(one.name[start - 1]) { start -= 1 }
  Member {
    name: written(if is_shared { one.name + one.suffix } else { one.name[start..].list() }),
    words,
    suffix: one.suffix.first()?.text else "",
    office: one.office,
  }
}

// The office among the titles that begin at `start`, and where they end.
fn titles_at(words: [Word], start: Size) -> (Text, Size) {
  var office = "", at = start
  while at == start or not words[at - 1].ends_phrase {
    if offices.end_at(words, at) is some(end) {
      (office, at) = (texts_of(words[at..end]).join(" "), end)
    } else {
      at = courtesies.end_at(words, at) else break
    }
  }

  (office, at)
}

// Where any titles end that begin at `start`, such as "Mayor" or "Council members".
pub fn titles_end(words: [Word], start: Size) -> Size { titles_at(words, start).1 }

// The members whom the name at `start` could mean, and where it ends.
pub fn Roster.named_at(self, words: [Word], start: Size) -> (List<Int>, Size)? {
  (office, from) = titles_at(words, start)
  all = List.filled_by(@members.size, member => member)
  ends = @members.map(member => member.name_end(words, from) else 0)
  end = ends.max() else 0
  if end == 0 or (from > start and words[from - 1].ends_phrase) {
    holders = all.filter(member => office != "" and @members[member].office == office)
    return if holders.is_empty() { none } else { (holders, from) }
  }

  fitting = all.filter(member => ends[member] == end)
  surest = fitting.filter(member => {
    (office != "" and @members[member].office == office)
      or @members[member].words == texts_of(words[from..end])
  })

  (if surest.is_empty() { fitting } else { surest }, end)
}

// His surname, after any of his other names or their initials.
fn Member.name_end(self, words: [Word], start: Size) -> Size? {
  var at = start
  for name in @words[..@words.size - 1] {
    word = try words.get(at)
    is_initial = word.text.size == 1 and word.is_capitalized() and name.starts_with(word.text)
    if not word.ends_phrase and (word.text == name or is_initial) { at += 1 }
  }

  if words.get(at)?.text != @words.last() { return none }
  if words.get(at + 1)?.text == @suffix { at + 2 } else { at + 1 }
}
