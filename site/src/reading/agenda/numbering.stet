// Reads the number, letter or bullet at the start of a line of the agenda.
import ../words/words { words_of }

pub type Style = digits | lower | upper | roman | lower_roman | compound | bullet | plain | heading

pub data Numbered { style: Style, label: Text, title: Text }

const label_edges = ascii_set("().:")

// `letters` has the latest label at each level, which tells the letter I from the numeral.
pub fn read_numbering(line: Str, letters: [Text] = []) -> Numbered {
  has_prefix = line.lower_ascii().starts_with("item ")
  text = with_space(if has_prefix { line[5..].trim() } else { line }, letters)
  [first, rest] = text.words_n(2) else return Numbered { style: :plain, label: "", title: line }
  title = rest.trim_start_chars(ascii_set("-: \t"))
  if first is "-" | "*" | "•" | "·" | "◦" { return Numbered { style: :bullet, label: "", title } }

  is_marked = has_prefix or first.trim_end_chars(label_edges) != first
  bare = first.trim_chars(label_edges)
  label = if bare.has('(') { "{bare})" } else { Text(bare) }
  match style_of(bare, is_marked, letters) {
    some(style) if is_marked or not starts_with_time_word(title) => Numbered { style, label, title }
    else => Numbered { style: :plain, label: "", title: line }
  }
}

// Puts in the space that "1.Roll call" lacks.
fn with_space(text: Str, letters: [Text]) -> Text {
  first = text.words_n(2).first() else return text
  if style_of(first.trim_chars(label_edges), true, letters) is not none { return text }
  for end in reverse 1..first.size {
    if not may_end_label(first.bytes[..end], first.bytes[end..]) { continue }
    label = first[..end].trim_chars(label_edges)
    style = style_of(label, true, letters) else continue

    // "J.Smith" and "i.e." begin no list.
    is_listed =
      style is :roman | :lower_roman or label is "a" | "A" or follows_letter(label, letters)
    has_capital = words_of(first[end..]).first()?.is_capitalized() == true
    if label[0].is_digit() or (is_listed and has_capital) { return "{text[..end]} {text[end..]}" }
  }

  text
}

// "3.2027 budget" is item 3, and "3.1Roof" is item 3.1.
fn may_end_label(label: [u8], rest: [u8]) -> Bool {
  last = label[label.size - 1]
  if last.is_digit() { return label.has('.') and rest is ['A'..='Z', 'a'..='z', ..] }
  is_year = rest.size == 4 and rest.all(c => c.is_digit()) and label.find('.') == label.size - 1
  last is '.' | ')' and (is_year or not rest[0].is_digit())
}

fn follows_letter(label: Str, letters: [Text]) -> Bool {
  label.size == 1 and letters.any(it => it.size == 1 and it[0] + 1 == label[0])
}

fn style_of(label: Str, is_marked: Bool, letters: [Text]) -> Style? {
  parts = parts_of(label)
  if parts.is_empty() or not parts.all(is_part) { return none }
  if parts.size > 1 and (is_marked or parts.any(is_number)) { return :compound }
  if is_number(label) { return :digits }
  if not is_marked { return none }

  is_upper = label == label.upper_ascii()
  if is_roman(parts[0]) and not follows_letter(label, letters) {
    return if is_upper { :roman } else { :lower_roman }
  }

  if is_upper { :upper } else { :lower }
}

// "12 January" and "7 pm" aren't items 12 and 7.
fn starts_with_time_word(title: Str) -> Bool {
  title.lower_ascii().cut(' ').0.trim_chars(ascii_set(".,")) is "january" | "february" | "march"
    | "april" | "may" | "june" | "july" | "august" | "september" | "october" | "november"
    | "december" | "am" | "pm" | "a.m" | "p.m"
}

// Gives "4a", "4.A" and "4(a)" the same parts.
pub fn parts_of(label: Str) -> List<Text> {
  var parts = List<Text>(), part = ""
  for c in label.lower_ascii().chars {
    is_separator = c is '(' | ')' | '.' | '-'
    if not part.is_empty() and (is_separator or part[0].is_digit() != c.is_digit()) {
      parts.push(replace(edit part, ""))
    }

    if not is_separator { part.push_char(c) }
  }

  if not part.is_empty() { parts.push(part) }
  parts
}

pub fn is_part(part: Str) -> Bool {
  is_number(part) or is_roman(part) or (part.size == 1 and part[0] is 'a'..='z')
}

pub fn is_number(part: Str) -> Bool { 1 <= part.size <= 3 and part.bytes.all(c => c.is_digit()) }

fn is_roman(part: Str) -> Bool {
  1 <= part.size <= 5 and part.bytes.all(c => c is 'i' | 'v' | 'x')
}
