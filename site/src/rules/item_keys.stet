// The keys by which the clerk's answers name an item. They're saved, so their format can't change,
// and no other file builds one or takes one apart. Line breaks part its pieces, since no title has
// any. `repeats` counts the earlier items of the same title.
//
//   An item of the agenda              "{folded title}\n{repeats}"
//   A motion that's not on it          "\n{title}\n{repeats}"
//   One that has only its line         "\nMotion on line {number}\n{repeats}"
//   The same, once that line is cut    "\nMotion on line {number}\n{repeats}\n\n{the line's words}"
import unicode

const unnamed = "Motion on line "
const cut_mark = "\n\n"

// For an item of the agenda. `earlier` has the keys of the items above it.
pub fn key_of(title: Str, earlier: [Text]) -> Text {
  name = unicode.name_key(title)
  "{name}\n{earlier.count(key => title_in_key(key) == name)}"
}

// It's the same for all the agenda's items that have one title.
pub fn title_in_key(key: Str) -> Str { key.cut('\n').0 }

pub fn unlisted_key(title: Str, repeats: Int) -> Text { "\n{title}\n{repeats}" }

// All that an unlisted motion's key says, to search in.
pub fn words_in_unlisted_key(key: Str) -> Str? { key.strip_prefix("\n") }

// The title of an unlisted motion that has no other name to go by. Lines count from 0.
pub fn title_for_line(line: Int) -> Text { "{unnamed}{line + 1}" }

// The line that such a motion is on. It's none for any other key.
pub fn line_in_key(key: Str) -> Int? {
  number = try (try key.strip_prefix("\n{unnamed}")).cut('\n').0.to_int()
  number.checked_sub(1)
}

// The key that such a motion has once it's on another line.
pub fn key_on_line(key: Str, line: Int) -> Text {
  "\n{title_for_line(line)}\n{key.cut_last('\n').1 else ""}"
}

// Its key while its line is cut. That keeps the line's words, in case it's pasted back.
pub fn key_with_cut_line(key: Str, words: Str) -> Text { "{key}{cut_mark}{words}" }

// The key that it had, and the words of its line, if that has been cut.
pub fn cut_line_in_key(key: Str) -> (Str, Str)? {
  (kept, words) = key.cut_text(cut_mark)
  (kept, try words)
}
