// Finds a ward or a district with its number, which is no item's.
import ../votes/written_counts { find_tally }
import ./words { Phrases, Word }

const areas = Phrases("ward, wards, district, districts")

// Where "Ward 2", "District No. 4" or "2nd Ward" ends, if one begins at `start`.
pub fn ward_end(words: [Word], start: Size) -> Size? {
  [first, second, ..] = words[start..] else return none
  if first.ends_phrase { return none }
  is_ordinal =
    may_number_ward(first) and ["st", "nd", "rd", "th"].any(it => first.text.ends_with(it))
  if is_ordinal and areas.has(second) { return start + 2 }
  number = if second.text is "no" | "#" { start + 2 } else { start + 1 }
  if areas.has(first) and may_number_ward(try words.get(number)) { number + 1 } else { none }
}

pub fn is_wards_number(words: [Word], at: Size) -> Bool {
  ward_end(words, max(at, 1) - 1) == at + 1 or ward_end(words, max(at, 2) - 2) == at + 1
}

// A count, as in "seconded by Ward 5-0", isn't one.
fn may_number_ward(word: Word) -> Bool {
  figures = word.text.trim_prefix("#")
  figures.bytes.first()?.is_digit() == true and find_tally([word]) is none
}
