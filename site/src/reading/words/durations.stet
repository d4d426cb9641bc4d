// Finds lengths of time, such as "20 minutes", which name no item.
import ../agenda/numbering { is_number }
import ./keywords { months }
import ./words { Phrases, Word }

const amounts = Phrases("""
  one, two, three, four, five, six, seven, eight, nine, ten, eleven, twelve, fifteen, twenty, thirty,
  forty, fifty, sixty, ninety, few, several, many, some, couple
  """)

// Whether the word is the unit of a length of time.
pub fn is_time_unit(words: [Word], at: Size) -> Bool {
  unit = words.get(at) else return false
  if unit.text is not "minute" | "minutes" | "min" | "mins" | "hour" | "hours" { return false }
  if at == 0 { return words.get(1)?.text == "later" }
  if words[at - 1].text is "a" | "an" { return unit.text is "minute" | "hour" }

  count_at = if at > 1 and words[at - 1].text is "more" | "extra" | "of" { at - 2 } else { at - 1 }
  count = words[count_at]
  if count.ends_phrase or count.has_full_stop() or count.written.ends_with(")") { return false }

  if amounts.has(Word.implied(count.text.cut('-').0)) { return true }

  // The minutes of a meeting may follow its date, or their item's number.
  is_label = if count_at == 0 {
    unit.text == "minutes" and unit.is_capitalized()
  } else {
    months.has(words[count_at - 1]) or words[count_at - 1].text == "item"
  }

  not is_label and is_count(count.text.trim_prefix("~").trim_suffix("+"))
}

// As "20" and "10-15" are. A year isn't, and "3.1" may be an item.
fn is_count(text: Str) -> Bool {
  parts = text.split('-').list()
  parts.size <= 2 and parts.all(part => is_number(part))
}

// Whether the word is the number of a length of time.
pub fn counts_time(words: [Word], at: Size) -> Bool {
  is_time_unit(words, if words.get(at + 1)?.text == "to" { at + 3 } else { at + 1 })
}
