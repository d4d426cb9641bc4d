fn texts(text: Str) -> List<Text> { words_of(text).map(word => word.text) }

expect texts("Peña’s motion—carried, 5 – 0.") == ["pena", "motion", "carried", "5-0"]
expect texts("Item 5 - 10 year plan") == ["item", "5", "10", "year", "plan"]

expect words_of("Roof - approved, at last").map(word => word.ends_phrase)
  == [true, true, false, false]

expect written(words_of("To buy (two) vans.")) == "To buy (two) vans"
expect capitalized("élan") == "Élan" and capitalized("") == ""

test "the earliest phrase is found, and the longest of those that start there" {
  phrases = Phrases("table, lay, lay on the table")
  expect phrases.find(words_of("Moved to lay on the table")) == Span { start: 2, end: 6 }
  expect phrases.find(words_of("A new timetable")) is none
  expect phrases.cover(words_of("lay table")) and not phrases.cover(words_of("lay the table"))
}
