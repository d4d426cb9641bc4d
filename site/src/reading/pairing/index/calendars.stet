// Tells one consent calendar from another.
part of index

const calendar_words = Phrases("consent, calendar, agenda, items, business, the, of, for, and")

pub fn Index.has_several_calendars(self) -> Bool { @calendars.size > 1 }

// Each consent calendar that has one of the items.
pub fn Index.calendars_of(self, items: [Int]) -> List<List<Int>> {
  @calendars.filter(calendar => calendar.any(item => items.has(item)))
}

// Whether the items are the whole of a calendar, or of several.
pub fn Index.is_calendar(self, items: [Int]) -> Bool {
  not items.is_empty() and items == @calendars_of(items).flatten()
}

// The items of each calendar that the words could mean, by its number or by its title.
fn Index.calendars_named(self, words: [Word], cited: [Citation]) -> List<Int> {
  if cited is [heading] and @is_heading(words[heading.at], heading) and @is_consent(heading) {
    return @calendars_of(heading.items).flatten()
  }

  name = @calendar_name_in(words)
  scores = @calendars.map(calendar => name.count(word => @tells_apart(word, calendar[0])))
  List
    .filled_by(scores.size, at => at)
    .filter(at => scores[at] == scores.max())
    .flat_map(at => @calendars[at])
}

// The words around "consent", so that "consent, with the water bill" isn't the water district's.
fn Index.calendar_name_in(self, words: [Word]) -> [Word] {
  at = words.find_where(word => word.text == "consent") else return []
  start = words[..at].find_last_where(word => not @may_name_calendar(word)).map(it => it + 1) else 0
  size = words[at..].find_where(word => not @may_name_calendar(word)) else (words.size - at)
  words[start..at + size]
}

fn Index.may_name_calendar(self, word: Word) -> Bool {
  calendar_words.has(word) or @calendars.any(calendar => @tells_apart(word, calendar[0]))
}

// Whether the item's calendar needs the word to tell it from another, as "Water consent" does.
fn Index.tells_apart(self, word: Word, item: Int) -> Bool {
  @has_several_calendars()
    and @calendar_titles[item].has(word.text)
    and not calendar_words.has(word)
}

// The first item of each calendar that has one of the words to tell it apart.
pub fn Index.calendars_hinted(self, words: [Word]) -> List<Int> {
  @calendars.map(calendar => calendar[0]).filter(item => words.any(it => @tells_apart(it, item)))
}

// The items of each calendar whose whole title the words have.
pub fn Index.calendars_titled(self, words: [Word]) -> List<Int> {
  said = texts_of(@calendar_name_in(words))
  @consent_items().filter(item => @calendar_titles[item].all(text => said.has(text)))
}
