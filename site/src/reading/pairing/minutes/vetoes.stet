// Which items a veto is on.
part of minutes

const vetoing = Phrases("""
  vetoed, vetoes, veto by, mayor veto, mayoral veto, issued a veto, exercised her veto,
  exercised his veto
  """)

// Before the word, these show that there has been no veto.
const unreal = Phrases("""
  no, not, never, hasn't, wasn't, if, whether, unless, may have, might, could, would, will, be,
  possible, the vetoed
  """)

const after_object = Phrases("it, by, over, citing, due, at, mayor")

// The items that have passed, and that the clause says were vetoed. `before` is the business that
// came before the clause.
fn Reader.vetoed(self, statement: Statement, before: [Int]) -> List<Int> {
  is_business = statement.result is not none or statement.proposal?.is_tentative == false
  words = if is_business { statement.result?.after else [] } else { statement.words }
  veto = vetoing.find(words) else return []
  if unreal.are_in(words[..veto.end].last_items(4)) or earlier_meeting.are_in(words) { return [] }

  (subject, object) = (name_before_verb(words[..veto.start]), name_after_verb(words[veto.end..]))
  naming = if @named(object) == :nothing { @named(subject) } else { @named(object) }
  latest = if is_business { @last_business() } else { before.list() }

  // One word of a title may be chance, as in "vetoed the Apex contract".
  items = if naming is :nothing | :doubtful(_) {
    latest + @index.picked_out(object, @index.all())
  } else {
    @items_of(naming)
  }

  Set.of(items).keys().filter(item => @standing_outcome(item) is some(:approved | :resolved))
}

// The "roof" of "The roof was later vetoed". The mayor's report isn't what she vetoes.
fn name_before_verb(words: [Word]) -> List<Word> {
  end = words.find_where(word => word.text is "was" | "were" | "has" | "is") else words.size
  words[..end].filter(word => word.text != "mayor")
}

// The "roof" of "vetoed the roof over its cost".
fn name_after_verb(words: [Word]) -> List<Word> {
  object_of(words[..words.find_where(word => after_object.has(word)) else words.size]).list()
}
