// Tells a heading in the notes from one more name on the list above it.
import ../agenda/agenda { could_head }
import ../agenda/roster { Roster, titles_end }
import ../members/cues { ends_part }
import ../motions/mover_pairs { find_pair }
import ../pairing/index { Index }
import ../words/words { Phrases, Word, texts_of, words_of }

const posts = Phrases("""
  clerk, manager, administrator, attorney, solicitor, counsel, treasurer, secretary, director,
  engineer, planner, chief, officer, superintendent
  """)

// Whether a list of names that has no full stop ends at the line that begins with these words.
pub fn ends_list(words: [Word], roster: Roster, index: Index) -> Bool {
  if titles_end(words, 0) == words.size { return false }
  if roster.named_at(words, 0) is some((_, end)) and ends_part(words, end) {
    // "Parks:" is the item, though there's a member of that name.
    return words.last()?.ends_heading() == true and index.is_in_a_title(words)
  }

  said =
    words[..words[1..].find_where(word => word.opens_bracket()).map(at => at + 1) else words.size]
  opening = said[..said.find_where(word => word.ends_heading()).map(at => at + 1) else said.size]
  is_heading = said.last()?.written.ends_with(":") == true
    or could_head(opening)
    or index.items.any(item => texts_of(words_of(item.section)) == texts_of(opening))
  names_item = [opening, said].any(part => index.named(part, none) != :nothing)
  (is_heading or names_item) and not is_official(said, index)
}

// As "Clerk Okafor" is, though the agenda has a clerk's report.
fn is_official(words: [Word], index: Index) -> Bool {
  posts.are_in(words)
    and index.titled(index.all(), words).size < words.size
    and not index.has_a_whole_title(words)
    and not could_head(words.last_items(1))
}

// "Chen/Diaz" are on no list, even under a heading that was taken for a name.
pub fn has_movers(words: [Word], roster: Roster) -> Bool {
  find_pair(words) is some(pair)
    and [pair.mover, pair.seconder].all(name => roster.named_at(words_of(name), 0) is not none)
}
