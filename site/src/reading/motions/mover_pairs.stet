// Finds a mover and a seconder who have words of their own but no verb, as in "Ford/Lind warranty".
import ../votes/results { vote_talk }
import ../votes/written_counts { find_tally }
import ../words/keywords { months }
import ../words/words { Phrases, Word, words_of }
import ./intent { deliberation }
import ./mover_names { pair_in }

// `at` is the position of their names.
pub data Pair { at: Size, mover: Text, seconder: Text }

// "Parks/Recreation" and "Clerk/Treasurer" are nobody's names.
const offices = Phrases("""
  parks, recreation, rec, water, sewer, police, fire, ems, planning, zoning, finance, works, city,
  town, county, state, clerk, treasurer, staff, public, questions, comments, discussion, yes, no
  """)

// Words that begin like this only say what the two did.
const doings = Phrases("""
  said, say, asked, spoke, noted, felt, thought, argued, explained, reported, commented, discussed,
  questioned, wondered, worried, concerned, objected, agreed, disagreed, supported, presented,
  opposed, opposing, dissent, dissented, dissenting, voted, voting, abstain, abstained, abstaining,
  recused, absent, excused, left early, left at, arrived, pulled, were
  """)

const ballots = Phrases("""
  y, yes, aye, ayes, for, in, favor, favour, n, no, nay, nays, noes, against, present, left,
  questions, concerns, comments
  """)

const prepositions = Phrases("from, with, to, of, and")

pub fn find_pair(words: [Word]) -> Pair? {
  for at, word in words {
    (mover, seconder) = pair_in(word) else continue
    halves = words_of("{mover} {seconder}")
    is_object = at > 0 and prepositions.has(words[at - 1])
    if not is_object and not offices.are_in(halves) and not months.are_in(halves) {
      return Pair { at, mover, seconder }
    }
  }

  none
}

// Whether the words beside the names could be what was moved.
pub fn may_be_wording(words: [Word]) -> Bool {
  not doings.are_in(words.first_items(2)) and words.any(word => {
    not (vote_talk.has(word) or deliberation.has(word) or ballots.has(word))
      and find_tally([word]) is none
  })
}

// A pair that stands for the word "moved". "Ford/Lind toured the site" is a sentence.
pub fn opening_pair(words: [Word]) -> Pair? {
  pair = try find_pair(words)
  (before, after) = (words[..pair.at], words[pair.at + 1..])
  is_opening = before.last()?.ends_phrase != false
    and after.first()?.is_participle() == false
    and not doings.are_in(before)
  if is_opening { pair } else { none }
}
