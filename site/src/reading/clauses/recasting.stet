// Puts the clauses as a clerk would who wrote each thing out plainly, in a sentence of its own.
import unicode
import ../../rules/floor { nowhere }
import ../agenda/agenda { could_head }
import ../agenda/numbering { is_number }
import ../agenda/roster { Roster }
import ../members/cues { cue_at, ends_part }
import ../members/deeds { is_idle }
import ../motions/intent { deliberation, is_motion_verb }
import ../motions/mover_names { has_name, name_start, remove_span }
import ../motions/mover_pairs { find_pair }
import ../motions/pulls { find_pull, has_verb }
import ../pairing/index { Index }
import ../votes/results { is_verdict_at, is_verdict_word, vote_talk }
import ../votes/voter_names { voters_in }
import ../words/durations { counts_time }
import ../words/keywords { keywords }
import ../words/wards { ward_end }
import ../words/words {
  Phrases, Span, StandIn, Word, bracket_end, ends_with_full_stop, merge_words, words_of, written,
}
import ./cutting { Clause, clauses_of, phrases_of }
import ./list_endings { ends_list }
import ./list_labels { awaits_names, has_list }
import ./statement { Proposal, Statement, read_clause, read_plain_clause, read_statement }

part recasting/bullets
part recasting/capitals
part recasting/negatives
part recasting/remarks
part recasting/withdrawals
part recasting/wrapping

// It goes by the words and the agenda alone. What depends on the state of the meeting is left to
// `minutes`. A remark on a mover is left out later, by `read_clause`, since it may tell of his
// coming or going, and that's read first.
pub fn recast(take clauses: List<Clause>, roster: Roster, index: Index) -> List<Clause> {
  // Each pass reads what those before it have left. So the "3." of a bullet names no item when a
  // withdrawal is weighed, "wasn't withdrawn" is no withdrawal, and a clause that has been emptied
  // doesn't part a motion from its words.
  drop_list_numbers(edit clauses, index)
  for at in 0..clauses.size { put_negatives_plainly(edit clauses[at].words, roster) }
  for at in 0..clauses.size { drop_other_withdrawal(edit clauses, at, index) }
  for at in 0..clauses.size {
    rejoin_motion(edit clauses, at, index)
    rejoin_pull(edit clauses, at, index)
    mark_heading(edit clauses, at, roster, index)
  }

  clauses
}
