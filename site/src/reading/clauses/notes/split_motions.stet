// Gives a motion its mover or its seconder, where a later clause names him.
part of notes

fn says_anything(statement: Statement) -> Bool {
  statement.is_business() or not (statement.topic.is_empty() or is_veiled(statement))
}

// As "Moss arrived" is, which may come between a motion and its second.
fn is_veiled(statement: Statement) -> Bool { statement.words.all(word => word.is_veiled) }

fn join_names(edit previous: Statement, edit statement: Statement) {
  is_open = previous.proposal is not none and previous.result is none
  is_same_vote = previous.result is not none
    and previous.place.line == statement.place.line
    and statement.result is none
  if not is_open and not is_same_vote { return }

  // "Amendment by Lind" is a motion of its own, and doesn't say who made the one before it.
  is_bare = statement.proposal is some(proposal)
    and proposal.words.all(word => word.is_veiled)
    and statement.topic.is_empty()
    and (not proposal.is_amendment or (is_open and amendment_words.are_in(previous.words)))
  if is_bare and previous.mover == "" {
    previous.mover = replace(edit statement.mover, "")
    statement.proposal = none
    if is_open { previous.moved_at = statement.place }
  }

  is_anothers = previous.mover != "" and statement.mover != "" and statement.mover != previous.mover
  if statement.proposal is none and previous.seconder is none and not is_anothers {
    previous.seconder = statement.seconder.take()
    if is_open and previous.seconder is not none { previous.seconded_at = statement.place }
  }
}

// Where the motion is among the statements, if its second was withdrawn and no business has come
// since.
type MissingSecond { motion: Size? = none }

// `words` tell of the withdrawal.
fn MissingSecond.withdraw(edit self, earlier: [Statement], words: [Word]) {
  @motion = unseconded(earlier, words)
}

fn MissingSecond.forget(edit self) { @motion = none }

// A new second takes the place of the one that was withdrawn, and is no sign of another motion.
fn MissingSecond.replace_from(self, edit statement: Statement, edit earlier: List<Statement>) {
  at = @motion else return
  is_only_second = statement.seconder is not none
    and statement.proposal?.is_tentative != false
    and statement.mover == ""
  if not is_only_second { return }
  (earlier[at].seconder, earlier[at].seconded_at) = (statement.seconder.take(), statement.place)
  statement.proposal = none
}

fn unseconded(statements: [Statement], words: [Word]) -> Size? {
  latest = try statements.find_last_where(it => it.proposal is not none)
  if statements[latest].seconder is none { return none }
  statements.find_last_where(it => has_name(words, it.seconder else "")) else latest
}
