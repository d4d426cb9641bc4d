// Whether a motion with no words can be taken for one to approve.
part of minutes

// These only point back to what was said.
const pointing = Phrases("it, that, this, so, same, the, a, motion")

// A clause that speaks of denying these items or putting them off. Its moments begin at `at`.
data Misgiving { at: Size, items: List<Int> }

data Wordless {
  // The ids of the motions that would approve only because they have no words.
  motions: List<Int> = [],
  // The clauses so far that cast doubt on such a motion.
  misgivings: List<Misgiving> = [],
}

fn is_wordless(words: [Word]) -> Bool { words.all(word => word.is_veiled or pointing.has(word)) }

// For a result that stands for its motion, as "Chen/Diaz, carried 5-0" does.
fn Reader.has_only_movers(self, result: Result, statement: Statement, naming: Naming) -> Bool {
  (statement.mover != "" or statement.seconder is not none)
    and (result.is_bare or result.verdict is not some(:became(_)))
    and name_size(result.subject, @titled(result.subject, naming)) == result.subject.size
}

// A verdict and what follows it tell how a vote went, unless it's "carried that it be deferred".
fn Reader.has_misgiving(self, statement: Statement) -> Bool {
  said = match statement.result {
    some(result) if statement.proposal is some(proposal) => {
      goes_on = result.after.first()?.text is some("to" | "that")
      statement.topic + proposal.words + (if goes_on { result.after } else { [] })
    }
    some(result) => if result.is_bare { [] } else { result.subject }
    none => statement.words
  }

  find_misgiving(said, @index) is not none
}

// Talk of another item may be of this one too, so it counts for both.
fn Reader.note_misgiving(edit self, statement: Statement, since: Size) {
  named = @index.mentioned(statement.words, @index.all())
  is_of_part = not named.is_empty() and named.all(item => @topic.items.has(item))
  items = if is_of_part { named } else { @topic.items + @discussion.items + named }
  @wordless.misgivings.push(Misgiving { at: since, items })
}

// What was said before it was moved still counts after a vote on an amendment or the like.
fn Reader.may_not_approve(self, motion: Motion) -> Bool {
  if not @wordless.motions.has(motion.id) { return false }
  motion.items.any(item => {
    (motion.purpose != :bundle or not @was_pulled(item))
      and (@clause.is_misgiving
        or @was_doubted(item, motion.id)
        or @was_doubted(item, @floor.log.size))
  })
}

// An unlisted motion has no notes of its own, so it goes by all since the last vote on anything.
fn Reader.was_doubted(self, item: Int, before: Size) -> Bool {
  is_unlisted = @unlisted.motions.any(it => it.item == item)
  last_vote = @floor.log[..before].find_last_where(moment => {
    moment.is_vote()
      and moment.event is :ended(motion, _)
      and (is_unlisted or motion.items.has(item))
  })

  from = last_vote.map(at => at + 1) else 0
  @wordless.misgivings.any(it => from <= it.at <= before and (is_unlisted or it.items.has(item)))
}
