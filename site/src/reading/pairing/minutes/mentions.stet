// Which motions may be on another item only because the notes mention it.
part of minutes

const bringing_up = Phrases("""
  take up, hear, consider, discuss, open, first, next, now, early, earlier, before, ahead, up, forward,
  out of order, to the top
  """)

const putting_back = Phrases("last, later, after, to the end")

// A clause that changed the topic without plainly turning to the new one.
data Mention { place: Place, items: List<Int> }

// The items that the notes last plainly turned to. They differ from the topic while they have no
// outcome, if `mentions` or the motion at `fork` have led away from them.
data Discussion { items: List<Int> = [], mentions: List<Mention> = [], fork: Fork? = none }

// Looks back over the clause, whose moments begin at `since`. If it has left an item that has no
// outcome, and hasn't plainly turned to another, what it moves is in question.
fn Reader.weigh_turn(edit self, statement: Statement, since: Size) {
  @follow_turning_motion()

  // She's already being asked which calendar it's on.
  if @floor.log[since..].any(it => it.event is :remark(:in_question(_))) {
    return @discuss(@topic.items)
  }

  moved = @moved_since(since, statement)
  items = moved else @topic.items
  if items == @discussion.items { return @discuss(items) }
  if @is_turn(statement, items) { return @discuss(@topic.items) }
  fork = @fork_to(items, since) else return @discuss(@topic.items)
  if moved is not none and (@picked() is not none or @is_made_on(statement, items)) {
    return @discuss(@topic.items)
  }

  if moved is not none {
    @floor.remark(@clause.place, :in_question(fork))
    @discussion.fork = fork
  } else if items != @discussion.fork?.other and items != @discussion.mentions.last()?.items {
    @discussion.mentions.push(Mention { place: @clause.place, items })
  }

  // Whichever item the motion was on, the one under discussion now has its outcome.
  if @discussion.fork is not none
      and @floor.log[since..].any(moment => standing.is_decisive(moment)) {
    (@discussion.items, @discussion.mentions) = ([], [])
  }
}

fn Reader.discuss(edit self, items: [Int]) {
  if items != @discussion.items { @discussion.items = items }
  @discussion.mentions.clear()
  @discussion.fork = none
}

// The items that the clause would decide, by a motion or by a bare word such as "Withdrawn".
fn Reader.moved_since(self, since: Size, statement: Statement) -> List<Int>? {
  for moment in @floor.log[since..] {
    match moment.event {
      :moved(motion) if motion.purpose is not :amendment | :procedure => return motion.items
      :remark(:settled(_, outcome)) if outcome != :noted and statement.result?.is_bare == true => {
        return if @topic.items.is_empty() { none } else { @topic.items }
      }
      else => {}
    }
  }

  none
}

// It's none if the notes are free to go to these items on a few words.
fn Reader.fork_to(self, items: [Int], since: Size) -> Fork? {
  if @discussion.fork is some(earlier) and earlier.other == items { return earlier }
  if not is_undecided(@floor.log[..since], @discussion.items) { return none }
  mentions = @discussion.mentions.map(mention => mention.place)
  Fork { place: @clause.place, discussed: @discussion.items, other: items, mentions }
}

// A bundle has had its vote even if that left some of its items out.
fn is_undecided(log: [Moment], items: [Int]) -> Bool {
  if log.last()?.pending.first()?.items == items and not items.is_empty() { return true }
  has_passed = items.size > 1
    and log.any(
      it => it.passes_main_motion() and it.event is :ended(motion, _) and motion.items == items
    )
  not has_passed and items.any(item => standing.standing_of(log, item).outcome() is none)
}

// Whether the clause is a heading for the items, or plainly turns to them.
fn Reader.is_turn(self, statement: Statement, items: [Int]) -> Bool {
  if items.is_empty() { return false }
  if @marked_item() is not none
      or @picked() is not none
      or @unlisted.motions.last()?.place == @clause.place {
    return true
  }

  if @may_be_stage(statement.words, items) { return false }
  if @is_on_agenda() { return @leaves_agenda_for(statement, items) }
  @index.is_bare_heading(statement.words, items)
    or @index.begins_with_heading(statement.words, items)
    or @index.goes_to(statement.topic, items)
    or @index.takes_out_of_turn(statement.topic, items)
    or (statement.proposal is not none
      and statement.proposal?.words != statement.topic
      and @index.is_subject(statement.topic, items))
}

// Whether the motion's own words leave no doubt that it's on the items.
fn Reader.is_made_on(self, statement: Statement, items: [Int]) -> Bool {
  said = @without_conditions(statement.proposal?.words else statement.result?.subject else [])

  // A bundle isn't another item than one of its own, and "the remaining items" are no mention.
  is_whole = match @named(said) {
    :the_rest(_) if items.any(item => not @index.items[item].is_consent()) => true
    :the_rest(_) | :consent_bundle(_) =>
      not @discussion.items.is_empty() and @discussion.items.all(item => items.has(item))
    else => false
  }

  is_part = items.all(item => @discussion.items.has(item))
  was_led_there = @discussion.mentions.last()?.items == items or @discussion.fork?.other == items
  if (is_whole or is_part) and not was_led_there { return true }
  if statement.proposal is none { return @index.is_subject(said, items) }

  // A report is oftener the grounds of a motion than its object, and under the agenda any more
  // words may be a change to it.
  is_exact = @is_on_agenda() or items.any(item => @index.items[item].is_routine)
  pull = find_pull(said)
  @index.is_object(
    if pull is some(it) and it.is_exception { it.kept } else { said },
    items,
    is_exact,
  )
}

// The clerk's answer takes the place of what the words name.
fn Reader.as_picked(self, naming: Naming) -> Naming {
  items = @picked() else return naming
  if items == @items_of(naming) { return naming }
  if items.size > 1 and @index.is_calendar(items) {
    :consent_bundle(items)
  } else {
    :these(items, true)
  }
}

// A motion to take an item up turns to it, unless it's lost.
fn Reader.follow_turning_motion(edit self) {
  mention = copy (@discussion.mentions.last() else return)
  moment = @floor.log.last_where(it => it.purpose() is not none and it.origin() == mention.place)
    else return
  :ended(motion, vote) = moment.event else return
  words = words_of(motion.wording)
  if motion.purpose == :procedure
      and vote.ending is :carried | :unrecorded
      and bringing_up.are_in(words)
      and not putting_back.are_in(words)
      and not @is_on_agenda() {
    @discuss(mention.items)
  }
}

// Whether a mention has left a motion on the item under discussion with no vote.
fn Reader.is_motion_cut_short(self) -> Bool {
  not @discussion.mentions.is_empty()
    and not @topic.items.is_empty()
    and @floor.log.last_where(it => it.purpose()?.is_main == true)?.event
      is some(:ended(motion, vote))
    and vote.ending == :unrecorded
    and motion.items == @discussion.items
}
