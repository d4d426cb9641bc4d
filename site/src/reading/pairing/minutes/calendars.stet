// Which consent calendar a motion is on, where the agenda has several.
part of minutes

// Narrows `candidates` to the calendar that the meeting is on, if the notes show which that is.
fn Reader.calendar_meant(self, candidates: [Int], words: [Word]) -> List<Int> {
  calendars = @index.calendars_of(candidates)
  if calendars.size <= 1 { return candidates }
  if @calendar_under_discussion() is some(calendar) and calendars.has(calendar) { return calendar }

  // A pull or a whole title will do, unless even a mention points to another that hasn't passed.
  cited = @index.lists(words, @current()).flat_map(list => list.flat_map(it => it.items))
  signs = @left_out_since_vote() + cited + @index.calendars_titled(words)
  open = @index.calendars_of(signs + @discussion.items + @hinted).filter(it => not @has_passed(it))
  [calendar] = open else return candidates
  if calendars.has(calendar) and signs.any(it => calendar.has(it)) { calendar } else { candidates }
}

fn Reader.has_passed(self, calendar: [Int]) -> Bool { calendar.all(item => @was_bundled(item)) }

// It's the one that's pending or has a heading, until it has had its vote.
fn Reader.calendar_under_discussion(self) -> List<Int>? {
  if @index.calendars_of(@main_motion()?.items else []) is [calendar] { return calendar }
  if @index.named(words_of("{@topic.heading} consent"), none) is :consent_bundle(items)
      and @index.calendars_of(items) is [calendar] {
    return calendar
  }

  [calendar] = @index.calendars_of(@discussion.items) else return none
  latest = try @floor.log.last_where(moment => match moment.event {
    :remark(:taken_up(items)) => items == calendar
    :ended(motion, _) => moment.is_vote() and motion.purpose.is_main and motion.items == calendar
    else => false
  })

  if latest.is_vote() { none } else { calendar }
}

// The item that a bare letter is near, as in "item b".
fn Reader.item_at_hand(self) -> Int? {
  if @topic.items.size <= 1 or not @index.has_several_calendars() { return @current() }
  (try @calendar_under_discussion())[0]
}

fn Reader.left_out_since_vote(self) -> List<Int> {
  since = @floor.log.find_last_where(it => it.is_vote() and it.purpose() == :bundle) else 0
  @floor.log[since..].filter_map(moment => match moment.event {
    :remark(:pulled(item) | :singled_out(item)) => some(item)
    else => none
  })
}

// The clause is about to decide the `items`. If they may be either calendar's, she's asked which.
fn Reader.ask_which_calendar(edit self, naming: Naming, items: [Int]) {
  if @picked() is not none or @marked_item() is not none or items.is_empty() { return }
  candidates = match naming {
    :consent_bundle(all) | :the_rest(all) => all[..]
    :nothing if @index.is_calendar(items) => items
    else => return
  }

  // Of three or more, she's offered those that are still to be passed.
  calendars = @index.calendars_of(candidates).sorted_by(it => @has_passed(it))
  [discussed, other] = calendars.first_items(2).sorted() else return
  @floor.remark(@clause.place, :in_question(Fork { place: @clause.place, discussed, other }))
}
