// Brings the answers that an earlier release saved into the form that this one keeps them in.
import ../reading/agenda/agenda { former_titles, read_agenda, take_roster }
import ../reading/clauses/cutting { Clause, written_clauses }
import ../reading/clauses/list_endings { ends_list, has_movers }
import ../reading/clauses/list_labels { without_labels }
import ../reading/clauses/notes { read_notes }
import ../reading/clauses/recasting { recast }
import ../reading/clauses/spacing { with_names_apart }
import ../reading/members/attendance { attendance_of }
import ../reading/members/cues { Act }
import ../reading/members/deeds { find_deeds }
import ../reading/motions/intent { is_motion_verb }
import ../reading/motions/pulls { find_pull }
import ../reading/pairing/index { Index }
import ../reading/votes/results { following_vote, is_verdict_at }
import ../reading/votes/voter_names { roll_call }
import ../reading/words/wards { ward_end }
import ../reading/words/words { Phrases, Word, bracket_end, words_of }
import ../rules/clerk_answers { Answer }
import ../rules/item_keys {
  key_of, line_in_key, title_for_line, unlisted_key, words_in_unlisted_key,
}
import ../rules/meeting { Meeting, Ruling, current_form }
import ../rules/review { Review, contradicts_approval }

pub fn upgraded(saved: Meeting) -> Meeting {
  if saved.form >= current_form { return saved }
  var meeting = Meeting { ..saved, form: current_form }
  if saved.form < 2 {
    follow_rows(edit meeting)
    part_pulls_from_motions(edit meeting)
  }

  if saved.form < 3 { allow_for_members(edit meeting) }
  follow_clauses(edit meeting)
  if meeting.rulings.is_empty() { return meeting }
  follow_headings(edit meeting)
  follow_titles(edit meeting)
  follow_remarks(edit meeting)

  // Where earlier releases misread the notes, an outcome of hers stands, unless it's an approval
  // that they now contradict.
  review = Review(meeting)
  is_misread = may_have_false_approval(review, meeting.notes)
    or (saved.form < 5 and has_new_layout(review, meeting.notes))
    or (saved.form < 4 and (has_unlisted_chair(review) or has_new_wording(review, meeting.notes)))
  for edit ruling in meeting.rulings {
    item = review.items.find_where(item => item.key == ruling.item_key) else continue
    now = review.standing(item)
    if ruling.outcome == :approved and contradicts_approval(now) { continue }
    is_read_anew = is_misread
      or now is :open(:unclear_vote)
      or (saved.form < 5 and review.items[item].is_formality() and not review.unlisted.is_empty())
      or (saved.form < 4 and is_judged_anew(review, item))
    if review.fates[item] is :unresolved(_) and is_read_anew { ruling.over = now.outcome() }
  }

  meeting
}

fn clauses_in(review: Review, notes: Str) -> (List<Clause>, List<Clause>) {
  (roster, index) = (review.council.roster, Index(review.items))
  written = written_clauses(notes, index, review.heading, roster)
  (copy written, recast(written, roster, index))
}

// What she said of a clause goes with its words, where those are now the rest of an earlier one.
// What she said of that one comes first.
fn follow_clauses(edit meeting: Meeting) {
  if meeting.marks.is_empty() and meeting.answers.is_empty() { return }
  for clause in clauses_in(Review(meeting), meeting.notes).1 {
    place = clause.moved_to else continue
    for mark in meeting.marks.filter(mark => mark.place == clause.place) {
      if meeting.choice_at(place, mark.choice.matter()) is none { meeting.mark(place, mark.choice) }
      if clause.words.is_empty() { meeting.unmark(mark) }
    }

    for edit answer in meeting.answers {
      if answer.place == clause.place { answer.place = place }
    }
  }
}

// An unlisted motion had its heading for a title, if its words were on another line.
fn follow_headings(edit meeting: Meeting) {
  now = Review(meeting)
  if meeting.rulings.all(ruling => now.items.any(item => item.key == ruling.item_key)) { return }
  var lines = meeting.notes.lines().map(line => Text(line))
  for clause in clauses_in(now, meeting.notes).1 {
    if clause.moved_to is some(to) and to.line < clause.place.line { lines[clause.place.line] = "" }
  }

  before = Review(Meeting { ..meeting, notes: lines.join("\n") })
  for edit ruling in meeting.rulings {
    if now.items.any(item => item.key == ruling.item_key) { continue }
    was = before.unlisted.first_where(it => before.items[it.item].key == ruling.item_key)
      else continue
    unlisted = now.unlisted.first_where(it => it.place == was.place) else continue
    ruling.item_key = now.items[unlisted.item].key
  }
}

// A remark on a mover could get into an unlisted motion's title, as in "Buy a van, Diaz (Ward 8)".
fn follow_remarks(edit meeting: Meeting) {
  if not meeting.rulings.any(ruling => ruling.item_key.has(')')) { return }
  review = Review(meeting)
  for unlisted in review.unlisted {
    item = review.items[unlisted.item]
    if meeting.ruling_on(item.key) is not none { continue }
    at = meeting.rulings.find_where(ruling => {
      words_in_unlisted_key(ruling.item_key) is some(words)
        and words.has(')')
        and words.lower_ascii().contains(item.title.lower_ascii())
        and review.items.all(other => other.key != ruling.item_key)
    }) else continue

    meeting.rulings[at].item_key = item.key
  }
}

const withdrawing = Phrases("withdrew, withdraws, withdrawn")

// The notes have a wording that an earlier release could take for an approval, or for another
// item's.
fn may_have_false_approval(review: Review, notes: Str) -> Bool {
  (written, plain) = clauses_in(review, notes)
  is_pulled_by_amendment = review.log.any(vote => {
    vote.is_passage() and vote.purpose() == :amendment and review.log.any(it => {
      it.place == vote.place and it.event is :remark(:pulled(_) | :pulled_unknown)
    })
  })

  written != plain
    or is_pulled_by_amendment
    or Index(review.items).has_several_calendars()
    or written.any(clause => has_misread_words(clause.words))
}

// As in "Diaz (Ward 2)", "Motion: Deny", "not granted" and "No items pulled except".
fn has_misread_words(words: [Word]) -> Bool {
  if withdrawing.are_in(words) or find_pull(words)?.is_exception == true { return true }
  for at in 1..words.size {
    (before, word) = (words[at - 1], words[at])
    is_misread = ward_end(words, at - 1) is not none
      or (before.is_capitalized() and word.opens_bracket() and speaks_of_movers(words))
      or (before.text is "motion" | "moved" and word.is_capitalized() and is_motion_verb(word))
      or (before.text is "not" | "never" and (word.text == "be" or is_verdict_at(words, at)))
      or (before.text == "all" and word.text is "but" | "except")
    if is_misread { return true }
  }

  false
}

fn speaks_of_movers(words: [Word]) -> Bool {
  words.any(word => word.text is "moved" | "motion" | "second" | "seconded")
}

// A "Motion on line 3" whose heading was lost now has that for its title.
fn follow_titles(edit meeting: Meeting) {
  if meeting.rulings.all(ruling => line_in_key(ruling.item_key) is none) { return }
  review = Review(meeting)
  for edit ruling in meeting.rulings {
    if review.items.any(item => item.key == ruling.item_key) { continue }
    line = line_in_key(ruling.item_key) else continue
    unlisted = review.unlisted.first_where(it => it.place.line == line) else continue
    if ruling.item_key == unlisted_key(title_for_line(line), 0) {
      ruling.item_key = review.items[unlisted.item].key
    }
  }
}

// As a heading under a list with no full stop is, or a label, or lists with no verdict of their
// own.
fn has_new_layout(review: Review, notes: Str) -> Bool {
  (roster, index) = (review.council.roster, Index(review.items))
  var list: Act? = none, above = List<Word>()
  for sentence in notes.replace(". ", ".\n").lines() {
    words = words_of(sentence)
    if words.is_empty() { continue }
    scan = find_deeds(words, roster, list, false)
    was_listed = list is not none and scan != find_deeds(words, roster, none, false)
    if was_listed and (ends_list(words, roster, index) or has_movers(words, roster)) { return true }
    if without_labels(words, above, [], roster, index) != words { return true }
    (list, above) = (scan.list, words)
  }

  statements = read_notes(notes, index, review.heading, roster)
  statements.any(statement => {
    counted = statement.counted else return false
    verdict = counted.verdict.map(at => statements[at].place)
    counted.roll.names_again or counted.roll.follows_main or review.log.any(moment => {
      (moment.place == statement.place and moment.is_vote() and statement.result is none)
        or (moment.place == verdict and moment.event is :ended(_, vote) and vote.ending == :unclear)
    })
  })
}

fn has_unlisted_chair(review: Review) -> Bool {
  others = review.council.deeds.filter(it => it.deed.act != :presided)
  attendance_of(review.council.attendance.size, others, review.log) != review.council.attendance
}

// As in "by the following vote", "Chen-yes" and "Ford (cost)".
fn has_new_wording(review: Review, notes: Str) -> Bool {
  (roster, index) = (review.council.roster, Index(review.items))
  notes.lines().any(line => {
    words = words_of(line)
    has_remark = List.filled_by(words.size, at => at).any(at => {
      bracket_end(words, at + 1) > at + 1
        and (roster.named_at(words, at) is not none or roll_call.are_in(words))
    })

    has_remark or following_vote.are_in(words) or with_names_apart(words, roster, index) != words
  })
}

// Its mover was absent, or its count has more votes than its row does.
fn is_judged_anew(review: Review, item: Int) -> Bool {
  match review.findings[item] {
    some(:falls(flaw)) => flaw is :absent_movers(_, _)
    some(:stands(division)) => review.standing(item) is :decided(_, at)
      and review.log[at].event is :ended(_, vote)
      and vote.margin.count() is some(count)
      and count.abstentions is not none
      and count != division.count
    none => false
  }
}

// Earlier releases passed over a Members line. An outcome of hers that stood then still stands,
// whatever the notes give now that their attendance and votes are read.
fn allow_for_members(edit meeting: Meeting) {
  (roster, agenda) = take_roster(meeting.agenda)
  if roster.members.is_empty() or meeting.rulings.is_empty() { return }
  (before, now) = (Review(Meeting { ..meeting, agenda }), Review(meeting))
  for edit ruling in meeting.rulings {
    was = before.items.find_where(item => item.key == ruling.item_key) else continue
    item = now.items.find_where(item => item.key == ruling.item_key) else continue
    if before.fates[was] is :by_clerk(_, _) and now.fates[item] is :unresolved(_) {
      ruling.over = now.standing(item).outcome()
    }
  }
}

// What she said of a row goes to the item that has taken its place. Where one item has replaced
// several rows, it gets an outcome only if she recorded the same for them all.
fn follow_rows(edit meeting: Meeting) {
  items = read_agenda(meeting.agenda).items
  var new_keys = Map<Text, Text>(), rulings = List<Ruling>()
  for at, titles in former_titles(meeting.agenda) {
    var recorded = List<Ruling>()
    for title in titles {
      key = key_of(title, new_keys.keys())
      if meeting.ruling_on(key) is some(ruling) { recorded.push(ruling) }
      new_keys[key] = items[at].key
    }

    first = recorded.first() else continue
    if recorded.count(ruling => ruling.outcome == first.outcome) == titles.size {
      rulings.push(Ruling { ..first, item_key: items[at].key })
    }
  }

  // The rest are kept in case she numbers their bullets, unless another item now has the key.
  meeting.rulings = rulings + meeting.rulings.filter(ruling => {
    not (new_keys.has(ruling.item_key) and items.any(item => item.key == ruling.item_key))
  })

  meeting.change_keys(key => new_keys.get(key) else Text(key))
}

// A clause had one mark, and if it pulled something unnamed, the mark said what.
fn part_pulls_from_motions(edit meeting: Meeting) {
  marks = meeting.marks.filter(mark => mark.choice is :aside | :item(_))
  if marks.is_empty() { return }
  log = Review(meeting).log
  for mark in marks {
    place = mark.place
    if not log.any(it => it.place == place and it.event == :remark(:pulled_unknown)) { continue }
    meeting.unmark(mark)
    meeting.mark(place, :nothing_else_pulled)
    if mark.choice is :item(item_key) {
      meeting.answers.push(Answer { place, item_key, was_pulled: true })
    }
  }
}
