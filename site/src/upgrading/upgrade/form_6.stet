// Since form 6, the clauses are recast before they're read, as reading/clauses/recasting.stet does.
// Each consent calendar has its own vote, an amendment may pull an item, and a motion with no words
// may leave its vote unclear.
//
// Where she was asked about a pull that's now read, or about a withdrawn bid, her answer stands, by
// minutes/old_answers.stet.
part of upgrade

const withdrawing = Phrases("withdrew, withdraws, withdrawn")

// What she said of a clause goes with its words, where those are now the rest of an earlier one.
// What she said of that one comes first.
fn move_answers_to_rejoined_clauses(edit meeting: Meeting) {
  if meeting.marks.is_empty() and meeting.answers.is_empty() { return }
  for clause in clauses_in(Review(meeting), meeting.notes).1 {
    place = clause.moved_to else continue
    for mark in meeting.marks.filter(mark => mark.place == clause.place) {
      if meeting.choice_at(place, mark.choice.matter()) is none { meeting.mark(place, mark.choice) }
      if clause.words.is_empty() { meeting.unmark(mark) }
    }

    for edit answer in meeting.answers {
      if answer.place == clause.place { answer.place = place }
    }
  }
}

// An unlisted motion's key has its title, and three kinds of title have changed. A key is moved
// only if no item has it, so the first of these to find its motion wins.
fn rekey_unlisted_motions(edit meeting: Meeting) {
  if meeting.rulings.is_empty() { return }
  rekey_motions_named_by_heading(edit meeting)
  rekey_motions_named_by_line(edit meeting)
  rekey_motions_named_with_remark(edit meeting)
}

// An unlisted motion had its heading for a title, if its words were on another line.
fn rekey_motions_named_by_heading(edit meeting: Meeting) {
  now = Review(meeting)
  if meeting.rulings.all(ruling => now.items.any(item => item.key == ruling.item_key)) { return }
  var lines = meeting.notes.lines().map(line => Text(line))
  for clause in clauses_in(now, meeting.notes).1 {
    if clause.moved_to is some(to) and to.line < clause.place.line { lines[clause.place.line] = "" }
  }

  before = Review(Meeting { ..meeting, notes: lines.join("\n") })
  for edit ruling in meeting.rulings {
    if now.items.any(item => item.key == ruling.item_key) { continue }
    was = before.unlisted.first_where(it => before.items[it.item].key == ruling.item_key)
      else continue
    unlisted = now.unlisted.first_where(it => it.place == was.place) else continue
    ruling.item_key = now.items[unlisted.item].key
  }
}

// A "Motion on line 3" whose heading was lost now has that for its title.
fn rekey_motions_named_by_line(edit meeting: Meeting) {
  if meeting.rulings.all(ruling => line_in_key(ruling.item_key) is none) { return }
  review = Review(meeting)
  for edit ruling in meeting.rulings {
    if review.items.any(item => item.key == ruling.item_key) { continue }
    line = line_in_key(ruling.item_key) else continue
    unlisted = review.unlisted.first_where(it => it.place.line == line) else continue
    if ruling.item_key == unlisted_key(title_for_line(line), 0) {
      ruling.item_key = review.items[unlisted.item].key
    }
  }
}

// A remark on a mover could get into an unlisted motion's title, as in "Buy a van, Diaz (Ward 8)".
fn rekey_motions_named_with_remark(edit meeting: Meeting) {
  if not meeting.rulings.any(ruling => ruling.item_key.has(')')) { return }
  review = Review(meeting)
  for unlisted in review.unlisted {
    item = review.items[unlisted.item]
    if meeting.ruling_on(item.key) is not none { continue }
    at = meeting.rulings.find_where(ruling => {
      words_in_unlisted_key(ruling.item_key) is some(words)
        and words.has(')')
        and words.lower_ascii().contains(item.title.lower_ascii())
        and review.items.all(other => other.key != ruling.item_key)
    }) else continue

    meeting.rulings[at].item_key = item.key
  }
}

// The notes have a wording that form 5 could take for an approval, or for another
// item's.
fn has_reading_mended_in_form_6(review: Review, notes: Str) -> Bool {
  (written, plain) = clauses_in(review, notes)
  is_pulled_by_amendment = review.log.any(vote => {
    vote.is_passage() and vote.purpose() == :amendment and review.log.any(it => {
      it.place == vote.place and it.event is :remark(:pulled(_) | :pulled_unknown)
    })
  })

  written != plain
    or is_pulled_by_amendment
    or Index(review.items).has_several_calendars()
    or written.any(clause => has_words_mended_in_form_6(clause.words))
}

// As in "Diaz (Ward 2)", "Motion: Deny", "not granted" and "No items pulled except".
fn has_words_mended_in_form_6(words: [Word]) -> Bool {
  if withdrawing.are_in(words) or find_pull(words)?.is_exception == true { return true }
  for at in 1..words.size {
    (before, word) = (words[at - 1], words[at])
    is_misread = ward_end(words, at - 1) is not none
      or (before.is_capitalized() and word.opens_bracket() and speaks_of_movers(words))
      or (before.text is "motion" | "moved" and word.is_capitalized() and is_motion_verb(word))
      or (before.text is "not" | "never" and (word.text == "be" or is_verdict_at(words, at)))
      or (before.text == "all" and word.text is "but" | "except")
    if is_misread { return true }
  }

  false
}

fn speaks_of_movers(words: [Word]) -> Bool {
  words.any(word => word.text is "moved" | "motion" | "second" | "seconded")
}

// The clauses as they're written, and as they're recast.
fn clauses_in(review: Review, notes: Str) -> (List<Clause>, List<Clause>) {
  (roster, index) = (review.council.roster, Index(review.items))
  written = written_clauses(notes, index, review.heading, roster)
  (copy written, recast(written, roster, index))
}
