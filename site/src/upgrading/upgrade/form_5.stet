// Since form 5, a list of names ends at a heading, a label on it is no name, and lists of ayes and
// noes are a vote without a verdict. A formality takes only a motion that names it.
//
// A "Motion on line 3" may thereby have found its heading. Form 6 finds more of those, so
// `rekey_motions_named_by_line` there does for both.
part of upgrade

// As a heading under a list with no full stop is, or a label, or lists with no verdict of their
// own.
fn has_layout_mended_in_form_5(review: Review, notes: Str) -> Bool {
  (roster, index) = (review.council.roster, Index(review.items))
  var list: Act? = none, above = List<Word>()
  for sentence in notes.replace(". ", ".\n").lines() {
    words = words_of(sentence)
    if words.is_empty() { continue }
    scan = find_deeds(words, roster, list, false)
    was_listed = list is not none and scan != find_deeds(words, roster, none, false)
    if was_listed and (ends_list(words, roster, index) or has_movers(words, roster)) { return true }
    if without_labels(words, above, [], roster, index) != words { return true }
    (list, above) = (scan.list, words)
  }

  statements = read_notes(notes, index, review.heading, roster)
  statements.any(statement => {
    counted = statement.counted else return false
    verdict = counted.verdict.map(at => statements[at].place)
    counted.roll.names_again or counted.roll.follows_main or review.log.any(moment => {
      (moment.place == statement.place and moment.is_vote() and statement.result is none)
        or (moment.place == verdict and moment.event is :ended(_, vote) and vote.ending == :unclear)
    })
  })
}

// One of the unlisted motions may have been given to it.
fn may_have_lost_motion(review: Review, item: Int) -> Bool {
  review.items[item].is_formality() and not review.unlisted.is_empty()
}
