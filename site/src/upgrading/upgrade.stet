// Opens a meeting that an earlier release saved. Its agenda and notes are always read afresh, so
// the work is to keep the clerk's answers meaning what they did.
//
// An outcome of hers stands only while the notes give what they gave when she recorded it, which is
// its `over`. A release that reads them differently would ask her again for no reason, so `over` is
// renewed. Two counters say when that's due:
//
// - `Ruling.reading` came first, and counts the first six releases. `review.reread` renews each
//   outcome from the first five without asking what was misread, and that rule is proved. It can't
//   tell a new reading from an edit of hers, and it does nothing where the notes gave no outcome.
// - `Meeting.form` came with the sixth release, and all before that is form 1. `upgraded` moves her
//   answers, and renews an outcome only where the notes have something that its form misread.
//
// So the reading has stayed at 6, and only a meeting in form 1 needs both. A release that reads or
// keeps anything differently adds a `Change`, with a file in upgrade/, and raises `current_form`. A
// new field that has a default needs no new form.
import ../reading/agenda/agenda { bare_title, item_entries, read_agenda, take_roster }
import ../reading/clauses/cutting { Clause, written_clauses }
import ../reading/clauses/list_endings { ends_list, has_movers }
import ../reading/clauses/list_labels { without_labels }
import ../reading/clauses/notes { read_notes }
import ../reading/clauses/recasting { recast }
import ../reading/clauses/spacing { with_names_apart }
import ../reading/members/attendance { attendance_of }
import ../reading/members/cues { Act }
import ../reading/members/deeds { find_deeds }
import ../reading/motions/intent { is_motion_verb }
import ../reading/motions/pulls { find_pull }
import ../reading/pairing/index { Index }
import ../reading/votes/results { following_vote, is_verdict_at }
import ../reading/votes/voter_names { roll_call }
import ../reading/words/wards { ward_end }
import ../reading/words/words { Phrases, Word, bracket_end, words_of }
import ../rules/clerk_answers { Answer }
import ../rules/item_keys {
  key_of, line_in_key, title_for_line, unlisted_key, words_in_unlisted_key,
}
import ../rules/meeting { Meeting, Ruling, current_form }
import ../rules/review { Review, contradicts_approval, reread }
import ../rules/standing { Standing }

part upgrade/form_2
part upgrade/form_3
part upgrade/form_4
part upgrade/form_5
part upgrade/form_6

// What each form brought, which its file gives in full. A meeting that was saved in an earlier form
// has missed it.
table Change         | form: Int {
  bullets_as_details | 2
  members_line       | 3
  chairs_and_voters  | 4
  headings_and_lists | 5
  false_approvals    | 6
}

// `reread` comes last, since it finds each outcome's item by a key that `upgraded` may change.
pub fn opened(saved: Meeting) -> Meeting { reread(upgraded(saved)) }

pub fn upgraded(saved: Meeting) -> Meeting {
  if saved.form >= current_form { return saved }
  missed = Change.all.filter(change => saved.form < change.form)
  var meeting = Meeting { ..saved, form: current_form }
  for change in missed { change.convert(edit meeting) }
  renew_misread_outcomes(edit meeting, missed)
  meeting
}

// Puts her answers as the change's form keeps them.
fn Change.convert(self, edit meeting: Meeting) {
  match self {
    :bullets_as_details => {
      move_answers_from_former_rows(edit meeting)
      part_pulls_from_motions(edit meeting)
    }
    :members_line => keep_outcomes_despite_members(edit meeting)
    :chairs_and_voters | :headings_and_lists => {}
    :false_approvals => {
      move_answers_to_rejoined_clauses(edit meeting)
      rekey_unlisted_motions(edit meeting)
    }
  }
}

// Whether the change may give any item of these notes another outcome.
fn Change.bears_on_notes(self, review: Review, notes: Str) -> Bool {
  match self {
    :bullets_as_details | :members_line => false
    :chairs_and_voters =>
      has_unlisted_chair(review) or has_voter_wording_mended_in_form_4(review, notes)
    :headings_and_lists => has_layout_mended_in_form_5(review, notes)
    :false_approvals => has_reading_mended_in_form_6(review, notes)
  }
}

// The same, for just one item. `now` is where the notes leave it.
fn Change.bears_on_item(self, review: Review, item: Int, now: Standing) -> Bool {
  match self {
    :bullets_as_details | :members_line => false
    :chairs_and_voters => has_absent_mover_or_trimmed_count(review, item)
    :headings_and_lists => may_have_lost_motion(review, item)
    :false_approvals => now is :open(:unclear_vote)
  }
}

// Where the notes may have been misread, an outcome of hers stands, unless it's an approval that
// they now contradict.
fn renew_misread_outcomes(edit meeting: Meeting, missed: [Change]) {
  if meeting.rulings.is_empty() { return }
  review = Review(meeting)
  latest_first = missed.reversed()
  are_notes_misread = latest_first.any(change => change.bears_on_notes(review, meeting.notes))
  for edit ruling in meeting.rulings {
    item = review.items.find_where(item => item.key == ruling.item_key) else continue
    now = review.standing(item)
    if ruling.outcome == :approved and contradicts_approval(now) { continue }
    is_misread =
      are_notes_misread or latest_first.any(change => change.bears_on_item(review, item, now))
    if review.fates[item] is :unresolved(_) and is_misread { ruling.over = now.outcome() }
  }
}
