// Brings the answers that an earlier release saved into the form that this one keeps them in.
import ./agenda { former_titles, key_of, read_agenda, take_roster }
import ./attendance { attendance_of }
import ./ballots { roll_call }
import ./division { count_in }
import ./index { Index }
import ./meeting { Meeting, Ruling, current_form }
import ./minutes { Answer }
import ./results { following_vote }
import ./review { Review, contradicts_approval }
import ./spacing { with_names_apart }
import ./words { bracket_end, words_of }

pub fn upgraded(saved: Meeting) -> Meeting {
  if saved.form >= current_form { return saved }
  var meeting = Meeting { ..saved, form: current_form }
  if saved.form < 2 {
    follow_rows(edit meeting)
    part_pulls_from_motions(edit meeting)
  }

  if saved.form < 3 { allow_for_members(edit meeting) }
  allow_for_voters(edit meeting)
  meeting
}

// Earlier releases misread some ways of saying who was there and how they voted. Where the notes
// have one, an outcome of hers stands, unless it's an approval that they now contradict.
fn allow_for_voters(edit meeting: Meeting) {
  if meeting.rulings.is_empty() { return }
  review = Review(meeting)
  is_misread = has_unlisted_chair(review) or has_new_wording(review, meeting.notes)
  for edit ruling in meeting.rulings {
    item = review.items.find_where(item => item.key == ruling.item_key) else continue
    now = review.standing(item)
    if ruling.outcome == :approved and contradicts_approval(now) { continue }
    if review.fates[item] is :unresolved(_) and (is_misread or is_judged_anew(review, item)) {
      ruling.over = now.outcome()
    }
  }
}

fn has_unlisted_chair(review: Review) -> Bool {
  others = review.council.deeds.filter(it => it.deed.act != :presided)
  attendance_of(review.council.attendance.size, others, review.log) != review.council.attendance
}

// As in "by the following vote", "Chen-yes" and "Ford (cost)".
fn has_new_wording(review: Review, notes: Str) -> Bool {
  (roster, index) = (review.council.roster, Index(review.items))
  notes.lines().any(line => {
    words = words_of(line)
    has_remark = List.filled_by(words.size, at => at).any(at => {
      bracket_end(words, at + 1) > at + 1
        and (roster.named_at(words, at) is not none or roll_call.are_in(words))
    })

    has_remark or following_vote.are_in(words) or with_names_apart(words, roster, index) != words
  })
}

// Its mover was absent, or its count has more votes than its row does.
fn is_judged_anew(review: Review, item: Int) -> Bool {
  match review.findings[item] {
    some(:falls(flaw)) => flaw is :absent_movers(_, _)
    some(:stands(division)) => review.standing(item) is :decided(_, at)
      and review.log[at].event is :ended(_, vote)
      and count_in(vote.tally) is some(count)
      and count.abstentions is not none
      and count != division.count
    none => false
  }
}

// Earlier releases passed over a Members line. An outcome of hers that stood then still stands,
// whatever the notes give now that their attendance and votes are read.
fn allow_for_members(edit meeting: Meeting) {
  (roster, agenda) = take_roster(meeting.agenda)
  if roster.members.is_empty() or meeting.rulings.is_empty() { return }
  (before, now) = (Review(Meeting { ..meeting, agenda }), Review(meeting))
  for edit ruling in meeting.rulings {
    was = before.items.find_where(item => item.key == ruling.item_key) else continue
    item = now.items.find_where(item => item.key == ruling.item_key) else continue
    if before.fates[was] is :by_clerk(_, _) and now.fates[item] is :unresolved(_) {
      ruling.over = now.standing(item).outcome()
    }
  }
}

// What she said of a row goes to the item that has taken its place. Where one item has replaced
// several rows, it gets an outcome only if she recorded the same for them all.
fn follow_rows(edit meeting: Meeting) {
  items = read_agenda(meeting.agenda).items
  var new_keys = Map<Text, Text>(), rulings = List<Ruling>()
  for at, titles in former_titles(meeting.agenda) {
    var recorded = List<Ruling>()
    for title in titles {
      key = key_of(title, new_keys.keys())
      if meeting.ruling_on(key) is some(ruling) { recorded.push(ruling) }
      new_keys[key] = items[at].key
    }

    first = recorded.first() else continue
    if recorded.count(ruling => ruling.outcome == first.outcome) == titles.size {
      rulings.push(Ruling { ..first, item_key: items[at].key })
    }
  }

  // The rest are kept in case she numbers their bullets, unless another item now has the key.
  meeting.rulings = rulings + meeting.rulings.filter(ruling => {
    not (new_keys.has(ruling.item_key) and items.any(item => item.key == ruling.item_key))
  })

  meeting.change_keys(key => new_keys.get(key) else Text(key))
}

// A clause had one mark, and if it pulled something unnamed, the mark said what.
fn part_pulls_from_motions(edit meeting: Meeting) {
  marks = meeting.marks.filter(mark => mark.choice is :aside | :item(_))
  if marks.is_empty() { return }
  log = Review(meeting).log
  for mark in marks {
    place = mark.place
    if not log.any(it => it.place == place and it.event == :remark(:pulled_unknown)) { continue }
    meeting.unmark(mark)
    meeting.mark(place, :nothing_else_pulled)
    if mark.choice is :item(item_key) {
      meeting.answers.push(Answer { place, item_key, was_pulled: true })
    }
  }
}
