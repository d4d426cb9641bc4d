// Since form 3, the Members line is read, and attendance and votes are checked against it.
//
// "Ford recused from 2c" no longer singles 2c out. If she had said that it pulled 2c, that stands,
// by minutes/old_answers.stet.
part of upgrade

// An outcome of hers that stood without the Members line still stands, whatever the notes now give.
fn keep_outcomes_despite_members(edit meeting: Meeting) {
  (roster, agenda) = take_roster(meeting.agenda)
  if roster.members.is_empty() or meeting.rulings.is_empty() { return }
  (before, now) = (Review(Meeting { ..meeting, agenda }), Review(meeting))
  for edit ruling in meeting.rulings {
    was = before.items.find_where(item => item.key == ruling.item_key) else continue
    item = now.items.find_where(item => item.key == ruling.item_key) else continue
    if before.fates[was] is :by_clerk(_, _) and now.fates[item] is :unresolved(_) {
      ruling.over = now.standing(item).outcome()
    }
  }
}
