// Brings the answers that an earlier release saved into the form that this one keeps them in.
import ./meeting { Meeting, current_form }
import ./minutes { Answer }
import ./review { Review }

pub fn upgraded(saved: Meeting) -> Meeting {
  if saved.form >= current_form { return saved }
  var meeting = Meeting { ..saved, form: current_form }
  part_pulls_from_motions(edit meeting)
  meeting
}

// A clause had one mark, and if it pulled something unnamed, the mark said what.
fn part_pulls_from_motions(edit meeting: Meeting) {
  marks = meeting.marks.filter(mark => mark.choice is :aside | :item(_))
  if marks.is_empty() { return }
  log = Review(meeting).log
  for mark in marks {
    place = mark.place
    if not log.any(it => it.place == place and it.event == :remark(:pulled_unknown)) { continue }
    meeting.unmark(mark)
    meeting.mark(place, :nothing_else_pulled)
    if mark.choice is :item(item_key) {
      meeting.answers.push(Answer { place, item_key, was_pulled: true })
    }
  }
}
