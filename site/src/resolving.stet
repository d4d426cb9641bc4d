// The ways that the clerk resolves a question, and the dialog that she has open to do it.
import widgets/toasts
import ./desk
import ./rules/clerk_answers { Answer, Choice, Mark }
import ./rules/floor { Place }
import ./rules/meeting { Ruling, current_reading }
import ./rules/outcome { Outcome }

// An item is held by its key, and a line by its text too, since another tab may move them.
pub type Task = rule_on(item_key: Text) | rewrite(line: Int, text: Text)

pub var task_open: Task? = none

pub fn open_ruling(item: Int) { @task_open = :rule_on(desk.review.items[item].key) }

pub fn open_line(line: Int) {
  @task_open = :rewrite(line, desk.meeting.notes.lines()[line])
}

pub fn close() { @task_open = none }

// Another tab may open a different meeting while a dialog is up.
task close_with_meeting {
  restart on desk.open_id

  close()
}

pub fn record(item: Int, outcome: Outcome, note: Str = "") {
  name = desk.review.items[item].name()
  ruling = Ruling {
    item_key: desk.review.items[item].key,
    outcome,
    note: note.trim(),
    over: desk.review.standing(item).outcome(),
    reading: current_reading,
  }

  desk.change(meeting => meeting.rule(ruling))
  close()
  toasts.show("{name}: {outcome.label}", duration: 3s)
}

pub fn go_by_notes(item: Int) {
  item_key = copy desk.review.items[item].key
  desk.change(meeting => meeting.withdraw_ruling(item_key))
  close()
}

pub fn mark(place: Place, choice: Choice) { desk.change(meeting => meeting.mark(place, choice)) }

pub fn take_back(taken: Mark) { desk.change(meeting => meeting.unmark(taken)) }

pub fn say_if_pulled(item: Int, was_pulled: Bool) {
  item_key = desk.review.items[item].key
  answers =
    desk.review.places_singling_out(item).map(place => Answer { place, item_key, was_pulled })
  desk.change(meeting => meeting.answers.extend(answers))
}

pub fn say_what_was_pulled(place: Place, item: Int) {
  answer = Answer { place, item_key: desk.review.items[item].key, was_pulled: true }
  desk.change(meeting => {
    meeting.answers.retain(it => it.place != place or it.item_key != answer.item_key)
    meeting.answers.push(answer)
  })

  toasts.show("{desk.review.items[item].name()} was pulled.", duration: 3s)
}

pub fn say_motion_was_on(place: Place, items: [Int]) {
  mark(place, :motion_on(items.map(item => copy desk.review.items[item].key)))
}

pub fn take_back_answers(item: Int) {
  item_key = copy desk.review.items[item].key
  desk.change(meeting => meeting.withdraw_answers(item_key))
}

pub fn pair(place: Place, item: Int) {
  name = desk.review.items[item].name()
  mark(place, :item(desk.review.items[item].key))
  toasts.show("Line {place.line + 1} is now paired with {name}.", duration: 3s)
}

pub fn rewrite(line: Int, before: Str, after: Str) {
  if desk.meeting.notes.lines().get(line) != before {
    return toasts.show("That line has been changed in another tab.", kind: :error)
  }

  desk.change(meeting => meeting.rewrite_line(line, after))
  close()
}
