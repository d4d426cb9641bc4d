// The meeting that's open, and every change that can be made to it.
import storage
import extra/undo
import ./meeting { Meeting }
import ./narration
import ./review { Review }
import ./sample { sample }

pub table Screen | label: Str {
  paste          | "Paste"
  review         | "Review"
  summary        | "Summary"
}

const sample_id = "sample"

live saved = storage.records<Meeting>("meetings", on.outside_change: @history.clear())

pub live is_loading = @saved.is_loading
pub live meeting = @saved.all.get(sample_id) else sample
pub live review = Review(@meeting)
pub live lines = narration.lines_of(@review, @meeting.notes)

pub var screen = Screen.review
var history = undo.History<Meeting>.new(max_steps: 200)

// A run of typing in one field is one step for Undo.
var typing_in: Field? = none

pub type Field = agenda | notes

pub live can_undo = @history.can_undo()
pub live can_redo = @history.can_redo()

pub fn show(next: Screen) {
  @screen = next
  @typing_in = none
}

pub fn change(make_change: fn(edit Meeting)) {
  var changed = copy @meeting
  @history.change(edit changed, it => make_change(edit it))
  save(changed)
}

pub fn type_in(field: Field, text: Str) {
  var changed = copy @meeting
  if @typing_in != field { @history.record(changed) }
  match field {
    :agenda => changed.agenda = text
    :notes => changed.set_notes(text)
  }

  save(changed)
  @typing_in = field
}

pub fn undo_change() {
  var changed = copy @meeting
  if @history.undo(edit changed) { save(changed) }
}

pub fn redo_change() {
  var changed = copy @meeting
  if @history.redo(edit changed) { save(changed) }
}

fn save(changed: Meeting) {
  @saved.set(sample_id, changed)
  @typing_in = none
}
