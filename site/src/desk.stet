// The meeting that's open, and every change that can be made to it.
import storage
import extra/undo
import ./display/narration
import ./reading/agenda/agenda { read_agenda }
import ./rules/meeting { Meeting }
import ./rules/review { Review }
import ./sample { sample }
import ./upgrading/upgrade { opened, upgraded }

pub table Screen | label: Str {
  paste          | "Paste"
  review         | "Review"
  summary        | "Summary"
}

pub data Shelved { key id: Text, heading: List<Text> }

const sample_id = "sample"

live saved = storage.records<Meeting>("meetings", on.outside_change: forget_history())

live last_opened =
  storage.slot("open-meeting", Text(sample_id), on.outside_change: forget_history())

pub live is_loading = @saved.is_loading

pub live open_id: Text = if @saved.all.has(@last_opened.value) {
  @last_opened.value
} else {
  sample_id
}

pub live meeting = opened(@saved.all.get(@open_id) else sample)
pub live is_sample = @meeting.agenda == sample.agenda
pub live is_saved = @saved.all.has(@open_id)

// Newest first, and then the sample, which is only saved once it has been changed.
pub live shelf: List<Shelved> = {
  ids = @saved.all.keys().filter(id => id != sample_id).sorted().reversed() + [sample_id]
  ids.map(id => Shelved {
    id,
    heading: read_agenda((@saved.all.get(id) else sample).agenda).heading,
  })
}

pub live review = Review(@meeting)
pub live lines = narration.lines_of(@review, @meeting.notes)

pub var screen = Screen.review
var history = undo.History<Meeting>.new(max_steps: 200)

// A run of typing in one field is one step for Undo.
var typing_in: Field? = none

pub type Field = agenda | notes

pub live can_undo = @history.can_undo()
pub live can_redo = @history.can_redo()

pub fn show(next: Screen) {
  @screen = next
  @typing_in = none
}

pub fn open(id: Str) {
  @last_opened.set(id)
  forget_history()
  show(if @meeting.notes.is_blank() { :paste } else { :review })
}

// Starting the same meeting twice opens the first, so that empty ones don't pile up.
pub fn start(agenda: Str) {
  fresh = upgraded(Meeting { agenda })
  twin = @saved.all.keys().first_where(id => {
    id != sample_id and @saved.all.get(id).map(it => upgraded(it)) == fresh
  })

  id = twin else "{Clock.now().ms().zero_pad(15)}-{Random.below(1_000_000)}"
  @saved.set(id, fresh)
  open(id)
}

pub fn delete(id: Str) {
  @saved.remove(id)
  open(copy @shelf[0].id)
}

// Undo would otherwise put one meeting's text into another, or erase another tab's work.
fn forget_history() {
  @history.clear()
  @typing_in = none
}

pub fn change(make_change: fn(edit Meeting)) {
  var changed = copy @meeting
  @history.change(edit changed, it => make_change(edit it))
  save(changed)
}

pub fn type_in(field: Field, text: Str) {
  var changed = copy @meeting
  if @typing_in != field { @history.record(changed) }
  match field {
    :agenda => changed.set_agenda(text)
    :notes => changed.set_notes(text)
  }

  save(changed)
  @typing_in = field
}

pub fn undo_change() {
  var changed = copy @meeting
  if @history.undo(edit changed) { save(changed) }
}

pub fn redo_change() {
  var changed = copy @meeting
  if @history.redo(edit changed) { save(changed) }
}

fn save(changed: Meeting) {
  @saved.set(copy @open_id, changed)
  @typing_in = none
}
