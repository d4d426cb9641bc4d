// The agenda against the notes.
import ../desk
import ./agenda_column { AgendaColumn }
import ./notes_column { NotesColumn }
import ./questions { Questions }

pub view Pairing() {
  <div class="pairing">
    <AgendaColumn/>
    <NotesColumn/>
    <Questions/>
  </div>
}
