// The agenda against the notes.
import ../desk
import ./agenda_column { AgendaColumn }
import ./notes_column { NotesColumn }

pub view Pairing() {
  <div class="pairing">
    <AgendaColumn/>
    <NotesColumn/>
  </div>
}
