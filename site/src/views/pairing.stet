// The agenda against the notes.
import ../desk
import ../rules/summary
import ./agenda_column { AgendaColumn }
import ./chart { Chart }
import ./floor_panel { FloorPanel }
import ./notes_column { NotesColumn }
import ./questions { Questions }

pub view Pairing() {
  settled = desk.review.fates.count(fate => fate is not :unresolved(_))

  <div class="pairing">
    <section class="column course" aria-labelledby="meeting-title">
      <h2 id="meeting-title">
        <span>{summary.title(desk.review)} " " <small>{summary.subtitle(desk.review)}</small></span>
        <small class="legend" aria-hidden="true">
          <i class="carried"></i> "Carried" <i></i> "Not carried" <i class="missing"></i> "No vote"
        </small>
        <small class="progress">"{settled} of {desk.review.items.size} have an outcome"</small>
      </h2>
      <div class="scroll"><Chart/></div>
    </section>
    <FloorPanel/>
    <AgendaColumn/>
    <NotesColumn/>
    <Questions/>
  </div>
}
