// The dialogs in which the clerk records an outcome, or corrects a line of her notes.
import widgets/dialog
import ../desk
import ../display/narration { lines_about, reason_for }
import ../resolving
import ../rules/outcome { Outcome, Weight }
import ./stamp { tone_of }

pub view Dialogs() {
  match resolving.task_open {
    some(:rule_on(item_key)) => {
      item = desk.review.items.find_where(item => item.key == item_key) else return
      <RulingDialog key={item_key} item={item}/>
    }
    some(:rewrite(line, text)) => <LineDialog line={line} text={text}/>
    none => {}
  }
}

table Group    | title: Str {
  finished     | "Finished"
  carried_over | "Carried over to the next meeting"
}

fn outcomes_in(group: Group) -> List<Outcome> {
  Outcome.all.filter(outcome => (outcome.weight == Weight.put_off) == (group == :carried_over))
}

view RulingDialog(item: Int) {
  live ruling = desk.meeting.ruling_on(desk.review.items[item].key)
  var chosen = desk.review.fates[item].outcome()
  var note = @ruling?.note else ""

  <dialog.Dialog class="ruling" aria-labelledby="ruling-title" on.close={resolving.close()}>
    <form on.submit={if @chosen is some(outcome) { resolving.record(item, outcome, @note) }}>
      <h2 id="ruling-title">{desk.review.items[item].name()}</h2>
      <Evidence item={item}/>
      for group in Group.all {
        <fieldset>
          <legend>{group.title}</legend>
          for outcome in outcomes_in(group) {
            <label class={tone_of(outcome)}>
              <input
                type="radio"
                name="outcome"
                value={outcome.name}
                checked={@chosen == outcome}
                on.change={@chosen = outcome}
              />
              {outcome.label}
            </label>
          }
        </fieldset>
      }
      <label>
        "Note for the summary"
        <input value={edit @note} placeholder="Carried 5-0, checked against the recording"/>
      </label>
      <footer>
        if @ruling is not none {
          <button type="button" class="ghost" on.click={resolving.go_by_notes(item)}>
            "Go by the notes"
          </button>
        }
        <button type="button" on.click={resolving.close()}>"Cancel"</button>
        <button class="primary" disabled={@chosen is none}>"Record outcome"</button>
      </footer>
    </form>
  </dialog.Dialog>
}

view Evidence(item: Int) {
  <div class="evidence">
    <p class="finding">
      match desk.review.standing(item) {
        :decided(outcome, _) => "The notes give: {outcome.label}."
        :open(gap) => "{reason_for(desk.review, item, gap)}"
      }
    </p>
    for line in lines_about(desk.review, desk.lines, item) {
      <p class="cited"><small>"{line.number + 1}"</small> <span>{line.text}</span></p>
    }
  </div>
}

view LineDialog(line: Int, text: Str) {
  var draft = Text(text)

  <dialog.Dialog aria-labelledby="line-title" on.close={resolving.close()}>
    <form on.submit={resolving.rewrite(line, text, @draft)}>
      <h2 id="line-title">"Line {line + 1} of your notes"</h2>
      <label>
        "Wording"
        <textarea aria-label="Wording" autofocus value={edit @draft}></textarea>
        <small>
          "You can add what was missed, such as “Main motion carried 5-0”. Empty it to delete the line."
        </small>
      </label>
      <footer>
        <button type="button" on.click={resolving.close()}>"Cancel"</button>
        <button class="primary">"Save the line"</button>
      </footer>
    </form>
  </dialog.Dialog>
}
