// The notes, each line under the item that it was paired with.
import ../desk
import ../floor { Moment }
import ../narration { Line, caption, names_of }

pub view NotesColumn() {
  <section class="column" aria-labelledby="notes-title">
    <h2 id="notes-title">"Notes"</h2>
    <ol class="scroll lines">
      for line in desk.lines {
        <li>
          if line.is_new_topic and not line.items.is_empty() {
            <h3>{names_of(desk.review, line.items)}</h3>
          }
          <NoteLine line={line}/>
        </li>
      }
      if desk.lines.is_empty() { <li class="nothing">"There are no notes yet."</li> }
    </ol>
  </section>
}

fn chip_class(moment: Moment) -> Literal {
  match moment.event {
    :moved(_) => "is-moved"
    :ended(_, vote) if vote.ending == :carried => "is-carried"
    :ended(_, vote) if vote.ending is :unrecorded | :unclear => "is-doubtful"
    :ended(_, _) => "is-lost"
    :remark(:stray(_) | :pulled_unknown) => "is-doubtful"
    :remark(:pulled(_)) => "is-pulled"
    :remark(_) => "is-remark"
  }
}

view NoteLine(line: Line) {
  <div class="line">
    <span class="line-number">{line.number + 1}</span>
    <span class="bars" aria-hidden="true">
      for depth, bar in line.bars key depth {
        <i
          class="purpose-{bar.motion.purpose.name}"
          class.begins={bar.begins}
          class.ends={bar.ends}
        ></i>
      }
    </span>
    <div class="body">
      <span class="text">{line.text}</span>
      for at in line.moments {
        moment = desk.review.log.get(at) else continue
        if moment.event == :remark(:discussion) { continue }
        <span class="event {chip_class(moment)} purpose-{moment.purpose()?.name else "none"}">
          {caption(desk.review, moment)}
        </span>
      }
    </div>
  </div>
}
