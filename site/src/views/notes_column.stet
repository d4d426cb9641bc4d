// The notes, each line under the item that it was paired with.
import ../desk
import ../display/narration { Line, caption, names_of }
import ../rules/floor { Moment }
import ../spotlight
import ./line_tools { LineTools }

pub view NotesColumn() {
  <section class="column" aria-labelledby="notes-title">
    <h2 id="notes-title">
      "Notes" <small>"A bar in the margin is a motion that's pending"</small>
    </h2>
    <ol class="scroll lines">
      for line in desk.lines {
        <li>
          if line.is_new_topic and not line.items.is_empty() {
            <h3>{names_of(desk.review, line.items)}</h3>
          }
          <NoteLine line={line}/>
        </li>
      }
      if desk.lines.is_empty() { <li class="nothing">"There are no notes yet."</li> }
    </ol>
  </section>
}

fn chip_class(moment: Moment) -> Literal {
  match moment.event {
    :moved(_) => "is-moved"
    :ended(_, vote) if vote.ending == :carried => "is-carried"
    :ended(_, vote) if vote.ending is :unrecorded | :unclear => "is-doubtful"
    :ended(_, _) => "is-lost"
    :remark(:stray(_) | :pulled_unknown | :in_question(_) | :vetoed(_)) => "is-doubtful"
    :remark(:pulled(_)) => "is-pulled"
    :remark(_) => "is-remark"
  }
}

view NoteLine(line: Line) {
  live is_lit = spotlight.line == line.number

  <div class="line" id="line-{line.number}" class.lit={@is_lit}>
    <span class="line-number">{line.number + 1}</span>
    <span class="bars" aria-hidden="true">
      for depth, bar in line.bars key depth {
        <i
          class="purpose-{bar.motion.purpose.name}"
          class.begins={bar.begins}
          class.ends={bar.ends}
        ></i>
      }
    </span>
    <div class="body">
      <button class="plain text" on.click={spotlight.go_to(line.leading_moment)}>
        {line.text}
      </button>
      for at in line.moments { <EventChip at={at}/> }
      if @is_lit
          and spotlight.is_chosen
          and not spotlight.is_playing
          and spotlight.moment is some(moment) {
        <LineTools moment={moment}/>
      }
    </div>
  </div>
}

view EventChip(at: Int) {
  moment = desk.review.log.get(at) else return

  if moment.event == :remark(:discussion) { return }
  <button
    class="plain event {chip_class(moment)} purpose-{moment.purpose()?.name else "none"}"
    aria-current={spotlight.at == at}
    on.click={spotlight.go_to(at)}
  >
    {caption(desk.review, moment)}
  </button>
}
