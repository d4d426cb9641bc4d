// The agenda, with what became of each item.
import icons { Icon }
import ../desk
import ../resolving
import ../rules/summary { outcome_label }
import ../spotlight
import ./stamp { Stamp }

fn section_of(item: Int) -> Text {
  if desk.review.is_unlisted(item) { "Not on the agenda" } else { desk.review.items[item].section }
}

pub view AgendaColumn() {
  <section class="column" aria-labelledby="agenda-title">
    <h2 id="agenda-title">"Agenda"</h2>
    <ol class="scroll items">
      for at, item in desk.review.items key item.key {
        section = section_of(at)
        is_first = at == 0 or section_of(at - 1) != section
        <li class.starts-section={is_first and at > 0}>
          if is_first and section != "" { <h3>{section}</h3> }
          <div class="item" class.lit={spotlight.items.has(at)}>
            <span class="item-number">{item.number}</span>
            <button class="plain item-title" on.click={spotlight.pick(at)}>{item.title}</button>
            <button
              class="plain outcome"
              aria-label="Change the outcome of {item.name()}"
              data-tip="Change the outcome"
              on.click={resolving.open_ruling(at)}
            >
              if desk.review.fates[at] is :by_clerk(_, _) { <Icon name={icons.pen_line}/> }
              <Stamp
                outcome={desk.review.fates[at].outcome()}
                label={outcome_label(desk.review, at)}
              />
            </button>
          </div>
        </li>
      }
    </ol>
  </section>
}
