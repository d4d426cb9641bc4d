// What the clerk can do about the moment that she has picked in her notes.
import icons { Icon }
import widgets/menus
import ../desk
import ../display/narration { short_name }
import ../resolving
import ../rules/floor { Moment, Place }

// An amendment follows its main motion, and a bundle names its own items.
fn can_be_paired(moment: Moment) -> Bool {
  match moment.event {
    :moved(motion) | :ended(motion, _) => motion.purpose is :main | :delay | :reopening
    :remark(remark) => remark is not :pulled(_)
  }
}

pub view LineTools(moment: Moment) {
  place = moment.origin()

  <div class="line-tools">
    for item, listed in desk.review.items key listed.key {
      answer = desk.meeting.answers.first_where(it => {
        it.item_key == listed.key and it.place.line == moment.place.line
      }) else continue
      name = short_name(desk.review, item)
      <small>
        "You said that {name} {if answer.was_pulled { "was pulled" } else { "stayed in" }}."
      </small>
      <button
        class="small"
        aria-label="Take that back: {name}"
        on.click={resolving.take_back_answers(item)}
      >
        "Take that back"
      </button>
    }
    for mark in desk.meeting.marks.filter(it => it.place == place) key mark.choice.matter() {
      <small>
        match mark.choice {
          :item(_) => "You paired this."
          :motion_on(_) => "You said which item this was on."
          :added => "You added this as new business."
          :aside | :left_loose => "You set this aside."
          :nothing_else_pulled => "You said that nothing else was pulled."
        }
      </small>
      <button class="small" on.click={resolving.take_back(mark)}>"Take that back"</button>
    }
    if moment.event == :remark(:pulled_unknown) {
      <ItemPicker
        place={place}
        prompt="Pair with"
        on.pick={resolving.say_what_was_pulled(place, value)}
      />
    } else if desk.meeting.choice_at(place) is none and can_be_paired(moment) {
      <ItemPicker place={place} prompt="Pair with" on.pick={resolving.pair(place, value)}/>
    }
    <button class="small" on.click={resolving.open_line(moment.place.line)}>
      <Icon name={icons.pencil}/> "Edit line {moment.place.line + 1}"
    </button>
  </div>
}

pub view ItemPicker(place: Place, prompt: Str, on.pick: Int) {
  <menus.Menu class="small" aria-label="{prompt} (line {place.line + 1})">
    view label() { {prompt} <Icon name={icons.chevron_down}/> }
    for at, item in desk.review.items key item.key {
      if not desk.review.is_unlisted(at) {
        <menus.MenuItem on.click={on.pick(at)}>{item.name()}</menus.MenuItem>
      }
    }
  </menus.Menu>
}
