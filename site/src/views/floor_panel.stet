// The motions that were pending at one moment, with the next to be voted on at the top.
import icons { Icon }
import ../desk
import ../display/narration { caption, motion_name, names_of, room_at }
import ../rules/floor { Motion }
import ../rules/summary { movers_of }
import ../spotlight

pub view FloorPanel() {
  <section class="column floor" aria-labelledby="floor-title">
    <header>
      <h2 id="floor-title">"On the floor"</h2>
      if spotlight.at is some(at) { <Transport at={at}/> }
    </header>
    if spotlight.at is some(at) and desk.review.log.get(at) is some(moment) {
      <p class="happening" role="status">
        "Line {moment.place.line + 1}: {caption(desk.review, moment)}"
      </p>
      if desk.review.council.has_members() { <Room at={at}/> }
      <ol class="scroll pile">
        for depth, motion in reverse moment.pending key depth {
          <PendingMotion motion={motion} name={motion_name(motion, moment.pending)} depth={depth}/>
        }
        if moment.pending.is_empty() { <li class="nothing">"No motion is pending."</li> }
      </ol>
    } else {
      <p class="nothing">"Motions will pile up here as they're made."</p>
    }
  </section>
}

view Room(at: Int) {
  if at >= desk.review.log.size { return }

  (names, is_quorum) = room_at(desk.review, at)

  <p class="room" class.short={not is_quorum}>
    <strong>
      {if is_quorum { "Quorum: " } else { "No quorum: " }}
    </strong>
    <span>{names}</span>
  </p>
}

view Transport(at: Int) {
  label = if spotlight.is_playing { "Pause" } else { "Replay the meeting" }

  <button
    class="ghost icon small"
    aria-label="Earlier"
    data-tip="Earlier"
    disabled={at == 0}
    on.click={spotlight.go_to(at - 1)}
  >
    <Icon name={icons.chevron_left}/>
  </button>
  <button
    class="ghost icon small"
    aria-label={label}
    data-tip={label}
    on.click={spotlight.play_or_pause()}
  >
    <Icon name={if spotlight.is_playing { icons.pause } else { icons.play }}/>
  </button>
  <button
    class="ghost icon small"
    aria-label="Later"
    data-tip="Later"
    disabled={at + 1 >= desk.review.log.size}
    on.click={spotlight.go_to(at + 1)}
  >
    <Icon name={icons.chevron_right}/>
  </button>
}

view PendingMotion(motion: Motion, name: Str, depth: Int) {
  <li class="motion purpose-{motion.purpose.name}" style.--depth={min(depth, 4)}>
    <strong>{name}</strong>
    <small>{movers_of(motion)}</small>
    <span title={motion.wording}>
      if motion.wording == "" {
        "{names_of(desk.review, motion.items)}"
      } else {
        "{motion.wording}"
      }
    </span>
  </li>
}
