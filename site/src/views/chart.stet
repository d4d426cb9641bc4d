// The agenda's order above, the meeting's order below, and a ribbon from each item to its time.
import ../desk
import ../display/course { Stretch, Tenure }
import ../display/narration { caption }
import ../rules/summary { outcome_label }
import ../spotlight
import ./stamp { tone_of }

live moments = max(desk.review.log.size, 1)

fn across(time: F64) -> F64 { time * 100.0 / F64(@moments) }
fn middle_of(at: Int) -> F64 { across(F64(at) + 0.5) }

pub view Chart() {
  live tenures = course.tenures(desk.review)
  live stop_width = 14 + 7 * max(desk.review.items.map(item => item.number.size).max() else 0, 2)
  live levels = max(@tenures.map(tenure => tenure.depth + 1).max() else 0, 3)

  <div class="chart" style.min-width="{desk.review.items.size * @stop_width + 90}px">
    <span class="axis">"As listed"</span>
    <div class="stops">
      for at, item in desk.review.items key item.key {
        <button
          class="plain stop {tone_of(desk.review.fates[at].outcome())}"
          class.unlisted={desk.review.is_unlisted(at)}
          class.lit={spotlight.items.has(at)}
          aria-label="{item.name()}: {outcome_label(desk.review, at)}"
          data-tip="{item.title}: {outcome_label(desk.review, at)}"
          on.click={spotlight.pick(at)}
        >
          if desk.review.is_unlisted(at) {
            "+"
          } else if item.number == "" {
            "{item.title.first_chars(3)}"
          } else {
            "{item.number}"
          }
        </button>
      }
    </div>
    <span class="axis bottom">"As taken"</span>
    <svg class="ribbons" viewBox="0 0 100 100" preserveAspectRatio="none" aria-hidden="true">
      for at, stretch in course.stretches(desk.review) key at { <Ribbon stretch={stretch}/> }
    </svg>
    <span class="axis">"Motions"</span>
    <div class="track" style.--levels={@levels}>
      for tenure in @tenures key tenure.moved_at { <TenureBar tenure={tenure}/> }
      <Scrubber/>
    </div>
  </div>
}

view Ribbon(stretch: Stretch) {
  fate = desk.review.fates.get(stretch.item) else return
  slot = 100.0 / F64(desk.review.items.size)
  (left, right) = (slot * (F64(stretch.item) + 0.35), slot * (F64(stretch.item) + 0.65))
  (start, end) = (across(stretch.start), across(stretch.end))

  <g
    class="ribbon {tone_of(fate.outcome())}"
    class.lit={spotlight.items.has(stretch.item)}
    class.pull={stretch.is_pull}
  >
    if stretch.is_pull {
      (top, bottom) = ((left + right) / 2.0, (start + end) / 2.0)
      <path d="M{top} 0 C{top} 50 {bottom} 42 {bottom} 92"/>
    } else {
      <path d="M{left} 0 C{left} 50 {start} 42 {start} 92 H{end} C{end} 42 {right} 50 {right} 0 Z"/>
    }
    <rect x={start} y="92" width={end - start} height="8"/>
  </g>
}

view TenureBar(tenure: Tenure) {
  <i
    class="tenure purpose-{tenure.motion.purpose.name} ended-{tenure.ending.name}"
    style.left="{middle_of(tenure.moved_at)}%"
    style.width="{across(F64(tenure.ended_at - tenure.moved_at))}%"
    style.--depth={tenure.depth}
  ></i>
}

// A slider that can't be seen lies over the track, and the needle stands for its thumb.
view Scrubber() {
  at = spotlight.at else return
  moment = desk.review.log.get(at) else return

  <input
    type="range"
    aria-label="Moment of the meeting"
    min="0"
    max={@moments - 1}
    value={at}
    aria-valuetext="Line {moment.place.line + 1}: {caption(desk.review, moment)}"
    style.left="{middle_of(0)}%"
    style.width="{across(F64(@moments - 1))}%"
    on.input={spotlight.go_to(value)}
  />
  <i id="needle" class="needle" style.left="{middle_of(at)}%"></i>
}
