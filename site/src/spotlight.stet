// The moment of the meeting that the clerk is looking at.
import ./desk
import ./display/course
import ./display/narration

var chosen: Int? = none

// An item that she has picked, which may have no moments at all.
var picked: Int? = none
pub var is_playing = false

live last = desk.review.log.size - 1
live topics = narration.topics(desk.review)

pub live at: Int? = if @last < 0 {
  none
} else {
  @chosen.map(it => min(it, @last)) else course.most_tangled(desk.review)
}

pub live moment = @at.map(it => copy desk.review.log[it])
pub live line = @moment?.place.line
pub live is_chosen = @chosen is not none

pub live items: List<Int> = if @picked is some(item) {
  [item]
} else {
  @at.map(it => @topics[it]) else []
}

pub fn go_to(target: Int) {
  @is_playing = false
  show(target)
}

fn show(target: Int) {
  if @last < 0 { return }
  @chosen = target.clamp(0, @last)
  @picked = none
  if @line is some(number) { reveal_line(number) }
}

// On a narrow screen the notes are far below the chart, and the page mustn't jump between them.
fn reveal_line(number: Int) {
  if not Window.matches_media("(width >= 62rem)") { return }
  Window.scroll_into_view("needle")
  Window.scroll_into_view("line-{number}")
}

pub fn go_to_line(number: Int) {
  go_to(desk.review.log.find_where(it => it.place.line == number) else return)
  Window.scroll_into_view("line-{number}")
}

pub fn pick(item: Int) {
  if course.last_word_on(desk.review, item) is some(target) { go_to(target) }
  @picked = item
}

pub fn play_or_pause() {
  if not @is_playing and (not @is_chosen or @at == @last) { show(0) }
  @is_playing = not @is_playing
}

task start_afresh {
  restart on desk.open_id

  (@chosen, @picked, @is_playing) = (none, none, false)
}

task replay {
  run while @is_playing

  while @at is some(now) and now < @last and desk.screen == :review {
    await sleep(1s)
    show(now + 1)
  }

  @is_playing = false
}
