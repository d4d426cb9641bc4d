// Since form 2, a bullet under a numbered item is its detail and has no row, and "1.Roll call" has
// a number. A clause has a mark for each question about it, where it had one for them all.
part of upgrade

// What she said of a row goes to the item that has taken its place. Where one item has replaced
// several rows, it gets an outcome only if she recorded the same for them all.
fn move_answers_from_former_rows(edit meeting: Meeting) {
  items = read_agenda(meeting.agenda).items
  var new_keys = Map<Text, Text>(), rulings = List<Ruling>()
  for at, titles in former_titles(meeting.agenda) {
    var recorded = List<Ruling>()
    for title in titles {
      key = key_of(title, new_keys.keys())
      if meeting.ruling_on(key) is some(ruling) { recorded.push(ruling) }
      new_keys[key] = items[at].key
    }

    first = recorded.first() else continue
    if recorded.count(ruling => ruling.outcome == first.outcome) == titles.size {
      rulings.push(Ruling { ..first, item_key: items[at].key })
    }
  }

  // The rest are kept in case she numbers their bullets, unless another item now has the key.
  meeting.rulings = rulings + meeting.rulings.filter(ruling => {
    not (new_keys.has(ruling.item_key) and items.any(item => item.key == ruling.item_key))
  })

  meeting.change_keys(key => new_keys.get(key) else Text(key))
}

// For each item, the titles of the rows that it had in form 1.
fn former_titles(agenda: Str) -> List<List<Text>> {
  item_entries(agenda).map(entry => {
    is_joined = entry.line.label != "" and not entry.text.ends_with(" {entry.line.title}")
    own = if is_joined { entry.text } else { entry.line.title }
    titles = if entry.bullets.is_empty() { [own].list() } else { entry.bullets }
    titles.map(it => Text(bare_title(it)))
  })
}

// A clause had one mark, and if it pulled something unnamed, the mark said what.
fn part_pulls_from_motions(edit meeting: Meeting) {
  marks = meeting.marks.filter(mark => mark.choice is :aside | :item(_))
  if marks.is_empty() { return }
  log = Review(meeting).log
  for mark in marks {
    place = mark.place
    if not log.any(it => it.place == place and it.event == :remark(:pulled_unknown)) { continue }
    meeting.unmark(mark)
    meeting.mark(place, :nothing_else_pulled)
    if mark.choice is :item(item_key) {
      meeting.answers.push(Answer { place, item_key, was_pulled: true })
    }
  }
}
