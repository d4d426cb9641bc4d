import ../reading/agenda/agenda { read_agenda }
import ../reading/pairing/minutes
import ./clerk_answers { Answer }

fn marked_lines(notes: Str, line: Int, change: fn(edit Meeting)) -> List<Int> {
  var meeting = Meeting { notes }
  meeting.mark(Place { line, clause: 0 }, :aside)
  change(edit meeting)
  meeting.marks.map(mark => mark.place.line)
}

test "a mark follows its line" {
  notes = "a\nCarried\nb\nCarried"
  expect marked_lines(notes, 3, it => it.set_notes("Carried\n{notes}")) == [4]
  expect marked_lines(notes, 1, it => it.set_notes("{notes}\nCarried")) == [1]
  expect marked_lines(notes, 2, it => it.set_notes("x\ny\nz\nb\nw")) == [3]
  expect marked_lines(notes, 3, it => it.rewrite_line(0, "")) == [2]
  expect marked_lines(notes, 3, it => it.rewrite_line(2, "b\nc")) == [4]
}

test "a mark goes when its line changes, or can't be told from another" {
  notes = "a\nCarried\nb\nCarried"
  expect marked_lines(notes, 2, it => it.rewrite_line(2, "c")) == []
  expect marked_lines(notes, 1, it => it.set_notes("x\nCarried\ny")) == []
}

test "a deleted line's mark doesn't move to an earlier line with the same words" {
  notes = "Item 4.\nCarried 5-0.\nNext.\nCarried 5-0."
  expect marked_lines(notes, 3, it => it.set_notes("Item 4.\nCarried 5-0.")) == []
}

test "an item has one ruling at most" {
  var meeting = Meeting {}
  meeting.rule(Ruling { item_key: "roof", outcome: :approved })
  meeting.rule(Ruling { item_key: "roof", outcome: :denied })
  expect meeting.rulings.map(ruling => ruling.outcome) == [:denied]
}

test "an answer about a pull follows its line, and goes when that line changes" {
  answer = Answer { place: Place { line: 1, clause: 0 }, item_key: "trees", was_pulled: false }

  var meeting = Meeting { notes: "a\nb", answers: [answer] }
  meeting.set_notes("c\na\nb")
  expect meeting.answers.map(it => it.place.line) == [2]
  meeting.rewrite_line(2, "d")
  expect meeting.answers == []
}

// `id` tells an item from another with the same title. A new one has none.
data Listed { id: Int?, number: Int, title: Text }

type AgendaEdit = types(u8) | erases | renumbers | deletes | inserts(title: u8) | replaces

const titles: List<Text> = ["Public hearing", "Public hearings", "Library roof"]

fn agenda_of(listed: [Listed]) -> Text { listed.map(it => "{it.number}. {it.title}").join("\n") }

test "whatever she does to the agenda, her answers stay with their own items" (
  picks: [u8; 4],
  which: u8,
  change: AgendaEdit,
) {
  var listed = List.filled_by(4, id => Listed { id, number: id + 1, title: titles[picks[id] % 3] })
  var meeting = Meeting { agenda: agenda_of(listed) }
  for id, item in read_agenda(meeting.agenda).items {
    (place, paired) = (Place { line: id, clause: 0 }, Place { line: id, clause: 1 })
    meeting.rule(Ruling { item_key: item.key, outcome: :denied, note: "{id}" })
    meeting.answers.push(Answer { place, item_key: item.key, was_pulled: true })
    meeting.mark(place, :item(item.key))
    meeting.mark(paired, :motion_on([item.key]))
  }

  at = Int(which % 4)
  match change {
    :types(letter) => listed[at].title.push('r' + letter % 2)
    :erases => listed[at].title.truncate(listed[at].title.size - 1)
    :renumbers => listed[at].number = 9
    :deletes => _ = listed.remove(at)
    :inserts(title) => listed.insert(at, Listed { id: none, number: 9, title: titles[title % 3] })
    :replaces => listed[at] = Listed { id: none, number: at + 1, title: "Dog park fence" }
  }

  meeting.set_agenda(agenda_of(listed))
  for position, item in read_agenda(meeting.agenda).items {
    ids = [listed[position].id].filter_map(id => id)
    lines = meeting.marks
      .filter(mark => mark.choice == :item(item.key) or mark.choice == :motion_on([item.key]))
      .map(mark => mark.place.line)
    expect meeting.ruling_on(item.key)?.note == listed[position].id.map(id => "{id}")
    expect meeting.answers.filter(it => it.item_key == item.key).map(it => it.place.line) == ids
    expect lines == ids + ids
  }
}

test "an item that's cut and then pasted elsewhere keeps its outcome" {
  var meeting = Meeting { agenda: "1. Roof\n2. Vans" }
  roof = read_agenda(meeting.agenda).items[0].key
  meeting.rule(Ruling { item_key: roof, outcome: :denied })
  meeting.set_agenda("2. Vans")
  meeting.set_agenda("2. Vans\n3. Roof")
  expect meeting.ruling_on(roof)?.outcome == :denied
}

type NotesEdit = adds_talk | adds_motion | deletes | corrects

test "whatever she does to the notes, what she said of an unnamed motion stays with it" (
  changes: List<(NotesEdit, u8)>,
) {
  var lines: List<Text> = ["Ann moved approval.", "Bo moved approval.", "Cy moved approval."]
  lines = lines.map(line => "{line} Carried.")
  var meeting = Meeting { notes: lines.join("\n") }
  for (mover, key) in unnamed_motions(meeting) {
    meeting.rule(Ruling { item_key: key, outcome: :denied, note: mover })
  }

  for step, (change, which) in changes.first_items(5) {
    at = Int(which) % (lines.size + 1)
    match change {
      :adds_talk => lines.insert(at, "Talk {step}.")
      :adds_motion => lines.insert(at, "New{step} moved approval. Carried.")
      :deletes => if at < lines.size { _ = lines.remove(at) }
      :corrects => if at < lines.size { lines[at].add(" Noise.") }
    }

    meeting.set_notes(lines.join("\n"))
    for (mover, key) in unnamed_motions(meeting) {
      expect (meeting.ruling_on(key)?.note else "New") == mover.first_chars(3)
    }
  }
}

// Each unlisted motion's mover and key.
fn unnamed_motions(meeting: Meeting) -> List<(Text, Text)> {
  read = minutes.follow([], meeting.notes, [])
  read.floor.log.filter_map(moment => match moment.event {
    :moved(motion) => some((motion.mover, copy read.items[motion.items[0]].key))
    else => none
  })
}

test "her pick of an unnamed motion follows it too" {
  notes = "Ann moved approval.\nTalk.\nCarried."
  var meeting = Meeting { notes }
  meeting.mark(Place { line: 2, clause: 0 }, :motion_on([unnamed_motions(meeting)[0].1]))
  meeting.set_notes("Called to order.\n{notes}")
  expect meeting.choice_at(Place { line: 3, clause: 0 })
    == :motion_on([unnamed_motions(meeting)[0].1])
}

test "an unnamed motion that's cut and then pasted back keeps its outcome" {
  (first, second) = ("Ann moved approval. Carried.", "Bo moved approval. Carried.")
  var meeting = Meeting { notes: "{first}\n{second}" }
  meeting.rule(Ruling { item_key: unnamed_motions(meeting)[0].1, outcome: :denied })
  meeting.set_notes(each("", second))
  meeting.set_notes("{second}\n{first}")
  expect unnamed_motions(meeting).map(((_, key)) => meeting.ruling_on(key)?.outcome)
    == [none, some(:denied)]
}
