// All that's saved of a meeting: what the clerk pasted, how she has resolved it, and how she wants
// its summary.
import json { Json }
import ../reading/agenda/agenda { key_after_edit, read_agenda }
import ./clerk_answers { Answer, Choice, Mark, Matter, choice_in }
import ./floor { Place }
import ./item_keys { cut_line_in_key, key_on_line, key_with_cut_line, line_in_key }
import ./outcome { Outcome }

// upgrading/upgrade.stet says what these two count, and which of them to raise.
pub const current_reading = 6
pub const current_form = 6

// An outcome that the clerk has recorded herself. `over` is what the notes gave at the time, by the
// page's `reading` of them.
pub data Ruling {
  item_key: Text,
  outcome: Outcome,
  note: Text = "",
  over: Outcome? = none,
  reading: Int = 1,
}

pub data Meeting {
  agenda: Text = "",
  notes: Text = "",
  marks: List<Mark> = [],
  rulings: List<Ruling> = [],
  answers: List<Answer> = [],
  form: Int = 1,
  is_consent_grouped: Bool = false,
}

pub Ruling is Json
pub Meeting is Json

pub fn Meeting.choice_at(self, place: Place, matter: Matter = :motion) -> Choice? {
  choice_in(@marks, place, matter)
}

pub fn Meeting.mark(edit self, place: Place, choice: Choice) {
  claim @choice_at(place, choice.matter()) == choice

  // Her answers to other questions stand, even those about the same clause.
  claim every other: Place {
    every matter: Matter {
      (other == place and matter == choice.matter())
        or @choice_at(other, matter) == (old self).choice_at(other, matter)
    }
  }

  claim @answers == old @answers and @rulings == old @rulings

  @marks.retain(mark => mark.place != place or mark.choice.matter() != choice.matter())
  @marks.push(Mark { place, choice })
}

pub fn Meeting.unmark(edit self, mark: Mark) {
  claim @marks == (old @marks).filter(other => other != mark)

  @marks.retain(other => other != mark)
}

pub fn Meeting.ruling_on(self, item_key: Str) -> Ruling? {
  try @rulings.first_where(ruling => ruling.item_key == item_key)
}

pub fn Meeting.rule(edit self, ruling: Ruling) {
  claim @ruling_on(ruling.item_key) == ruling
  claim every other in old @rulings { other.item_key == ruling.item_key or @rulings.has(other) }

  @withdraw_ruling(ruling.item_key)
  @rulings.push(ruling)
}

pub fn Meeting.withdraw_ruling(edit self, item_key: Str) {
  @rulings.retain(ruling => ruling.item_key != item_key)
}

pub fn Meeting.withdraw_answers(edit self, item_key: Str) {
  @answers.retain(answer => answer.item_key != item_key)
}

// A mark or an answer follows its line, and is dropped if that line is changed, so that it's asked
// about again.
pub fn Meeting.set_notes(edit self, notes: Str) {
  claim @notes == notes and @agenda == old @agenda
  claim every mark in @marks {
    any earlier in old @marks {
      is_same_choice(earlier.choice, mark.choice)
        and is_same_clause(old @notes, earlier.place, notes, mark.place)
    }
  }

  // The outcomes that she has recorded stay, unless one's motion is known only by its line.
  claim every ruling in old @rulings {
    line_in_key(ruling.item_key) is not none or @rulings.has(ruling)
  }

  claim every ruling in @rulings {
    any earlier in old @rulings {
      ruling == Ruling { ..earlier, item_key: ruling.item_key }
        and is_same_item(earlier.item_key, ruling.item_key)
    }
  }

  claim every answer in @answers {
    any earlier in old @answers {
      answer == Answer { ..earlier, place: answer.place }
        and is_same_clause(old @notes, earlier.place, notes, answer.place)
    }
  }

  // Writing further down loses none of them.
  claim every mark in old @marks {
    if is_kept_down_to(old @notes, notes, mark.place.line) { @marks.has(mark) }
  }

  claim every answer in old @answers {
    if is_kept_down_to(old @notes, notes, answer.place.line) { @answers.has(answer) }
  }

  // Nor does it give one to a line that stayed where it was.
  claim every mark in @marks {
    if is_kept_down_to(old @notes, notes, mark.place.line) { (old @marks).has(mark) }
  }

  claim every answer in @answers {
    if is_kept_down_to(old @notes, notes, answer.place.line) { (old @answers).has(answer) }
  }

  (before, after) = (@notes.lines(), notes.lines())
  marks = @marks.filter_map(mark => {
    line = try line_after_edit(before, after, mark.place.line)
    choice: Choice = match mark.choice {
      :motion_on([key]) if not is_untouched(before, after, mark.place.line) =>
        :motion_on([try key_after_lines_move(before, after, key)])
      else => mark.choice
    }

    Mark { place: Place { ..mark.place, line }, choice }
  })

  answers = @answers.filter_map(answer => {
    line = try line_after_edit(before, after, answer.place.line)
    Answer { ..answer, place: Place { ..answer.place, line } }
  })

  rulings = @rulings.filter_map(ruling => {
    Ruling { ..ruling, item_key: try key_after_lines_move(before, after, ruling.item_key) }
  })

  @rulings = rulings
  @marks = marks
  @answers = answers
  @notes = notes
}

spec fn is_same_item(before: Str, after: Str) -> Bool {
  before == after or line_in_key(before) is not none
}

spec fn is_same_choice(before: Choice, after: Choice) -> Bool {
  before == after
    or (before is :motion_on([one]) and after is :motion_on([other]) and is_same_item(one, other))
}

spec fn is_same_clause(before: Str, from: Place, after: Str, to: Place) -> Bool {
  from.clause == to.clause
    and before.lines().get(from.line) is some(line)
    and after.lines().get(to.line) == line
}

spec fn is_kept_down_to(before: Str, after: Str, line: Int) -> Bool {
  0 <= line < min(before.lines().size, after.lines().size)
    and before.lines()[..line + 1] == after.lines()[..line + 1]
}

fn line_after_edit(before: [Str], after: [Str], line: Int) -> Int? {
  claim if result is some(moved) { 0 <= moved < after.size and before.get(line) == after[moved] }

  text = try before.get(line)
  if is_untouched(before, after, line) { return line }
  shifted = line + after.size - before.size
  moved = if 0 <= shifted and before[line..] == after[shifted..] {
    shifted
  } else if before.count(it => it == text) == 1 and after.count(it => it == text) == 1 {
    Int(try after.find(text))
  } else {
    return none
  }

  // An untouched line is the one that was always there, even if it has the same words.
  if is_untouched(before, after, moved) { none } else { moved }
}

// The key of "Motion on line 2" follows its line, and stays where it is while she retypes that. If
// the line is cut, the key keeps its words, in case it's pasted back.
fn key_after_lines_move(before: [Str], after: [Str], key: Str) -> Text? {
  line = line_in_key(key) else return Text(key)
  if cut_line_in_key(key) is some((kept, words)) {
    is_back = not before.has(words) and after.count(it => it == words) == 1
    return if is_back { key_on_line(kept, try after.find(words)) } else { Text(key) }
  }

  if line_after_edit(before, after, line) is some(moved) { return key_on_line(key, moved) }
  text = try before.get(line)
  if after.size >= before.size and not before.has(after[line]) { return Text(key) }

  // What's left of a line that's erased a letter at a time isn't worth keeping.
  is_distinct = text.has(' ') and before.count(it => it == text) == 1
  if is_distinct { key_with_cut_line(key, text) } else { none }
}

// Whether the edit begins below the line.
fn is_untouched(before: [Str], after: [Str], line: Int) -> Bool {
  0 <= line < min(before.size, after.size) and before[..line + 1] == after[..line + 1]
}

// All that she has said of an item follows it, since an edit may change its key.
pub fn Meeting.set_agenda(edit self, agenda: Str) {
  claim @agenda == agenda and @notes == old @notes

  (before, after) = (read_agenda(@agenda).items, read_agenda(agenda).items)
  @rulings = @rulings.filter_map(ruling => {
    Ruling { ..ruling, item_key: try key_after_edit(before, after, ruling.item_key) }
  })

  @change_keys(key => key_after_edit(before, after, key))
  @agenda = agenda
}

// Changes the items' keys in all that she has said about her notes.
pub fn Meeting.change_keys(edit self, new_key: fn(Str) -> Text?) {
  @answers =
    @answers.filter_map(answer => Answer { ..answer, item_key: try new_key(answer.item_key) })

  @marks = @marks.filter_map(mark => {
    choice: Choice = match mark.choice {
      :item(key) => :item(try new_key(key))
      :motion_on(keys) => :motion_on(Set.of(keys.filter_map(key => new_key(key))).keys())
      :added | :aside | :nothing_else_pulled | :left_loose => mark.choice
    }

    Mark { ..mark, choice }
  })
}

// The new text may be several lines, or none.
pub fn Meeting.rewrite_line(edit self, line: Int, text: Str) {
  var lines = @notes.lines().map(it => Text(it))
  if not 0 <= line < lines.size { return }
  if text.is_blank() { _ = lines.remove(line) } else { lines[line] = text.trim_end() }
  @set_notes(lines.join("\n"))
}
