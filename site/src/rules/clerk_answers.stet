// What the clerk has said about the clauses of her notes. It's saved with the meeting.
import json { Json }
import ../reading/agenda/agenda { Item }
import ./floor { Pick, Place }

// What the clerk has said about one clause of her notes.
pub type Choice =
  | item(key: Text)
  | added
  | aside
  // Her answer to which item its motion was on. A bundle has several keys.
  | motion_on(keys: List<Text>)
  // It pulled nothing but what she has named.
  | nothing_else_pulled
  // Its missing or stray vote needs nothing done.
  | left_loose

// What a choice is the answer to. A clause has one mark for each, so that none erases another.
pub type Matter = motion | pull | loose_end

pub fn Choice.matter(self) -> Matter {
  match self {
    :item(_) | :added | :aside | :motion_on(_) => :motion
    :nothing_else_pulled => :pull
    :left_loose => :loose_end
  }
}

pub data Mark { place: Place, choice: Choice }
pub Choice is Json
pub Mark is Json

pub fn choice_in(marks: [Mark], place: Place, matter: Matter) -> Choice? {
  marks.first_where(mark => mark.place == place and mark.choice.matter() == matter)?.choice
}

// Whether she has said that a clause pulled an item from its bundle.
pub data Answer { place: Place, item_key: Text, was_pulled: Bool }
pub Answer is Json

// Her answers to which item a motion was on, where all that she picked is on the agenda.
pub fn picks_in(items: [Item], marks: [Mark]) -> List<Pick> {
  claim result.size == marks.size
  claim every at, mark in marks {
    result[at].place == mark.place and match mark.choice {
      :motion_on(keys) if keys.all(key => items.any(it => it.key == key)) =>
        result[at].items.map(item => copy items[item].key) == keys
      else => result[at].items.is_empty()
    }
  }

  marks.map(mark => Pick {
    place: mark.place,
    items: if mark.choice is :motion_on(keys) { positions_of(items, keys) } else { [] },
  })
}

// It's empty if any of them is missing.
fn positions_of(items: [Item], keys: [Text]) -> List<Int> {
  var positions = List<Int>()
  for key in keys {
    positions.push(items.find_where(item => item.key == key) else return [])
  }

  positions
}
