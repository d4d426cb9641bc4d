// What can become of an agenda item.
import json { Json }

// How much an outcome settles. It decides what happens when the notes give an item two.
pub type Weight = passing | setback | put_off | final

pub table Outcome | label: Str               | weight: Weight {
  approved        | "Approved"               | :final
  denied          | "Denied"                 | :final
  // A motion that neither approves the item nor denies it, such as one to cancel or to object, or
  // one whose words the page doesn't know.
  resolved        | "Motion carried"         | :final
  withdrawn       | "Withdrawn"              | :final
  dropped         | "Postponed indefinitely" | :final
  postponed       | "Postponed"              | :put_off
  tabled          | "Tabled"                 | :put_off
  referred        | "Referred"               | :put_off
  not_reached     | "Not reached"            | :put_off
  failed          | "Motion failed"          | :setback
  died            | "No second"              | :setback
  directed        | "Direction given"        | :passing
  noted           | "Noted"                  | :passing
  no_action       | "No action"              | :passing
}

pub Outcome is Json

// The summary can't show one outcome as another.
claim every one: Outcome {
  one.label is not "Unresolved" | "Approved as amended"
    and every other: Outcome { one == other or one.label != other.label }
}
