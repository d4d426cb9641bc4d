// Words in brackets after a name leave it on its list.
import ../meeting { Meeting }
import ../review { Review }
import ../summary { actions, attendance_lines }
import ./council { moved }
import ./voters { meeting_of, row }

test "a bracket takes nobody off the list of those present" {
  notes = "Chen (Chair), Diaz, Ford, Lind and Moss present.\n{moved} Carried unanimously."
  expect attendance_lines(Review(meeting_of(notes))) == ["Present: Chen, Diaz, Ford, Lind, Moss."]
  expect row(notes, "3") == "Approved | 5–0 | Ayes: Chen, Diaz, Ford, Lind, Moss."
}

test "a bracket takes nobody off a list of voters" {
  expect row("{moved} Carried, Ford (cost) and Moss opposed.", "3")
    == "Approved | 3–2 | Ayes: Chen, Diaz, Lind. Noes: Ford, Moss."
}

const names: List<Text> = ["Chen", "Diaz", "Ford", "Lind", "Moss"]

const remarks: List<Text> = [
  "",
  " (Chair)",
  " (Ward 2)",
  " (by phone)",
  " (cost, timing and size)",
  " (no relation)",
  " (agreeing with Lind)",
  " (too dear)",
  " (absent last time)",
  " (via Zoom; poor line)",
  " [remote]",
  "(Zoom)",
]

// A member is written by his initial, as <F>.
const openings: List<Text> = [
  "<C>, <D>, <F>, <L> and <M> present.",
  "<C>, <D> and <F> were present, <L> and <M> absent.",
  "Present: <C>, <D>, <F>, <L>.",
  "Present:\n<C>\n<D>\n<F>\n<L>",
  "Roll call: <C>, <D>, <F>, <M>.",
  "Roll call: <C> here, <D> here, <F> here, <L> here.",
]

const votes: List<Text> = [
  "Carried, <F> and <M> opposed.",
  "Carried 3-2 (<F>, <M> no).",
  "Carried, <F> opposed, <L> and <M> abstaining.",
  "Carried. All in favor except <F> and <M>.",
  "Ayes: <C>, <D>, <L>. Noes: <F>, <M>. Carried.",
  "Carried.\nAyes:\n<C>\n<D>\n<L>\nNoes:\n<F>\n<M>",
  "Roll call: <C> yes, <D> yes, <F> no, <L> yes, <M> no.",
  "Roll call: <C>, <D> and <L> yes, <F> and <M> no.",
  "Roll call: Ayes: <C>, <D>, <L>. Noes: <F>, <M>.",
]

fn filled(form: Str, picks: [u8]) -> Text {
  var text = Text(form)
  for at, name in names {
    text = text.replace("<{name[..1]}>", "{name}{remarks[picks[at] % remarks.size]}")
  }

  text
}

// The attendance, and each row's outcome, count and voters.
fn record(agenda: Str, notes: Str) -> List<Text> {
  review = Review(Meeting { agenda, notes })
  attendance_lines(review) + actions(review).map(it => "{it.outcome} {it.vote} {it.voters}")
}

test "the record is the same with remarks in brackets as without" (
  form: u8,
  picks: [u8; 5],
  has_members: Bool,
) {
  forms = openings.map(it => "{it}\n{moved} Carried unanimously.") + votes.map(it => "{moved} {it}")
  (notes, plain) =
    (filled(forms[form % forms.size], picks), filled(forms[form % forms.size], [0; 5]))
  agenda = "{if has_members { council.top } else { "" }}\n{council.agenda}"
  expect (notes, record(agenda, notes)) == (notes, record(agenda, plain))
}
