// Words in brackets after a name leave it on its list.
import ../../rules/meeting { Meeting }
import ../../rules/review { Review }
import ../../rules/summary { actions, attendance_lines }
import ../../testing/agendas { short, top }
import ../../testing/read_back { attendance_in, expect_read, row }
import ../../testing/sentences { moved }

test "a bracket takes nobody off the list of those present" {
  notes = "Chen (Chair), Diaz, Ford, Lind and Moss present.\n{moved} Carried unanimously."
  expect attendance_lines(Review(short.with_members(notes)))
    == ["Present: Chen, Diaz, Ford, Lind, Moss."]
  expect row(notes, "3") == "Approved | 5–0 | Ayes: Chen, Diaz, Ford, Lind, Moss."
}

test "a bracket takes nobody off a list of voters" {
  expect row("{moved} Carried, Ford (cost) and Moss opposed.", "3")
    == "Approved | 3–2 | Ayes: Chen, Diaz, Lind. Noes: Ford, Moss."
}

const without_lind = "Present: Chen, Diaz, Ford, Moss. Absent: Lind."
const moss_late = "Present: Chen, Diaz, Ford, Moss (from 7:15). Absent: Lind."

test attendance_in {
  "Present: Chen, Ford (recused from 2c), Diaz, Moss."         => without_lind
  "Chen, Diaz, Ford (recused from 2c) and Moss present."       => without_lind
  "Present: Chen, Moss (arr. 7:15), Diaz, Ford."               => without_lind
  "Present: Chen, Diaz (for Lind), Ford, Moss."                => without_lind
  "Present:\nChen\nClerk Okafor (minutes)\nDiaz\nFord\nMoss"   => without_lind
  "Present: Chen, Diaz (Lind absent), Ford, Moss."             => without_lind
  "Roll call: Chen, Diaz, Ford, Moss, Lind (absent)."          => without_lind
  "Roll call: Lind (absent)."                                  => without_lind
  "Chen (presiding), Lind absent."                             => without_lind
  "Absent: Lind\nRoof (presented by Ford)"                     => without_lind
  "Chen, Moss (arrived 7:15), Diaz and Ford present."          => moss_late
  "Chen, Diaz, Ford and Moss (arrived 7:15) present."          => moss_late
  "Roll call: Chen, Diaz, Ford, Moss (arrived 7:15)."          => moss_late
  "Present: Chen, Diaz, Moss (arrived 7:15, left 8:00), Ford." => moss_late.replace("7:15", "7:15, left 8:00")
}

fn roof_after(vote: Str) -> Text { row("{moved} {vote}", "3") }

const ford_no = "Approved | 4–1 | Ayes: Chen, Diaz, Lind, Moss. Noes: Ford."
const two_noes = "Approved | 3–2 | Ayes: Chen, Diaz, Lind. Noes: Ford, Moss."

test roof_after {
  "Carried, Ford (wanted a cap) and Moss opposed."                    => two_noes
  "Carried, Ford and Moss (no)."                                      => two_noes
  "Carried. Noes: Ford (and Moss)."                                   => two_noes
  "Carried 4-1, Chen, Diaz (yes), Ford no."                           => ford_no
  "Ayes: Chen, Diaz, Moss (arrived 7:15), Lind. Noes: Ford. Carried." => ford_no
  "Ayes: Four (Chen, Diaz, Lind, Moss). Noes: Ford. Carried."         => ford_no
  "Carried. Noes: Ford\nRecess (ten minutes)"                         => ford_no
  "Carried, Frod (cost) and Moss opposed."                            => "Unresolved | Its vote names Frod, who isn't a member."
  "Ayes: Chen, Diaz, Moss (left 8:15). Carried."                      => "Unresolved | Its vote names Moss, who was absent."
  "Abstain: Ford (recused). Carried 4-0."                             => "Approved | 4–0 | Ayes: Chen, Diaz, Lind, Moss. Recused: Ford."
}

test "what a remark says of an item is still read" {
  notes = "Consent approved. Ayes: Chen, Diaz, Ford, Moss (abstained on 2a), Lind."
  expect row(notes, "2a") == "Approved | 4–0–1 | Ayes: Chen, Diaz, Ford, Lind. Abstained: Moss."
  expect row(notes, "2b") == "Approved | 5–0 | Ayes: Chen, Diaz, Ford, Lind, Moss."
  expect row("Minutes (December 8), Moss {each("absent", "abstaining")}, approved.", "2a")
    .starts_with("Approved")

  told = each("Ford (pulled 2b) and Moss left", "Ford (2c) and Lind (2b) recused")
  expect Review(short.with_members("Consent calendar. {told}. Consent approved.")).fates[2]
    is :unresolved(:pulled | :singled_out)
}

test "an amendment in brackets after a voter isn't lost with him" {
  amendment = each("moved to amend it", "Lind moved a cap, Moss seconded", "wanted a cap")
  told = each("Noes: Ford ({amendment})", "Roll call: Ford ({amendment}) yes, Diaz yes")
  notes = "{moved} {told}. Carried."
  expect_read(short.meeting(notes), [], outcomes_only: true)
  expect row(notes, "3").starts_with("Unresolved")
}

test "a sentence in brackets doesn't go on from the remark that ends the one before" {
  review = Review(short.with_members("2c. Ford {each("(cost)", "(arr")}. (2b/2c held)"))
  expect review.places_singling_out(2).map(place => place.clause) == [1]
}

const names: List<Text> = ["Chen", "Diaz", "Ford", "Lind", "Moss"]

const remarks: List<Text> = [
  "",
  " (Chair)",
  " (Ward 2)",
  " (by phone)",
  " (cost, timing and size)",
  " (no relation)",
  " (agreeing with Lind)",
  " (too dear)",
  " (absent last time)",
  " (via Zoom; poor line)",
  " [remote]",
  "(Zoom)",
]

// A member is written by his initial, as <F>.
const openings: List<Text> = [
  "<C>, <D>, <F>, <L> and <M> present.",
  "<C>, <D> and <F> were present, <L> and <M> absent.",
  "Present: <C>, <D>, <F>, <L>.",
  "Present:\n<C>\n<D>\n<F>\n<L>",
  "Roll call: <C>, <D>, <F>, <M>.",
  "Roll call: <C> here, <D> here, <F> here, <L> here.",
]

const votes: List<Text> = [
  "Carried, <F> and <M> opposed.",
  "Carried 3-2 (<F>, <M> no).",
  "Carried, <F> opposed, <L> and <M> abstaining.",
  "Carried. All in favor except <F> and <M>.",
  "Ayes: <C>, <D>, <L>. Noes: <F>, <M>. Carried.",
  "Carried.\nAyes:\n<C>\n<D>\n<L>\nNoes:\n<F>\n<M>",
  "Roll call: <C> yes, <D> yes, <F> no, <L> yes, <M> no.",
  "Roll call: <C>, <D> and <L> yes, <F> and <M> no.",
  "Roll call: Ayes: <C>, <D>, <L>. Noes: <F>, <M>.",
]

fn filled(form: Str, picks: [u8]) -> Text {
  var text = Text(form)
  for at, name in names {
    text = text.replace("<{name[..1]}>", "{name}{remarks[picks[at] % remarks.size]}")
  }

  text
}

// The attendance, and each row's outcome, count and voters.
fn record(agenda: Str, notes: Str) -> List<Text> {
  review = Review(Meeting { agenda, notes })
  attendance_lines(review) + actions(review).map(it => "{it.outcome} {it.vote} {it.voters}")
}

test "the record is the same with remarks in brackets as without" (
  form: u8,
  picks: [u8; 5],
  has_members: Bool,
) {
  forms = openings.map(it => "{it}\n{moved} Carried unanimously.") + votes.map(it => "{moved} {it}")
  (notes, plain) =
    (filled(forms[form % forms.size], picks), filled(forms[form % forms.size], [0; 5]))
  agenda = "{if has_members { top } else { "" }}\n{short.text}"
  expect (notes, record(agenda, notes)) == (notes, record(agenda, plain))
}

test "sentences in a member's brackets aren't run together where one has business" {
  notes = each(
    "Chen moved approval.\nLind (arr. Carried. 7:15)",
    "Lind (see note. Council voted to. Agree)",
    "Lind (all but. Consent calendar. Late)",
  )
  [listed, unlisted] = [short.with_members(notes), short.meeting(notes)].map(
    meeting => Review(meeting).log.map(moment => "{moment.event}")
  ) else panic("there are two")
  expect listed == unlisted
}

test "a sentence in a member's brackets that names an item takes it up" {
  notes = "Item 4.\nLind (arr. Consent calendar. 7:15)\nChen moved approval. Carried 5-0."
  expect_read(
    short.meeting(notes),
    ["2a Approved", "2b Approved", "2c Approved"],
    outcomes_only: true,
  )
  expect row(notes, "2a") == "Approved | 5–0 | Ayes: Chen, Diaz, Ford, Lind, Moss."
}
