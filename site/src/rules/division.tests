// Each letter is a member: y, n or a if he's named, ? if he isn't, r if he's recused and - if he's
// away. A capital Y is a member who's named though he's away.
import ../reading/votes/written_counts { find_tally }
import ../reading/words/words { words_of }

fn seats_of(letters: Str) -> List<Seat> {
  letters.bytes.map(letter => match letter {
    'y' => Seat { way: :aye }
    'n' => Seat { way: :no }
    'a' => Seat { way: :abstained }
    'r' => Seat { is_recused: true }
    '-' => Seat { is_there: false }
    'Y' => Seat { is_there: false, way: :aye }
    else => Seat {}
  })
}

fn shown(finding: Finding) -> Text {
  match finding {
    :stands(division) => {
      letters = division.sides.map(side => Text("ynar-?"[Int(side)..Int(side) + 1])).join("")
      "{letters} {division.count?.text() else ""}".trim()
    }
    :falls(flaw) => "{flaw}".trim_prefix(":").cut('(').0
  }
}

fn taken_of(whole: Str, seats: Str, tally: Str) -> Taken {
  margin = find_tally(words_of(tally))?.margin
  Taken {
    seats: seats_of(seats),
    whole: seats_of(whole),
    is_carried: true,
    count: margin?.count(),
    is_unanimous: margin == :unanimous,
    quorum: 3,
  }
}

fn carried(seats: Str, tally: Str, needed: Int) -> Text {
  shown(judge(Taken { ..taken_of(seats, seats, tally), needed }))
}

test carried {
  "??n?a", "3–1–1", 0     => "yynya 3–1–1"
  "??n?a", "3–1", 0       => "yynya 3–1–1"
  "?n???", "3–2", 0       => "?n??? 3–2"
  "????-", "3–0", 0       => "????- 3–0"
  "yyy??", "3–0–2", 0     => "yyyaa 3–0–2"
  "????-", "unanimous", 0 => "yyyy- 4–0"
  "??n??", "", 4          => "yynyy 4–1"
  "??r??", "", 0          => "??r??"
  "yyyn?", "", 0          => "yyyn?"
  "yyyy?", "", 4          => "yyyy?"
  "????-", "4–0–1", 4     => "yyyy- 4–0"
  "???r-", "2–1–2", 0     => "???r- 2–1"
  "???r-", "2–0–2", 0     => "???r- 2–0–1"
  "????-", "4–0–0", 0     => "yyyy- 4–0–0"
  "???a-", "4–0–1", 0     => "against_count"
  "????-", "3–0–2", 4     => "too_few"
  "?????", "5–0–1", 0     => "too_many"
  "??r--", "2–0–3", 0     => "no_quorum"
  "??r--", "2–0", 0       => "no_quorum"
  "????-", "5–0", 0       => "too_many"
  "????Y", "4–0", 0       => "could_not_vote"
  "??n?-", "4–0", 0       => "against_count"
  "????a", "5–0", 0       => "against_count"
  "??n??", "unanimous", 0 => "not_unanimous"
  "??nnn", "", 0          => "could_not_carry"
  "?????", "3–2", 4       => "too_few"
  "?????", "", 1          => "ayes_unknown"
}

fn failed(seats: Str, tally: Str, needed: Int) -> Text {
  shown(judge(Taken { ..taken_of(seats, seats, tally), is_carried: false, needed }))
}

test failed {
  "y????", "1–4", 0       => "ynnnn 1–4"
  "???nn", "3–2", 4       => "yyynn 3–2"
  "???--", "3–0", 4       => "yyy-- 3–0"
  "?????", "5–0", 0       => "????? 5–0"
  "?????", "unanimous", 0 => "?????"
  "??---", "0–2", 0       => "no_quorum"
}

fn bundled(whole: Str, seats: Str, tally: Str, needed: Int) -> Text {
  shown(judge(Taken { ..taken_of(whole, seats, tally), needed }))
}

test bundled {
  "?????", "????a", "5–0", 0       => "yyyya 4–0–1"
  "?????", "????a", "4–0–1", 0     => "yyyya 4–0–1"
  "?????", "????a", "", 0          => "yyyya 4–0–1"
  "?????", "??r??", "5–0", 0       => "yyryy 4–0"
  "?????", "??r??", "4–0", 4       => "yyryy 4–0"
  "?????", "??n??", "unanimous", 0 => "yynyy 4–1"
  "??n??", "??r??", "3–2", 0       => "??r?? 3–1"
  "?????", "??r??", "4–1", 0       => "??r??"
  "?????", "??r??", "3–0", 0       => "??r?? 3–0"
  "?????", "??r??", "3–0", 3       => "ayes_unknown"
  "?????", "??n??", "3–0", 0       => "??n??"
  "????-", "??r?-", "4–0–1", 0     => "yyry- 3–0"
  "????-", "a???-", "4–0–1", 0     => "ayyy- 3–0–1"
  "?????", "??r??", "4–0–1", 0     => "??r??"
  "????-", "??r?-", "4–0–1", 4     => "too_few"
  "????-", "??r?-", "4–0", 4       => "too_few"
  "???nn", "??rnn", "3–2", 0       => "could_not_carry"
  "???--", "??r--", "3–0", 0       => "no_quorum"
}
