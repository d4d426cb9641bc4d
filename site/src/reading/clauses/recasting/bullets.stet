// Takes the numbers off a list of the clerk's own, such as three bids, so that they name no item.
part of recasting

// Such a list is numbered from 1, and ends at the first business or the next item.
fn drop_list_numbers(edit clauses: List<Clause>, index: Index) {
  var last = 0
  for at in 0..clauses.size {
    number = list_number(clauses[at])
    is_listed = number == last + 1 or number == 1
    if is_listed and is_bullet(clauses, at, index) and (last > 0 or may_begin(clauses, at, index)) {
      _ = clauses[at].words.remove(0)
      last = number else panic("it has a number")
    } else if last > 0 and (number is not none or ends_bullets(clauses, at, index)) {
      last = 0
    }
  }
}

// The 2 of "2. Best", "(2) Best" and "2 Best".
fn list_number(clause: Clause) -> Int? {
  first = try clause.words.first()
  is_marked = first.has_full_stop() or first.closes_bracket() or first.ends_heading()
  is_label = if clause.place.clause == 0 {
    is_marked
      or (clause.words.get(1)?.is_capitalized() == true and not counts_time(clause.words, 0))
  } else {
    is_marked and clause.words.size == 1
  }

  figures = first.text.trim_prefix("#")
  if is_label and is_number(figures) { figures.to_int() } else { none }
}

// Whether its line has some words, but no motion, no result and none of that number's title.
fn is_bullet(clauses: [Clause], at: Size, index: Index) -> Bool {
  line = clauses[at].place.line
  size = clauses[at + 1..].find_where(it => it.place.line != line or list_number(it) is not none)
  entry = clauses[at..size.map(it => at + 1 + it) else clauses.size]
  (label, said) = (entry[0].words[0], [entry[0].words[1..]] + entry[1..].map(it => it.words[..]))
  words = said.flat_map(it => it)
  not words.is_empty()
    and not index.has_title_word(label, words)
    and not said.any(it => is_firm_once_recast(it, clauses[..at], index))
}

// An item has come up, and this isn't the first under one of the agenda's own headings. The notes'
// first line may only be their title, as "Minutes of January 5" is.
fn may_begin(clauses: [Clause], at: Size, index: Index) -> Bool {
  above = clauses[..at].last() else return false
  if index.is_section_of(above.words, clauses[at].words[0]) { return false }
  clauses[..at].any(clause => {
    is_titling = clause.place.line == clauses[0].place.line
      and not index.is_new_business(clause.words)
      and clause.words.first()?.text == "minutes"
    (index.named(clause.words, none) != :nothing and not is_titling)
      or read_statement(nowhere, clause.words).is_new_motion()
  })
}

fn ends_bullets(clauses: [Clause], at: Size, index: Index) -> Bool {
  words = clauses[at].words
  words.first()?.text == "item" or is_firm_once_recast(words, clauses[..at], index)
}

// As `Statement.is_firm_business`, but a withdrawn bid is no result. Lists are found before such
// withdrawals are left out, so this has to allow for them.
fn is_firm_once_recast(words: [Word], earlier: [Clause], index: Index) -> Bool {
  statement = read_clause(nowhere, words, index)
  statement.moves_or_seconds()
    or (statement.result is not none and find_other_withdrawal(words, earlier, index) is none)
}
