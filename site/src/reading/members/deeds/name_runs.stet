// Reads a run of names, each of which may have a remark in brackets, as "Ford (cost) and Moss" has.
part of deeds

// The name is from `start` to `name_end`, and any remark goes on from there to `end`.
data Entry { named: List<Who>, start: Size, name_end: Size, end: Size }

fn Entry.is_stranger(self) -> Bool { @named[0] is :stranger(_) }

fn entry_at(words: [Word], start: Size, roster: Roster) -> Entry? {
  (named, name_end) = try name_at(words, start, roster)
  var entry = Entry { named, start, name_end, end: name_end }
  end = bracket_end(words, name_end)

  // "Four (Chen, Diaz, Ford, Lind)" and "Ford (and Moss)" go on with the list.
  is_more = end > name_end
    and (words[name_end].text is "and" | "&"
      or (entry.is_stranger() and roster.named_at(words, name_end) is not none))
  if not is_more and not tells_of_another(words[..end], name_end, roster) { entry.end = end }
  entry
}

// As "(Moss absent)", "(Noes: Ford)" and "(one abstention)" do, from `start` on.
fn tells_of_another(words: [Word], start: Size, roster: Roster) -> Bool {
  for at in start..words.size {
    is_told = (is_deed_at(words, at, roster) and not crowds.has(words[at]))
      or (heading_at(words, at) is some((_, end)) and roster.named_at(words, end) is not none)
      or (is_quantity(words[at]) and cue_at(words, at + 1)?.act is some(:no | :abstained))
    if is_told { return true }
  }

  false
}

// `first`, and the names that follow it after a comma or "and". A mover and a seconder begin no
// list, and nor does the heading in "Minutes (December), Moss absent".
fn run_from(words: [Word], take first: Entry, roster: Roster) -> List<Entry> {
  var run: List<Entry> = [first]
  loop {
    last = run[run.size - 1]
    (name, closing) = (words[last.name_end - 1], words[last.end - 1])
    if pair_in(name) is not none or name.closes_bracket() { return run }
    has_and = words.get(last.end)?.text is some("and" | "&")
    is_heading = last.end > last.name_end and run.all(entry => entry.is_stranger())
    if not has_and and (is_heading or not closing.written.ends_with(",")) { return run }
    next = entry_at(words, if has_and { last.end + 1 } else { last.end }, roster) else return run
    run.push(next)
  }
}

// What the remark itself says that he did, as "(arrived 7:15)" does.
fn Entry.own_cue(self, words: [Word], roster: Roster) -> Cue? {
  cue = try (if @end > @name_end { cue_after(words, @name_end, roster) } else { none })
  Cue { ..cue, act: try act_told(words, @start, cue, roster) }
}

// The cue that the run's names share. The run is cut short at a remark that is that cue, as in
// "Chen, Diaz (yes), Ford no".
fn Scan.cue_of_run(self, edit run: List<Entry>, roster: Roster) -> Cue? {
  shared = cue_after(@words, run[run.size - 1].end, roster)
  last = run.find_where(entry => @ends_run(entry, shared, roster)) else return shared
  run.truncate(last + 1)
  run[last].end = run[last].name_end
  cue_after(@words, run[last].end, roster)
}

fn Scan.ends_run(self, entry: Entry, shared: Cue?, roster: Roster) -> Bool {
  if entry.end == entry.name_end { return false }

  // In "Ford (2c) and Lind (2b) recused", each is on an item of his own.
  is_on_item = object_at(@words, entry.name_end, :abstained) is not none
  if shared?.act == :recused or (shared?.act == :abstained and is_on_item) { return true }

  own = entry.own_cue(@words, roster) else return false
  act = shared?.act else @list else return true
  if act.is_present() {
    return own.act == :absent or (shared is none and own.act.is_attendance())
  }

  if not act.is_vote() { return true }

  // A remark on just one item, or that he came in, leaves his vote as it's listed.
  match own.act {
    :aye | :no | :abstained | :recused =>
      ends_part(@words, own.end) or @words[own.end].text is not "on" | "from"
    :absent => true
    :left => act == :abstained or @subject == [:unnamed]
    else => false
  }
}

// Records that each in the run did what the cue says. Returns where its phrase ends.
fn Scan.add_run(edit self, run: [Entry], cue: Cue, roster: Roster) -> Size {
  // "Moss (arrived 7:15)" says best when he was present.
  @subject = run
    .filter(
      it => not (cue.act.is_present() and it.own_cue(@words, roster)?.act.is_attendance() == true)
    )
    .flat_map(entry => entry.named)
  end = @add(run[0].start, answered(@words, cue), roster)
  for entry in run { @read_remark(entry, roster) }
  end
}

fn answered(words: [Word], cue: Cue) -> Cue {
  if cue.act == :present and ends_part(words, cue.end) {
    Cue { ..cue, act: :answered }
  } else {
    cue
  }
}

// A remark is about its own name alone, and puts nobody else on the list.
fn Scan.read_remark(edit self, entry: Entry, roster: Roster) {
  for at in entry.name_end..entry.end { @words[at].is_veiled = false }
  subject = replace(edit @subject, entry.named)
  var at = entry.name_end
  if entry.own_cue(@words, roster) is some(cue) {
    at = @add(entry.start, answered(@words, cue), roster)
  }

  while at < entry.end { at = @read_verb(at, roster) else (at + 1) }
  @subject = subject
}

// Whether the clause only goes on with the list.
fn are_names(words: [Word], list: Act, roster: Roster) -> Bool {
  var at = 0
  while at < words.size {
    at = if words[at].text is "and" | "&" {
      at + 1
    } else if chairing_end(words, at) is some(end) {
      end
    } else {
      // After a list of voters, "Recess (ten minutes)" is no name.
      entry = entry_at(words, at, roster) else return false
      if entry.is_stranger() and not list.is_present() { entry.name_end } else { entry.end }
    }
  }

  true
}

// Whether the roll call that goes on from `start` gives names with no answers. A few may have a
// remark, as in "Chen, Diaz, Moss (arrived 7:15)".
fn is_bare_roll(words: [Word], start: Size, roster: Roster) -> Bool {
  var at = start, bare = 0, remarked = 0
  while at < words.size {
    if cue_at(words, at) is not none { return false }
    entry = entry_at(words, at, roster) else {
      at += 1
      continue
    }

    match entry.own_cue(words, roster)?.act {
      none => bare += 1
      some(act) if act.is_vote() or act.is_present() => return false
      some(_) => remarked += 1
    }

    at = entry.end
  }

  remarked == 0 or bare > 1
}
