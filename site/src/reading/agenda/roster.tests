import ./agenda { read_agenda }

fn names(list: Str) -> Text {
  read_agenda("Members: {list}\n1. Roof").roster.members.map(member => member.name).join("|")
}

test names {
  "Mayor Ana Chen, Luis Diaz, Pat Ford"                  => "Chen|Diaz|Ford"
  "Ana Chen, Bo Chen, Luis Diaz"                         => "Ana Chen|Bo Chen|Diaz"
  "Ana Chen (Mayor, at large); Cllr. Luis Díaz, Ward 2; and Pat Ford." => "Chen|Díaz|Ford"
  "Ana Chen, Chair, Luis Diaz - Vice Chair & Pat O'Ford" => "Chen|Diaz|O'Ford"
  "Maria de la Cruz, Al Smith-Jones, Pat Ford, Jr."      => "de la Cruz|Smith-Jones|Ford"
  "Pat Ford Jr., Pat Ford Sr., vacant"                   => "Pat Ford Jr|Pat Ford Sr"
  "Ana Chen, Luis Diaz,\n  Pat Ford"                     => "Chen|Diaz|Ford"
  "Ana Chen, Ana Chen"                                   => "Chen"
}

test "the quorum is more than half, unless a line gives it" {
  expect read_agenda("Members: Chen, Diaz, Ford, Lind\n1. Roof").roster.quorum == 3
  expect read_agenda("Members: Chen, Diaz, Ford, Lind, Moss\n1. Roof").roster.quorum == 3
  top = each("Members: Chen, Diaz, Ford\nQuorum: 3", "Quorum: three\nMembers: Chen, Diaz, Ford")
  expect read_agenda("{top}\n1. Roof").roster.quorum == 3
}

test "the two lines are neither the meeting's name nor its items" {
  items = each("1. Roof\n2. Vans", "Roof\nVans", "- Roof\n- Vans")
  lines = "Members: Chen, Diaz, Ford\nQuorum: 2"
  agenda = read_agenda("{each("Elm Council\n{lines}", "{lines}\n\nElm Council")}\n{items}")
  expect agenda.heading == ["Elm Council"] and agenda.roster.lines.join("\n") == lines
  expect agenda.items.map(item => item.title) == ["Roof", "Vans"]
  expect read_agenda("Elm Council\n100 Main Street\n{lines}\n1. Roof").roster.members.size == 3
}

test "a list of members under an item is its detail, and a quorum needs members" {
  agenda = read_agenda("Quorum: 4\n1. Park committee\n   Members: Chen, Diaz")
  expect agenda.roster == Roster {} and agenda.heading == ["Quorum: 4"]
  expect agenda.items[0].detail == "Members: Chen, Diaz"
}

fn meant(name: Str) -> List<Int> {
  roster = read_roster(["Members: Mayor Ana Chen, Bo Chen, Luis de la Cruz, Pat Ford"])
  words = words_of(name)
  if roster.named_at(words, 0) is some((members, end)) and end == words.size { members } else { [] }
}

test meant {
  "Chen"                   => [0, 1]
  "Bo Chen"                => [1]
  "A. Chen"                => [0]
  "Mayor Chen"             => [0]
  "Mayor"                  => [0]
  "de la Cruz"             => [2]
  "Councilmember Pat Ford" => [3]
  "ford"                   => [3]
  "Bob Ford"               => []
  "Clerk Ford"             => []
  "Frod"                   => []
}

test "any Members line can be read" (list: Text) { _ = read_agenda("Members: {list}") }
