import ../../testing/agendas { short }
import ../../testing/read_back { reading_of }
import ../../testing/sentences { moved }
import ../agenda/agenda { read_agenda }
import ../pairing/minutes { follow }

fn placed(notes: Str) -> List<Placed> {
  read = read_agenda(short.with_top())
  follow(read.items, notes, [], [], read.heading, read.roster).deeds
}

// The items of the first recusal.
fn recusal(notes: Str) -> Text {
  items = read_agenda(short.text).items
  found = placed(notes).first_where(it => it.deed.act == :recused) else return "no recusal"
  if found.is_lost { return "lost" }
  found.items.map(item => items.get(item)?.number else "unlisted").join(" ")
}

test recusal {
  "Item 3. Ford recused. Long talk. Item 4. Chen moved approval." => "3"
  "{moved} Carried 4-0. Ford recused. Item 4. Chen moved approval." => "3"
  "{moved} Carried 4-0.\nFord recused.\nItem 4. Chen moved approval." => "3"
  "{moved} Carried.\nFord recused. Chen moved to approve the fence." => "4"
  "Fence approved 4-0, Ford recused."                             => "4"
  "Roll call.\nFord recused.\n{moved}"                            => "3"
  "Item 3.\nFunded by item 4.\nFord recused.\nChen moved to approve item 3." => "3"
  "Item 3. Ford recused from the Apex deal."                      => "3"
  "Item 3. Ford recused because he lives by the dog park."        => "3"
  "Consent approved 4-0 (Ford recused)."                          => "2a 2b 2c"
  "Diaz pulled 2c.\nConsent approved 4-0 (Ford recused)."         => "2a 2b"
  "Consent calendar. 2c: Ford recused."                           => "2c"
  "Item 3. Ford recused from voting on item 4."                   => "4"
  "Ford recused from 2b, 2c and the fence."                       => "2b 2c 4"
  "Ford recused from the consent calendar."                       => "2a 2b 2c"
  "Ford recused from the snowplow.\nLind moved to rent a snowplow." => "unlisted"
  "Recused from 2c: Ford."                                        => "2c"
  "Item 3. Ford recused from 2d."                                 => "lost"
  "Ford recused from the Apex deal."                              => "lost"
}

test "a recusal neither takes its item up nor singles it out" {
  recusal = each(
    "Ford recused from 2c",
    "Ford recused himself from item 2c, the tree contract",
    "Ford recused from the tree contract (his firm bid on it)",
    "Ford recused from item 4",
    "Recused from 2c: Ford",
    "Moss abstaining (2a)",
    "Moss abstains from 2a",
  )

  (before, after) = each(
    ("", ".\nConsent approved 5-0."),
    ("Consent calendar. ", ". Chen moved approval. Carried 5-0."),
    ("Chen moved the consent calendar.\n", ".\nCarried 5-0."),
    ("Consent approved 5-0, ", "."),
    ("Item 3.\n", ".\nChen moved approval. Carried 5-0."),
  )

  with_it = reading_of(short.with_members("{before}{recusal}{after}"))
  without = reading_of(short.meeting("{before}{after}"))
  expect with_it.map(row => Text(row.cut(',').0)) == without.map(row => Text(row.cut(',').0))
}

test "what's said beside a member's doings still keeps an item out of a bundle" {
  told = each(
    "Ford recused from 2c, 2b {each("held", "removed", "pulled")}",
    "Ford recused from 2c with 2b flagged",
    "Ford recused from 2c and the bills were removed",
    "Ford recused from 2b which was pulled",
    "Moss abstained on 2a (2b held)",
    "Ford {each("left", "arrived", "recused from 2c")} after {each("Diaz", "he")} pulled 2b",
  )

  notes = "Consent calendar. {told}.\nConsent approved."
  rows = reading_of(short.with_members(notes))
  expect (notes, rows.any(row => row.starts_with("2b Approved"))) == (notes, false)
}

// Which of the votes Ford's is told with, counting from 1.
fn vote(notes: Str) -> Int? {
  read = read_agenda(short.with_top())
  minutes = follow(read.items, "{moved}\n{notes}", [], [], read.heading, read.roster)
  ballot = try minutes.deeds.last_where(it => it.deed.who == :member(2))
  1 + (try minutes.floor.log.filter(it => it.is_vote()).find_where(it => it.place == ballot.vote))
}

const amend = "Lind moved to amend."

test vote {
  "Carried.\nAyes: Chen.\nNoes: Ford.\nFence approved."            => 1
  "Ford opposed. Carried."                                         => 1
  "Ford opposed. Long talk. Carried."                              => none
  "Carried. Applause. Ford voted no."                              => 1
  "Carried.\nItem 4. Ford voted no."                               => none
  "{amend} Carried 3-2. Ford and Diaz no. Carried."                => 1
  "{amend} Carried. Ayes: Ford. Noes: Chen. Main motion carried."  => 1
  "{amend} Carried. Main motion as amended. Ayes: Ford. Carried."  => 2
  "{amend} Carried. Roll call: Chen Y, Ford no. Passed."           => 2
  "{amend} Carried. Roll call: Chen Y, Ford no. Passed. Roll call: Chen Y, Lind Y." => 1
  "{amend} Ayes: Lind. Carried. Ayes: Chen. Noes: Ford. Main motion carried." => 2
  "{amend} Carried.\nAyes: Chen. Noes: Ford. Main motion carried." => 2
}
