// Reads what one clause adds to the lists of a vote's ayes and noes.
import ../agenda/roster { Roster }
import ../clauses/list_endings { ends_list }
import ../clauses/statement { Statement }
import ../members/cues { Act }
import ../motions/mover_pairs { find_pair }
import ../pairing/index { Index }
import ../words/words { ends_with_full_stop }
import ./voter_names { Ballot, ballots_of, find_poll, headed_side, voters_in }

pub data Listing {
  // Those of the ayes and the noes that it has a heading for, as "Noes: none" has.
  sides: List<Act> = [],
  ballots: List<Ballot> = [],
  // The side that names in the next clause would be on.
  open: Act? = none,
  // It's one name that nothing ties to the list above it, so it may be a title.
  is_doubtful: Bool = false,
}

pub fn listing_in(
  statement: Statement,
  previous: read Statement?,
  roster: Roster,
  index: Index,
) -> Listing {
  words = statement.words
  is_ended = ends_with_full_stop(words)
  if previous?.listing.open is some(side)
      and voters_in(words) is some(names)
      and not statement.is_business()
      and find_pair(words) is none
      and not ends_list(words, roster, index) {
    is_led = previous?.words.last().map(word => word.ends_phrase or word.text == "and") else true
    return Listing {
      ballots: ballots_of(names, side),
      open: if is_ended { none } else { side },
      is_doubtful: names.size == 1 and not is_led,
    }
  }

  var listing = Listing { ballots: statement.poll?.ballots else [] }
  for at in 0..words.size {
    (side, end) = headed_side(words, at) else continue

    // A poll leaves out the voters who follow a verdict.
    if listing.ballots.is_empty() and statement.result is not none {
      listing.ballots = find_poll(words[at..], is_expected: true)?.0.ballots else []
    }

    if side is :aye | :no { listing.sides.push(side) }
    is_open = side is :aye | :no and not is_ended and voters_in(words[end..]) is not none
    listing.open = if is_open { side } else { none }
  }

  listing
}

// It has more than "Ford opposed" or "Lind abstained", which may come anywhere.
pub fn Listing.is_firm(self) -> Bool {
  not @sides.is_empty() or @ballots.any(it => it.side is :aye | :no and not it.is_view)
}
