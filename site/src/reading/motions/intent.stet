// Works out from a motion's words what it would do.
import ../../rules/floor { Purpose }
import ../../rules/outcome { Outcome }
import ../votes/results { vote_talk }
import ../words/words { Phrases, Word }
import ./sidetracks { is_on_item, name_size, sidetrack_in }

// A motion is plain if its verb says what kind it is. "To buy a van" isn't, and may be an
// amendment.
pub data Intent {
  purpose: Purpose,
  aim: Outcome = :approved,
  is_plain: Bool = true,
  // The page doesn't know what the words would do.
  is_vague: Bool = false,
  // It's on the order of business.
  reorders: Bool = false,
} where not is_vague or aim == :resolved

pub const vague = Intent { purpose: :main, aim: :resolved, is_plain: false, is_vague: true }
pub const reordering = Intent { purpose: :procedure, reorders: true }
pub const implied_approval = Intent { purpose: :main, is_plain: false }

pub const preamble = Phrases("""
  to, that, the, a, an, for, we, city, town, council, board, it, friendly, formally, conditionally, hereby
  """)

// Where two fit, the earlier wins.
const verbs: List<(Phrases, Intent)> = [
  (
    Phrases("""
      adjourn, recess, call the question, call for the question, question, previous question,
      close debate, end debate, limit debate, extend debate, limit speakers, suspend, waive,
      open the hearing, open hearing, open the public, open public, close the hearing, close hearing,
      close the public, close public, go into, enter closed, enter executive, enter into closed,
      enter into executive, reconvene, extend the meeting, amend the agenda, amend agenda, reorder,
      take up, take item, hear item, move item, move up, pull, pass over, pass on
      """),
    Intent { purpose: :procedure },
  ),
  (Phrases("reconsider, rescind, untable, reopen item"), Intent { purpose: :reopening }),
  (
    Phrases("""
      postpone, postponement, defer, deferral, delay, hold over, hold item, lay over, carry over,
      put off
      """),
    Intent { purpose: :delay, aim: :postponed },
  ),
  (Phrases("table"), Intent { purpose: :delay, aim: :tabled }),
  (
    Phrases("refer, referral, send back, send it, commit to committee"),
    Intent { purpose: :delay, aim: :referred },
  ),
  (Phrases("amend, amendment, strike, insert, substitute"), Intent { purpose: :amendment }),
  (
    Phrases("""
      deny, denial, reject, refuse, refusal, decline, disapprove, not approve, not adopt,
      not accept, against
      """),
    Intent { purpose: :main, aim: :denied },
  ),
  (
    Phrases("cancel, oppose, object, abandon, scrap, terminate, discontinue, stop, drop, repeal"),
    Intent { purpose: :main, aim: :resolved, is_plain: false },
  ),
  (Phrases("withdraw"), Intent { purpose: :main, aim: :withdrawn }),
  (Phrases("take no action"), Intent { purpose: :main, aim: :no_action }),
  (Phrases("receive, note, file"), Intent { purpose: :main, aim: :noted }),
  (
    Phrases("direct, directed, instruct, instructed, ask staff, was directed"),
    Intent { purpose: :main, aim: :directed, is_plain: false },
  ),
]

const approving = Phrases("""
  approve, approval, adopt, adoption, accept, acceptance, pass, passage, consent, original motion,
  main motion
  """)

const everyday_approvals = Phrases("""
  award, authorize, authorise, authorization, appoint, appointment, reappoint, reappointment, elect,
  apply for, ratify, confirm, certify, enact, endorse, support, allow, grant, issue, establish,
  renew, sign, execute, enter into, contract with, hire, buy, purchase, rent, lease, sell, pay,
  payment, fund, spend, use, allocate, appropriate, build, construct, install, repair, fix, replace,
  proceed with, go ahead, go with, recommend approval, recommend adoption
  """)

const everyday_passives = Phrases("""
  be awarded, be authorized, be authorised, be appointed, be reappointed, be elected, be ratified,
  be confirmed, be granted, be renewed, be signed, be hired, be purchased, be paid, be funded,
  be built, be installed, be repaired, be replaced
  """)

// As in "that the application be refused".
const passives: List<(Phrases, Intent)> = [
  (Phrases("from the table, off the table, be reconsidered"), Intent { purpose: :reopening }),
  (Phrases("out of order, be taken early, be taken first"), Intent { purpose: :procedure }),
  (Phrases("be postponed, be deferred, be continued"), Intent { purpose: :delay, aim: :postponed }),
  (Phrases("be tabled"), Intent { purpose: :delay, aim: :tabled }),
  (Phrases("be referred"), Intent { purpose: :delay, aim: :referred }),
  (Phrases("be amended"), Intent { purpose: :amendment }),
  (Phrases("be denied, be refused, be rejected"), Intent { purpose: :main, aim: :denied }),
  (Phrases("be noted, be received"), Intent { purpose: :main, aim: :noted }),
  (Phrases("be approved, be adopted, be accepted"), Intent { purpose: :main }),
]

const later = Phrases("""
  next meeting, later meeting, future meeting, later date, next agenda, future agenda, on hold
  """)

const order_marks = Phrases("""
  before item, after item, ahead of item, before consent, after consent, before the consent,
  after the consent, ahead of the consent, to the consent, to the agenda, from the agenda,
  off the agenda, order of business
  """)

const before_agenda = Phrases("""
  to, that, the, we, council, approve, approval, approved, adopt, adoption, adopted, accept, of, amended,
  revised, modified, proposed, meeting, tonight, today
  """)

pub const deliberation = Phrases(
  "after, following, some, brief, long, discussion, discussed, debate, there, being, further"
)

// `titled` has those of the words that are in the title of the item that they seem to be about.
pub fn intent_of(words: [Word], titled: [Text] = []) -> Intent {
  intent = stated_intent(words, titled)
  is_indefinite = intent.purpose == :delay and words.any(word => word.text == "indefinitely")
  if is_indefinite { Intent { purpose: :delay, aim: :dropped } } else { intent }
}

// As "Deny" is. "Grant" and "Hall" may be names.
pub fn is_motion_verb(word: Word) -> Bool {
  intent = intent_of([word])
  intent != vague and intent != implied_approval
}

fn stated_intent(words: [Word], titled: [Text]) -> Intent {
  start = words.find_where(word => not preamble.has(word)) else words.size
  rest = words[start..]
  if rest.first()?.text == "lay" and rest.any(word => word.text is "table" | "aside") {
    return Intent { purpose: :delay, aim: :tabled }
  }

  passive = passives.first_where(((phrases, _)) => phrases.are_in(rest)).map(it => it.1)
  if passive?.purpose == :reopening { return Intent { purpose: :reopening } }
  if verbs.first_where(((phrases, _)) => phrases.begin(rest)) is some((_, intent)) { return intent }
  if approving.end_at(rest, 0) is some(end) {
    return instead_of_approval(rest[end..], titled) else Intent { purpose: :main }
  }

  if not everyday_approvals.begin(rest) and refused(rest) is some(done) {
    return refusal_of(intent_of(done, titled))
  }

  sidetrack = sidetrack_in(rest, titled)
  if passive is some(intent) {
    return if intent == (Intent { purpose: :main }) { sidetrack else intent } else { intent }
  }

  if sidetrack is some(intent) and intent.purpose != :procedure { return intent }

  // "Continue the hearing to May" puts it off, and "continue funding the shelter" doesn't.
  is_continued = rest.first()?.text == "continue" and rest.any(word => word.text is "to" | "until")
  is_everyday = everyday_approvals.begin(rest) or everyday_passives.are_in(without_riders(rest))
  is_later = later.are_in(if is_everyday { without_riders(rest) } else { rest })
  if is_continued or is_later { return Intent { purpose: :delay, aim: :postponed } }
  if everyday_approvals.end_at(rest, 0) is some(end) {
    return instead_of_approval(rest[end..], titled) else implied_approval
  }

  if sidetrack is not none or order_marks.are_in(rest) or changes_agenda(rest) { return reordering }

  // To move an item is to move its approval, but "to park it" has a verb, whatever the title.
  has_verb = not rest.is_empty() and words[..start].any(word => word.text is "to" | "that" | "we")
  is_approval = everyday_passives.are_in(rest) or (not has_verb and only_names(rest, titled))
  if is_approval { implied_approval } else { vague }
}

// What the words say isn't to be done, as in "not to table" or "that it not be tabled".
fn refused(words: [Word]) -> [Word]? {
  // The "and" of "that the roof and the fence not be approved" begins no rider.
  verb = words.find_where(word => word.text is "be" | "that" | "to") else 0
  if verb > 0 and words[verb - 1].text == "not" and words[verb].text == "be" {
    return words[verb..]
  }

  at = try without_riders(words).find_where(word => word.text == "not")
  next = try words.get(at + 1)
  if next.text == "be" or (at == 0 and next.text == "to") { words[at + 1..] } else { none }
}

fn refusal_of(intent: Intent) -> Intent {
  match (intent.purpose, intent.aim) {
    (:main, :approved) => Intent { purpose: :main, aim: :denied }
    (:main, _) => vague
    else => Intent { purpose: :procedure }
  }
}

// Leaves out what follows the first action, as in "hire Apex and report at the next meeting".
fn without_riders(words: [Word]) -> [Word] {
  words[..words.find_where(word => word.text is "and" | "with") else words.size]
}

fn only_names(words: [Word], titled: [Text]) -> Bool {
  words.get(name_size(words, titled))?.text is none | some("with" | "but" | "subject")
}

// What's approved may be a postponement, or a new order of business, and not the item.
pub fn instead_of_approval(approved: [Word], titled: [Text]) -> Intent? {
  if changes_agenda(approved) { reordering } else { sidetrack_in(approved, titled) }
}

const against = Phrases("""
  deny, denying, denial, denied, reject, rejecting, rejection, refuse, refusal, disapprove,
  not approve, not to approve, cancel, abandon, scrap
  """)

const shelving = Phrases("shelve, shelving, mothball, mothballing")
const killing = Phrases("kill, killing, drop, dropping, ditch, ditching, axe, axing")

// Beside an item's name, these still leave it the whole item.
const whole: List<Text> = ["whole", "entire", "thing", "altogether", "entirely", "indefinitely"]

const in_favor = Phrases("approve, approving, approval, approved, adopt, accept, grant, award")

// Whether an amendment in these words may leave a motion doing something other than `aim`.
pub fn turns_around(words: [Word], aim: Outcome, titled: [Text]) -> Bool {
  if aim != :denied and against.are_in(words) { return true }
  if aim != :approved and in_favor.are_in(words) { return true }
  names = titled + whole
  if does_away(words, aim, names) { return true }
  for at, word in words {
    if word.text is not "to" | "by" { continue }
    if does_away(words[at + 1..], aim, names) { return true }
    other = sidetrack_in(words[at + 1..], names) else continue
    if other.purpose != :procedure and other.aim != aim { return true }
  }

  false
}

// As "shelve it" does, and "kill the warranty" and "drop it to $40,000" don't.
fn does_away(words: [Word], aim: Outcome, titled: [Text]) -> Bool {
  end = shelving.end_at(words, 0) else killing.end_at(words, 0) else return false
  (aim != :denied or shelving.begin(words))
    and is_on_item(words, end, titled)
    and not words.any(word => word.text[0] == '$')
}

// As "to approve the agenda with item 4 removed" does.
pub fn changes_agenda(words: [Word]) -> Bool {
  after_agenda(words) is some(rest) and name_size(rest, []) < rest.size
}

pub fn begins_with_agenda(words: [Word]) -> Bool { after_agenda(words) is not none }

// What follows "the agenda" or "approval of the agenda", if the words begin so.
fn after_agenda(words: [Word]) -> [Word]? {
  at = try words.find_where(word => not before_agenda.has(word))
  rest = words[at + 1..]
  is_one_item = not words[at].ends_phrase
    and rest.first() is some(next)
    and next.text is "item" | "items"
    and not next.written.starts_with("(")
  if words[at].text == "agenda" and not is_one_item { rest } else { none }
}

// What a vote was on, when the notes give only its subject, as in "Item 4, rethink it, 4-1".
pub fn intent_of_subject(subject: [Word], titled: [Text]) -> Intent {
  if instead_of_approval(subject, titled) is some(intent) { return intent }
  if order_marks.are_in(subject) { return reordering }
  said = subject.filter(word => not deliberation.has(word) and not vote_talk.has(word))
  if only_names(said, titled) { return Intent { purpose: :main } }
  intent_of(subject[name_size(subject, titled)..], titled)
}
