// Works out from a motion's words what it would do.
import ./floor { Purpose }
import ./outcome { Outcome }
import ./words { Phrases, Word }

// A motion is plain if its verb says what kind it is. "To buy a van" isn't, and may be an
// amendment.
pub data Intent { purpose: Purpose, aim: Outcome = :approved, is_plain: Bool = true }

const preamble = Phrases("to, that, the, a, an, for, we, council, board, it, friendly, formally")

// Where two fit, the earlier wins.
const verbs: List<(Phrases, Intent)> = [
  (
    Phrases("""
      adjourn, recess, call the question, call for the question, question, previous question,
      close debate, end debate, limit debate, extend debate, limit speakers, suspend, waive,
      open the hearing, open hearing, open the public, open public, close the hearing, close hearing,
      close the public, close public, go into, enter closed, enter executive, enter into closed,
      enter into executive, reconvene, extend the meeting, amend the agenda, amend agenda, reorder,
      take up, take item, hear item, move item, move up, pull
      """),
    Intent { purpose: :procedure },
  ),
  (Phrases("reconsider, rescind, untable, reopen item"), Intent { purpose: :reopening }),
  (
    Phrases("""
      postpone, postponement, defer, deferral, delay, hold over, hold item, lay over, carry over,
      put off
      """),
    Intent { purpose: :delay, aim: :postponed },
  ),
  (Phrases("table, lay"), Intent { purpose: :delay, aim: :tabled }),
  (
    Phrases("refer, referral, send back, send it, commit to committee"),
    Intent { purpose: :delay, aim: :referred },
  ),
  (Phrases("amend, amendment, strike, insert, substitute"), Intent { purpose: :amendment }),
  (
    Phrases("""
      deny, denial, reject, refuse, refusal, decline, disapprove, not approve, not to, not adopt,
      not accept, against
      """),
    Intent { purpose: :main, aim: :denied },
  ),
  (
    Phrases("cancel, oppose, object, abandon, scrap, terminate, discontinue, stop, drop, repeal"),
    Intent { purpose: :main, aim: :resolved, is_plain: false },
  ),
  (Phrases("withdraw"), Intent { purpose: :main, aim: :withdrawn }),
  (Phrases("take no action"), Intent { purpose: :main, aim: :no_action }),
  (Phrases("receive, note, file"), Intent { purpose: :main, aim: :noted }),
  (
    Phrases("direct, directed, instruct, instructed, ask staff, was directed"),
    Intent { purpose: :main, aim: :directed, is_plain: false },
  ),
  (
    Phrases("""
      approve, approval, adopt, adoption, accept, acceptance, pass, passage, consent, original motion,
      main motion
      """),
    Intent { purpose: :main },
  ),
]

// As in "that the application be refused".
const passives: List<(Phrases, Intent)> = [
  (Phrases("from the table, off the table, be reconsidered"), Intent { purpose: :reopening }),
  (Phrases("out of order, be taken early, be taken first"), Intent { purpose: :procedure }),
  (Phrases("be postponed, be deferred, be continued"), Intent { purpose: :delay, aim: :postponed }),
  (Phrases("be tabled"), Intent { purpose: :delay, aim: :tabled }),
  (Phrases("be referred"), Intent { purpose: :delay, aim: :referred }),
  (Phrases("be amended"), Intent { purpose: :amendment }),
  (Phrases("be denied, be refused, be rejected, not be"), Intent { purpose: :main, aim: :denied }),
  (Phrases("be noted, be received"), Intent { purpose: :main, aim: :noted }),
  (Phrases("be approved, be adopted, be accepted"), Intent { purpose: :main }),
]

const later = Phrases("next meeting, later meeting, future meeting, later date")

pub fn intent_of(words: [Word]) -> Intent {
  intent = stated_intent(words)
  is_indefinite = intent.purpose == :delay and words.any(word => word.text == "indefinitely")
  if is_indefinite { Intent { purpose: :delay, aim: :dropped } } else { intent }
}

fn stated_intent(words: [Word]) -> Intent {
  rest = words[words.find_where(word => not preamble.has(word)) else words.size..]
  passive = passives.first_where(((phrases, _)) => phrases.are_in(rest)).map(it => it.1)
  if passive?.purpose == :reopening { return Intent { purpose: :reopening } }
  if verbs.first_where(((phrases, _)) => phrases.begin(rest)) is some((_, intent)) { return intent }
  if passive is some(intent) { return intent }

  // "Continue the hearing to May" puts it off, and "continue funding the shelter" doesn't.
  is_continued = rest.first()?.text == "continue" and rest.any(word => word.text is "to" | "until")
  if is_continued or later.are_in(rest) { return Intent { purpose: :delay, aim: :postponed } }
  Intent { purpose: :main, is_plain: false }
}
