// The meeting that the page opens with. It strays from its agenda in most of the usual ways.
import ./rules/meeting { Meeting }

const agenda = """
  Alder Creek Town Council
  Regular meeting, January 5, 2027
  Members: Mayor Ana Chen, Luis Diaz, Pat Ford, Eva Lind, Joy Okafor
  Quorum: 3

  1. Call to order
  2. Public comment
  3. Consent calendar
     a. Minutes of December 8
     b. Bills and claims
     c. Tree trimming contract
     d. Farmers market permit
  4. Old business
     a. Mill Road speed limit
     b. Short-term rental rules
  5. New business
     a. Library roof replacement
     b. Dog park fence
     c. Water rate study
     d. Youth center grant
  6. Town manager's report
  7. Adjournment
  """

const notes = """
  Called to order 7:02. Present: Chen, Diaz, Ford, Okafor.
  Public comment: three speakers on Mill Road. Lind arrived 7:15.
  Item 5d taken early so the students can leave.
  Okafor moved to apply for the youth center grant, Lind seconded. Carried 5-0.

  Consent calendar. Diaz pulled 3c.
  Chen moved to approve the rest, Ford seconded. Carried 5-0.
  Ford asked to pull the farmers market permit after all.
  3c: Diaz wants a second quote.
  Diaz/Lind to postpone to February 2. Carried 4-1 (Ford no).

  4a. Chen moved to adopt a 25 mph limit, Okafor seconded.
  Ford moved to amend to end it at the school, Diaz seconded.
  Lind moved to amend the amendment to end it at the bridge, Chen seconded.
  Carried 3-2.
  Amendment as amended carried 4-1.
  Main motion as amended carried 5-0.

  5a. Lind moved to award the roof to Apex for $48,000, Chen seconded.
  Diaz moved to add a ten-year warranty, Ford seconded. Carried 5-0.
  Long talk about slate.

  Dog park fence: Ford moved approval, Diaz seconded. Failed 2-3, Ford and Diaz yes.
  Okafor moved to rent a second snowplow through March, Chen seconded. Carried 5-0.

  Back to 4b. Diaz moved to adopt the rules, Lind seconded.
  Chen moved to refer them to the Planning Board, Ford seconded. Carried 3-2, Diaz and Lind no.
  Manager's report received.
  Adjourned 9:40.
  """

pub const sample = Meeting { agenda, notes }
