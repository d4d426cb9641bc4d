// Notes that are drawn from pieces of every kind, and seldom make sense.

pub const clauses: List<Text> = [
  "Item 3",
  "3c",
  "5a.",
  "Item 9",
  "Consent calendar",
  "Diaz pulled 3c",
  "pulled one",
  "Stop sign:",
  "Chen moved approval",
  "Chen moved to approve 3c and 3d",
  "Ford moved to amend",
  "Ford moved to deny",
  "Kim moved to postpone",
  "Kim moved to reconsider",
  "Kim moved to adjourn",
  "Lind seconded",
  "Chen moved to buy a van",
  "Carried",
  "Failed",
  "5-0",
  "Amendment carried",
  "Main motion carried",
  "Approved",
  "Tabled",
  "Withdrawn",
  "No second",
  "the rest",
  "not reached",
  "except",
  "Council voted to",
  "Diaz flagged 3c",
  "all but",
  "3a-3d",
  "(3b/3c held)",
  "Roll call:",
  "Chen Y",
  "Ayes: Chen",
  "Motion amended",
  "continued",
  "Kim moved to hear",
  "the agenda",
  "Funded by item 5c",
  "the fence",
  "Back to",
  "subject to",
  "with",
  "removed",
  "Approval of the agenda",
  "excl.",
  "10 minutes",
  "All in favor",
  "Motion failed",
  "Tree trimming",
  "moved to new business",
  "Amendment by Lind",
  "Ford proposed a cap",
  "Ford asked to table",
  "Ford called the question",
  "Kim moved to take it from the table",
  "Staff withdrew",
  "Diaz removed one item",
  "the bills",
  "deny",
  "not",
  "Item no.",
  "five",
  "Public comment:",
  "Ruled out of order",
  "Resolution 27-14",
  "four needed",
  "from December",
  "Ford/Lind",
  "(Ford/Lind)",
  "Ford/Lind warranty",
  "The Library Board",
  "Board of",
  "by the",
  "Mayor vetoed it",
  "vetoed",
  "the arborist deal",
  "Present:",
  "Absent:",
  "Apologies from",
  "All present",
  "Lind",
  "Mayor",
  "Ford left",
  "arrived 7:15",
  "returned",
  "Ford recused",
  "recused from",
  "Lind abstaining on",
  "(Ford no)",
  "opposed",
  "unanimously",
  "then",
  "Chen presided",
  "Called to order by",
  "Presiding:",
  "Ford (cost)",
  "Lind (arr.",
  "7:15)",
  "Ford-no",
  "4-0-1",
  "by the following vote:",
  "AYES:",
  "NOES:",
  "Ayes: Chen, Diaz.",
  "Noes: Ford.",
  "COUNCILMEMBERS:",
  "Main motion:",
  "LIBRARY ROOF",
  "Moved by Chen",
  "Chen moved to",
  "THAT it be deferred",
  "Motion: Deny",
  "So moved",
  "Chen withdrew her objection",
  "Lind withdrew her second",
  "Pulled: minutes;",
  "No items pulled except",
  "1. Apex",
  "2. Best",
  "(Ward 2)",
  "SNOWPLOW RENTAL",
  "wasn't",
  "not formally",
  "neither",
  "nor",
  "none of",
]

pub const joints: List<Text> = ["\n", ". ", ", ", " ", " and "]

pub fn jumble(picks: [(u8, u8)]) -> Text {
  picks
    .map(((clause, joint)) => "{clauses[clause % clauses.size]}{joints[joint % joints.size]}")
    .join("")
}
