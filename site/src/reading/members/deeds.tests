import ../../testing/agendas { top }
import ../agenda/agenda { read_agenda }

fn scan(clause: Str) -> Scan {
  find_deeds(words_of(clause), read_agenda(top).roster, none, false)
}

fn deeds(clause: Str) -> Text {
  members = read_agenda(top).roster.members
  scan(clause).deeds
    .map(deed => {
      name = match deed.who {
        :member(member) => members[member].name
        :either(name, _) | :stranger(name) => "{name}?"
        :unnamed => "someone"
      }

      [name, deed.act.name, deed.time, deed.object.map(word => word.text).join(" ")]
        .filter(part => part != "")
        .join(" ")
    })
    .join(", ")
}

test deeds {
  "Present: Chen, Diaz, Clerk Okafor and Lind."         => "Chen listed, Diaz listed, Lind listed"
  "Present were Mayor Chen, the clerk, Moss by phone, Diaz" => "Chen listed, Moss listed, Diaz listed"
  "Present: Chen, Moss (arrived 7:15), Diaz, Absent: Ford" => "Chen listed, Moss arrived 7:15, Diaz listed, Ford absent"
  "Chen and Diaz present, Moss absent."                 => "Chen answered, Diaz answered, Moss absent"
  "Roll call: Chen, Diaz."                              => "Chen listed, Diaz listed"
  "Roll call: Ford and Moss absent."                    => "Ford absent, Moss absent"
  "Moss present by phone."                              => "Moss present"
  "Also present: Moss, Bob Ford."                       => "Moss present"
  "Staff present: Ford."                                => ""
  "Apologies from Moss and Lind."                       => "Moss absent, Lind absent"
  "Apologies for absence were received from Cllr Moss." => "Moss absent"
  "Moss sent her apologies."                            => "Moss absent"
  "Moss was excused."                                   => "Moss absent"
  "Absent: Moss (ill), Chen presiding."                 => "Chen presided, Moss absent"
  "Absent: none."                                       => ""
  "Moss arrived at 7:15 p.m."                           => "Moss arrived 7:15 pm"
  "At 7:40 the mayor left the room."                    => "Chen left 7:40"
  "Ford left 7:40, returned 7:55."                      => "Ford left 7:40, Ford returned 7:55"
  "Ford was excused at 8:10."                           => "Ford left 8:10"
  "Chen moved approval, seconded by Diaz, Ford absent"  => "Ford absent"
  "Carried 3-1 (Ford), Moss absent."                    => "Moss absent"
  "Ford left a note."                                   => ""
  "Ford returned to item 3."                            => ""
  "Resident Bob Ford left."                             => ""
  "Clerk Ford left."                                    => ""
  "Moss was absent from the meeting in December."       => ""
  "Diaz asked whether Ford recused."                    => ""
  "Ford did not recuse."                                => ""
  "Ford recused."                                       => "Ford recused"
  "Ford recused himself from 2b and 2c because of his firm." => "Ford recused 2b and 2c"
  "Ford and Lind recused from the tree contract, Diaz pulled 2b." => "Ford recused the tree contract, Lind recused the tree contract"
  "Ford declared an interest, and recused and left the room." => "Ford recused, Ford left"
  "Recused: Ford (2c)."                                 => "Ford recused 2c"
  "Carried 3-1-1, Ford no, Lind abstained."             => "Ford no, Lind abstained"
  "Carried 3-2 (Ford and Lind dissenting)."             => "Ford no, Lind no"
  "Carried with Ford/Lind voting against."              => "Ford no, Lind no"
  "Carried 3-1 (Frod no)."                              => "Frod? no"
  "Roll call: Chen Y Diaz N, ford y"                    => "Chen aye, Diaz no, Ford aye"
  "Ayes 2 (Chen, Diaz), Noes: Ford, carried"            => "Chen aye, Diaz aye, Ford no"
  "Chen, Diaz and Moss yes, Ford - no"                  => "Chen aye, Diaz aye, Moss aye, Ford no"
  "All in favor except Ford."                           => "Ford no"
  "All in favor except Ford, who abstained."            => "Ford abstained"
  "Consent approved 5-0, Moss abstaining on 2a."        => "Moss abstained 2a"
  "Carried unanimously with one abstention."            => "someone abstained"
  "Moss abstained as she was absent last time."         => "Moss abstained"
  "Chen moved to support Option Y, carried."            => ""
  "Ford opposed the cost."                              => ""
  "Ford voted against the amendment."                   => ""
  "Residents opposed, none against."                    => ""
  "Chen moved approval, Diaz seconded, all in favor"    => ""
}

test "everyone is present but those who are excepted" {
  expect scan("Called to order 7:02, all five present.").deeds.size == 5
  expect deeds("All members were present except Moss.").ends_with("Moss present, Moss absent")
  expect deeds("All present voted aye.") == ""
}

test "a list goes on in a clause that has only names" {
  roster = read_agenda(top).roster
  list = scan("Present: Mayor Chen;").list
  expect find_deeds(words_of("Councillors Diaz and Ford."), roster, list, false).deeds.size == 2
  expect find_deeds(words_of("Diaz spoke."), roster, list, false).deeds == []
}

test "any clause can be read" (clause: Text) {
  _ = scan("Present: Chen, {clause} Ford recused {clause}")
}
