// Since form 4, whoever chairs is present. A remark in brackets, a hyphen and "the following vote"
// leave the voters on their lists. A count's third figure may include absent members, and an absent
// member can't move or second.
part of upgrade

fn has_unlisted_chair(review: Review) -> Bool {
  others = review.council.deeds.filter(it => it.deed.act != :presided)
  attendance_of(review.council.attendance.size, others, review.log) != review.council.attendance
}

// As in "by the following vote", "Chen-yes" and "Ford (cost)".
fn has_voter_wording_mended_in_form_4(review: Review, notes: Str) -> Bool {
  (roster, index) = (review.council.roster, Index(review.items))
  notes.lines().any(line => {
    words = words_of(line)
    has_remark = List.filled_by(words.size, at => at).any(at => {
      bracket_end(words, at + 1) > at + 1
        and (roster.named_at(words, at) is not none or roll_call.are_in(words))
    })

    has_remark or following_vote.are_in(words) or with_names_apart(words, roster, index) != words
  })
}

// A trimmed count had more votes than its row does, as "4-0-1" has with a member away.
fn has_absent_mover_or_trimmed_count(review: Review, item: Int) -> Bool {
  match review.findings[item] {
    some(:falls(flaw)) => flaw is :absent_movers(_, _)
    some(:stands(division)) => review.standing(item) is :decided(_, at)
      and review.log[at].event is :ended(_, vote)
      and vote.margin.count() is some(count)
      and count.abstentions is not none
      and count != division.count
    none => false
  }
}
