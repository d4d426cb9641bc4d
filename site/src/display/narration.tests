import ../testing/agendas { short }

const names: List<Text> = ["Chen", "Diaz", "Ford", "Lind", "Moss"]

// Where a member is while the consent calendar is moved, or else the roof.
type Footing = there | away | recused_from_all | recused_from_trees | recused_from_fence

test "while a motion is pending, the floor counts those who can vote on it" (
  footings: [Footing; 5],
  is_bundle: Bool,
  is_amended: Bool,
) {
  business = if is_bundle { "the consent calendar" } else { "item 3" }
  var lines = List<Text>(), shown = List<Text>(), voters = 0
  for member, name in names {
    footing = footings[member]
    lines.push(match footing {
      :there => ""
      :away => "{name} left."
      :recused_from_all => "{name} recused from {business}."
      :recused_from_trees => "{name} recused from 2c."
      :recused_from_fence => "{name} recused from item 4."
    })

    if footing == :away { continue }
    shown.push(if footing == :recused_from_all { "{name} (recused)" } else { name })
    if footing != :recused_from_all { voters += 1 }
  }

  lines.push("Motion to approve {business}.")
  if is_amended {
    lines.push("Motion to amend.\nMotion to close debate.\nCarried.\nFailed.")
  }

  notes = "{lines.join("\n")}\nCarried."
  review = Review(short.with_members(notes))
  expect review.log.any(moment => not moment.pending.is_empty())
  for at, moment in review.log {
    if moment.pending.is_empty() { continue }
    expect (notes, room_at(review, at))
      == (notes, (if shown.is_empty() { Text("Nobody") } else { shown.join(", ") }, voters >= 3))
  }
}

test "a bundle is on just the items that stayed in it, and a recusal ends with its motion" {
  notes =
    "Diaz pulled 2c.\nFord recused from 2a and 2b.\nChen moved the consent calendar.\nCarried."
  review = Review(short.with_members(notes))
  for at, moment in review.log {
    ford = if moment.pending.is_empty() { "Ford" } else { "Ford (recused)" }
    expect room_at(review, at) == ("Chen, Diaz, {ford}, Lind, Moss", true)
  }
}
