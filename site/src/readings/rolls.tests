// Lists of ayes and noes are a vote, with a verdict beside them or without one.
import ./creek { expect_read, roof, voters, with_members, without_members }

const postponing = "Chen moved to postpone, Diaz seconded."
const amending = "Chen moved to amend to add a warranty, Diaz seconded."
const four_to_one = "Ayes: Chen, Diaz, Ford, Lind\nNoes: Moss"

fn expect_either_way(notes: Str, expected: [Text]) {
  expect_read(each(with_members(notes), without_members(notes)), expected)
}

test "lists with no verdict are counted" {
  expect_either_way("{roof}\n{four_to_one}", ["4 Approved, Lind / Ford, 4–1"])
  expect_either_way("{roof}\nAyes: Ford, Lind\nNoes: Chen, Diaz, Moss", [
    "4 Motion failed, Lind / Ford, 2–3",
  ])
}

test "a motion to postpone that loses by its lists doesn't get the main motion's verdict" {
  notes = """
    {roof}
    {postponing}
    Ayes: Chen, Diaz
    Noes: Ford, Lind, Moss
    Main motion:
    Ayes: Ford, Lind, Moss
    Noes: Chen, Diaz
    Motion carried.
    """.replace("Ayes", each("Ayes", "Roll call: Ayes", "Roll call:\nAyes"))
  expect_read(with_members(notes), ["4 Approved, Lind / Ford, 3–2"])
  expect voters(with_members(notes), "4") == "Ayes: Ford, Lind, Moss. Noes: Chen, Diaz."
  expect_read(without_members(notes), ["4 Approved, Lind / Ford"])
}

test "an amendment's lists and verdict are one vote, and the main motion's lists are the next" {
  lists = "Ayes: Chen, Diaz, Ford\nNoes: Lind, Moss"
  vote = each(Text(lists), "Motion carried.\n{lists}", "{lists}\nMotion carried.")
  amended = "{roof}\n{amending}\n{vote}"
  expect_either_way(amended, [])

  notes = "{amended}\nMain motion as amended:\n{four_to_one}"
  expect_either_way(notes, ["4 Approved as amended, Lind / Ford, 4–1"])
  expect voters(with_members(notes), "4") == "Ayes: Chen, Diaz, Ford, Lind. Noes: Moss."
}
