// Notes that the tests share.

pub fn carried(wording: Str) -> Text { "Chen moved {wording}, Diaz seconded. Carried 4-1." }

pub const vote = carried("approval")

// The row that `vote` gives an item.
pub fn approved(number: Str) -> Text { "{number} Approved, Chen / Diaz, 4–1" }

// For a meeting with one member away.
pub const passed = "Chen moved approval, Diaz seconded. Carried 4-0."

// The roof is item 3 on the short agenda, and item 4 on the other two.
pub const moved = "Item 3. Chen moved approval, Diaz seconded."
pub const roof = "Item 4. Lind moved approval, Ford seconded."

// The rest are whole meetings on the short agenda, the first without its fence.
pub const usual_notes = """
  Absent: Moss.
  Consent calendar. Chen moved approval, Diaz seconded. Carried 4-0.
  Item 3. Lind moved approval, Ford seconded. Carried 3-1 (Diaz no).
  """

pub const thin_meeting = """
  Absent: Moss.
  Ford left 7:40.
  Item 3. Lind recused. Chen moved approval, Diaz seconded. Carried 2-0.
  Item 4. Chen moved approval, Diaz seconded. Carried 3-0.
  """
