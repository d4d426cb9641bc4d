// A short meeting whose consent calendar passes as a whole.
import ./council { top }

pub const outline = """
  1. Roll call
  2. Consent calendar
     a. Minutes
     b. Bills
     c. Tree contract
  3. Library roof
  """

pub const usual_agenda = "{top}\n{outline}"

pub const usual_notes = """
  Absent: Moss.
  Consent calendar. Chen moved approval, Diaz seconded. Carried 4-0.
  Item 3. Lind moved approval, Ford seconded. Carried 3-1 (Diaz no).
  """
