// The colored label that says what became of an item.
import ../rules/outcome { Outcome }

pub fn tone_of(outcome: Outcome?) -> Literal {
  known = outcome else return "tone-open"
  match known.weight {
    :final if known == :approved => "tone-approved"
    :final if known == :resolved => "tone-quiet"
    :final | :setback => "tone-lost"
    :put_off => "tone-later"
    :passing => "tone-quiet"
  }
}

pub view Stamp(outcome: Outcome?, label: Str) {
  <span class="stamp {tone_of(outcome)}">{label}</span>
}
