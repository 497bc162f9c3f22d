// Tells a number that counts something from a section's.
import ./numbers { after_number }
import ./prose

// What follows a number that counts something, as in "under section 104, 30 days after".
const units: List<Text> = [
  "%", ",000", "percent", "per cent", "per centum", "dollars", "cents", "hours", "days", "weeks",
  "months", "years", "business days", "working days", "calendar days", "calendar months",
  "calendar years",
]

// Whether the number that begins here has a unit.
pub fn is_quantity(text: Str, at: Int) -> Bool {
  end = after_number(text, at) else return false
  text[at..end].bytes.all(byte => byte.is_digit())
    and units.any(unit => prose.after_words(text, end, unit) is not none)
}
