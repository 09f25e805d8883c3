// The secret that lets someone join a study. It's short enough to read out across a bench.
import clock

// This leaves out the characters that are easily mistaken for others.
const alphabet = "ACDEFHJKLMNPRTUVWXY2346789"

// Twelve characters give 56 bits.
pub fn draw() -> Text {
  var invitation = ""
  for _ in 0..12 {
    invitation.push_char(Char(alphabet[clock.random_id(alphabet.size)]))
  }

  invitation
}

// Reads an invitation however it was typed, or from the end of its link.
pub fn from_typed(typed: Str) -> Text {
  (whole, after_slash) = typed.cut_last('/')
  (after_slash else whole).upper_ascii().replace("-", "").replace(" ", "")
}

expect from_typed(" acde-FHJK lmnp") == "ACDEFHJKLMNP"
expect from_typed("https://app.example/join/ACDEFHJKLMNP") == "ACDEFHJKLMNP"
