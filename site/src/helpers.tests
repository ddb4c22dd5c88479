import ./breath { Breath, Millis }
import ./scale { Pitch }
import ./phrase { Break, Note, Phrase }
import ./voice { Pose, Register }

// A breath on "oh" that holds each pitch for the time beside it.
pub fn breath_of(holds: [(Pitch, Millis)]) -> Breath {
  var sung = Breath(Pose { pitch: holds[0].0 }, 0)
  for (pitch, ms) in holds {
    sung.steer(Pose { pitch }, 0)
    sung.hold(ms)
  }

  sung
}

// Reads a phrase such as "300 ^ 1000 v 300", where ^ is a break into head and v is one into chest.
pub fn written(text: Str) -> Phrase {
  var phrase = Phrase {}
  var register = Register.chest
  for word in text.words() {
    if word.to_int() is some(pitch) {
      phrase.notes.push(Note { pitch, register })
    } else {
      register = if word == "^" { :head } else { :chest }
      phrase.breaks.push(Break { into: register, notes_before: phrase.notes.size })
    }
  }

  phrase
}
