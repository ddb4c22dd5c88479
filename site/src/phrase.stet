// What a listener makes of some singing: the notes that were held, and the breaks between them.
import ./breath { Breath }
import ./scale { Pitch, Tone, nearest_tone }
import ./voice { Register }

// Anything shorter is a glide passing through.
pub const shortest_note_ms = 200

pub data Note { pitch: Pitch, register: Register }

// `notes_before` says where the break falls, so 1 is between the first note and the second.
pub data Break { into: Register, notes_before: Size }

pub data Phrase { notes: List<Note> = [], breaks: List<Break> = [] }

// The breaks in some notes that are sung one straight after another.
pub spec fn breaks_between(notes: [Note]) -> [Break] {
  last = notes.size - 1
  if last < 1 { return [] }
  earlier = breaks_between(notes[..last])
  if notes[last].register == notes[last - 1].register { return earlier }
  earlier + [Break { into: notes[last].register, notes_before: last }]
}

// Time spent near one tone, in one register. `drift` sums each frame's distance from the tone times
// its length.
data Stay { tone: Tone, register: Register, ms: Int = 0, drift: Int = 0 }

fn stays_in(breath: Breath) -> List<Stay> {
  var stays = List<Stay>()
  for frame in breath.frames {
    (pitch, register) = (frame.singer.pose.pitch, frame.singer.register)
    tone = nearest_tone(pitch)
    is_same = stays.last() is some(last) and last.tone == tone and last.register == register
    if not is_same { stays.push(Stay { tone, register }) }

    edit stay = stays[stays.size - 1]
    stay.ms += frame.end - frame.start
    stay.drift += (frame.end - frame.start) * (pitch - tone.pitch())
  }

  stays
}

pub fn hear(breath: Breath) -> Phrase {
  var held = List<Stay>()
  var breaks = List<Break>()
  var register = breath.frames[0].singer.register
  for stay in stays_in(breath) {
    if stay.register != register {
      breaks.push(Break { into: stay.register, notes_before: held.size })
    }

    register = stay.register
    if stay.ms < shortest_note_ms { continue }

    // A note that wobbles away and comes back is still one note, unless the voice broke.
    has_broken = breaks.last()?.notes_before == held.size
    if not has_broken and held.last()?.tone == stay.tone {
      held[held.size - 1].ms += stay.ms
      held[held.size - 1].drift += stay.drift
    } else {
      held.push(stay)
    }
  }

  Phrase { notes: held.map(note_of), breaks }
}

fn note_of(stay: Stay) -> Note {
  Note { pitch: stay.tone.pitch() + stay.drift / stay.ms, register: stay.register }
}
