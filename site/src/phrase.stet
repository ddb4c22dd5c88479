// What a listener makes of some singing: the notes that were held, and the breaks between them.
must not panic

import ./breath { Breath, Frame, Millis, flips_in }
import ./scale { Pitch, Tone, nearest_tone }
import ./voice { Register }

// Anything shorter is a glide passing through.
pub const shortest_note_ms = 200

pub data Note { pitch: Pitch, register: Register }

// `notes_before` says where the break falls, so 1 is between the first note and the second.
pub data Break { into: Register, notes_before: Size }

pub data Phrase { notes: List<Note> = [], breaks: List<Break> = [] }

// The breaks in some notes that are sung one straight after another.
pub spec fn breaks_between(notes: [Note]) -> [Break] {
  last = notes.size - 1
  if last < 1 { return [] }
  earlier = breaks_between(notes[..last])
  if notes[last].register == notes[last - 1].register { return earlier }
  earlier + [Break { into: notes[last].register, notes_before: last }]
}

// Time spent near one tone, in one register. `drift` sums each frame's distance from the tone times
// its length.
data Stay { tone: Tone, register: Register, ms: Int = 0, drift: Int = 0 }

// The register that the voice goes into, at each change.
spec fn turns_in(stays: [Stay]) -> [Register] {
  last = stays.size - 1
  if last < 1 { return [] }
  earlier = turns_in(stays[..last])
  if stays[last].register == stays[last - 1].register { return earlier }
  earlier + [stays[last].register]
}

// Its average pitch is in range, and nearest to its tone.
spec fn is_near_tone(stay: Stay) -> Bool {
  stay.ms >= 0
    and (if stay.tone == :g3 { 0 } else { -50 * stay.ms }) <= stay.drift
    and stay.drift <= (if stay.tone == :g5 { 0 } else { 49 * stay.ms })
}

proof fn drift_stays_near(pitch: Pitch, ms: Millis) {
  spec tone = nearest_tone(pitch)
  claim is_near_tone(Stay { tone, register: :chest, ms, drift: ms * (pitch - tone.pitch()) })
}

fn stays_in(breath: Breath) -> List<Stay> {
  claim result.size > 0 and result[0].register == breath.frames[0].singer.register
  claim turns_in(result) == flips_in(breath.frames).map(flip => flip.singer.register)
  claim every stay in result { is_near_tone(stay) }
  claim result.sum(stay => stay.ms) == breath.ms()

  var stays = List<Stay>()
  for at, frame in breath.frames {
    invariant (stays.size == 0) == (at == 0)
    invariant if at > 0 {
      stays[0].register == breath.frames[0].singer.register
        and stays[stays.size - 1].register == breath.frames[at - 1].singer.register
    }

    invariant turns_in(stays) == flips_in(breath.frames[..at]).map(flip => flip.singer.register)
    invariant stays.sum(stay => stay.ms) == if at == 0 { 0 } else { breath.frames[at - 1].end }
    invariant every stay in stays {
      is_near_tone(stay) and stay.ms <= stays.sum(each_stay => each_stay.ms)
    }

    (pitch, register) = (frame.singer.pose.pitch, frame.singer.register)
    tone = nearest_tone(pitch)
    is_same = stays.last() is some(last) and last.tone == tone and last.register == register
    if not is_same { stays.push(Stay { tone, register }) }

    edit stay = stays[stays.size - 1]
    stay.ms += frame.end - frame.start
    stay.drift += (frame.end - frame.start) * (pitch - tone.pitch())
    proof drift_stays_near(pitch, frame.end - frame.start)
  }

  stays
}

pub fn hear(breath: Breath) -> Phrase {
  // Every flip is heard as one break that goes the same way, in turn, and nothing else is.
  claim result.breaks.map(heard => heard.into)
    == flips_in(breath.frames).map(flip => flip.singer.register)
  claim every heard in result.breaks { heard.notes_before <= result.notes.size }
  claim result.notes.size * shortest_note_ms <= breath.ms()

  var held = List<Stay>()
  var breaks = List<Break>()
  var register = breath.frames[0].singer.register
  stays = stays_in(breath)
  for at, stay in stays {
    invariant register == stays[max(at - 1, 0)].register
    invariant breaks.map(heard => heard.into) == turns_in(stays[..at])
    invariant every heard in breaks { heard.notes_before <= held.size }
    invariant every note in held { is_near_tone(note) and note.ms >= shortest_note_ms }
    invariant held.size * shortest_note_ms
      <= held.sum(note => note.ms)
      <= stays[..at].sum(each_stay => each_stay.ms)

    if stay.register != register {
      breaks.push(Break { into: stay.register, notes_before: held.size })
    }

    register = stay.register
    if stay.ms < shortest_note_ms { continue }

    // A note that wobbles away and comes back is still one note, unless the voice broke.
    has_broken = breaks.last()?.notes_before == held.size
    if not has_broken and held.last()?.tone == stay.tone {
      held[held.size - 1].ms += stay.ms
      held[held.size - 1].drift += stay.drift
    } else {
      held.push(stay)
    }
  }

  Phrase { notes: held.map(note_of), breaks }
}

fn note_of(stay: Stay) -> Note {
  proved require stay.ms > 0 and is_near_tone(stay)
  claim nearest_tone(result.pitch) == stay.tone

  Note { pitch: stay.tone.pitch() + stay.drift / stay.ms, register: stay.register }
}
