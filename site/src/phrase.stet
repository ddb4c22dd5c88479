// What a listener makes of some singing: the notes that were held, and the breaks between them.
must not panic

import ./breath { Breath, Frame, Millis, flips_in }
import ./listener { Sound, breaks_in, is_in_tune, ms_held, notes_in, starts_in, tone_of }
import ./scale { Pitch, Tone, nearest_tone }
import ./voice { Register }

part proofs/phrase

// Anything shorter is a glide passing through.
pub const shortest_note_ms = 200

pub data Note { pitch: Pitch, register: Register }

// `notes_before` says where the break falls, so 1 is between the first note and the second.
pub data Break { into: Register, notes_before: Size }

pub type Phrase { pub readonly notes: List<Note> = [], pub readonly breaks: List<Break> = [] }
  // The breaks fall among the notes, and are listed in the order that they came.
  claim every placed in @breaks { placed.notes_before <= @notes.size }
  claim every later in 0..@breaks.size {
    every earlier in 0..later { @breaks[earlier].notes_before <= @breaks[later].notes_before }
  }

pub fn Phrase.new() -> Phrase { Phrase {} }

pub fn Phrase.add_note(edit self, note: Note) { @notes.push(note) }

pub fn Phrase.add_break(edit self, into: Register) {
  @breaks.push(Break { into, notes_before: @notes.size })
}

// The breaks in some notes that are sung one straight after another.
pub spec fn breaks_between(notes: [Note]) -> [Break] {
  claim every placed in result { placed.notes_before < notes.size }

  last = notes.size - 1
  if last < 1 { return [] }
  earlier = breaks_between(notes[..last])
  if notes[last].register == notes[last - 1].register { return earlier }
  earlier + [Break { into: notes[last].register, notes_before: last }]
}

// Time spent near one tone, in one register. `drift` sums each frame's distance from the tone times
// its length.
data Stay { tone: Tone, register: Register, start: Millis, ms: Int = 0, drift: Int = 0 }

fn stays_in(breath: Breath) -> List<Stay> {
  claim sums_up(result, breath.frames) and keeps_time(result, breath.frames)
  claim if is_in_tune(breath.frames) { has_no_drift(result) }

  var stays = List<Stay>()
  for at, frame in breath.frames {
    invariant sums_up(stays, breath.frames[..at]) and keeps_time(stays, breath.frames[..at])
    invariant if is_in_tune(breath.frames) { has_no_drift(stays) }

    (pitch, register) = (frame.singer.pose.pitch, frame.singer.register)
    tone = nearest_tone(pitch)
    is_same = stays.last() is some(last) and last.tone == tone and last.register == register
    if not is_same { stays.push(Stay { tone, register, start: frame.start }) }

    edit stay = stays[stays.size - 1]
    stay.ms += frame.end - frame.start
    stay.drift += (frame.end - frame.start) * (pitch - tone.pitch())
    proof drift_stays_near(pitch, frame.end - frame.start)
  }

  stays
}

// A phrase, and how far into the breath each of its notes started.
pub data Hearing { phrase: Phrase, starts: List<Millis> }

pub fn hear(breath: Breath) -> Phrase {
  // Every flip is heard as one break that goes the same way, in turn, and nothing else is.
  claim result.breaks.map(heard => heard.into)
    == flips_in(breath.frames).map(flip => flip.singer.register)

  // The notes, and the place of each break among them, are the ones that listener.stet describes.
  claim result.notes.map(note => (nearest_tone(note.pitch), note.register))
    == notes_in(breath.frames).map(sound => (sound.tone, sound.register))
  claim result.breaks.map(heard => (heard.into, Int(heard.notes_before)))
    == breaks_in(breath.frames)

  // Singing that's in tune is never heard as out of tune, and quick singing never as many notes.
  claim if is_in_tune(breath.frames) {
    every note in result.notes { note.pitch == nearest_tone(note.pitch).pitch() }
  }

  claim result.notes.size * 200 <= breath.ms()

  hear_in_time(breath).phrase
}

pub fn hear_in_time(breath: Breath) -> Hearing {
  // A note starts when the first hold that made it a note began.
  claim result.starts.size == result.phrase.notes.size
  claim result.starts.map(start => Int(start)) == starts_in(breath.frames)

  stays = stays_in(breath)
  var held = List<Stay>()
  var breaks = List<Break>()
  var register = breath.frames[0].singer.register
  for at, stay in stays {
    invariant register == stays[max(at - 1, 0)].register
    invariant has_heard(stays[..at], held, breaks) and were_held(held, stays[..at])
    invariant if has_no_drift(stays) { has_no_drift(held) }

    if stay.register != register {
      breaks.push(Break { into: stay.register, notes_before: held.size })
    }

    register = stay.register
    if stay.ms < shortest_note_ms { continue }

    // A note that wobbles away and comes back is still one note, unless the voice broke.
    has_broken = breaks.last()?.notes_before == held.size
    if not has_broken and held.last()?.tone == stay.tone {
      held[held.size - 1].ms += stay.ms
      held[held.size - 1].drift += stay.drift
    } else {
      held.push(stay)
    }
  }

  Hearing { phrase: Phrase { notes: held.map(note_of), breaks }, starts: held.map(it => it.start) }
}

fn note_of(stay: Stay) -> Note {
  proved require stay.ms > 0 and is_near_tone(stay)
  claim nearest_tone(result.pitch) == stay.tone

  Note { pitch: stay.tone.pitch() + stay.drift / stay.ms, register: stay.register }
}
