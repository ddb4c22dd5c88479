// How the stays that `hear_in_time` works with stand to the frames that listener.stet speaks of.
part of phrase

// The register that the voice goes into, at each change.
spec fn turns_in(stays: [Stay]) -> [Register] {
  last = stays.size - 1
  if last < 1 { return [] }
  earlier = turns_in(stays[..last])
  if stays[last].register == stays[last - 1].register { return earlier }
  earlier + [stays[last].register]
}

spec fn notes_of(stays: [Stay]) -> [Sound] {
  last = stays.size - 1
  if last < 0 { return [] }
  earlier = notes_of(stays[..last])
  stay = stays[last]
  now = Sound { tone: stay.tone, register: stay.register, flips_before: turns_in(stays).size }
  if stay.ms < shortest_note_ms or earlier.last() == now { earlier } else { earlier + [now] }
}

spec fn starts_of(stays: [Stay]) -> [Int] {
  last = stays.size - 1
  if last < 0 { return [] }
  earlier = starts_of(stays[..last])
  if notes_of(stays).size == notes_of(stays[..last]).size { return earlier }
  earlier + [Int(stays[last].start)]
}

spec fn breaks_of(stays: [Stay]) -> [(Register, Int)] {
  last = stays.size - 1
  if last < 1 { return [] }
  earlier = breaks_of(stays[..last])
  if stays[last].register == stays[last - 1].register { return earlier }
  earlier + [(stays[last].register, notes_of(stays[..last]).size)]
}

spec fn sums_up(stays: [Stay], frames: [Frame]) -> Bool {
  (stays.size == 0) == (frames.size == 0)
    and turns_in(stays) == flips_in(frames).map(flip => flip.singer.register)
    and notes_of(stays) == notes_in(frames)
    and starts_of(stays) == starts_in(frames)
    and breaks_of(stays) == breaks_in(frames)
    and if stays.last() is some(stay) and frames.last() is some(frame) {
      stays[0].register == frames[0].singer.register
        and stay.tone == tone_of(frame)
        and stay.register == frame.singer.register
        and stay.ms == ms_held(frames)
        and stay.start + stay.ms == frame.end
    }
}

// Its average pitch is in range, and nearest to its tone.
spec fn is_near_tone(stay: Stay) -> Bool {
  stay.ms >= 0
    and (if stay.tone == :g3 { 0 } else { -50 * stay.ms }) <= stay.drift
    and stay.drift <= (if stay.tone == :g5 { 0 } else { 49 * stay.ms })
}

proof fn drift_stays_near(pitch: Pitch, ms: Millis) {
  spec tone = nearest_tone(pitch)
  claim is_near_tone(Stay {
    tone,
    register: :chest,
    start: 0,
    ms,
    drift: ms * (pitch - tone.pitch()),
  })
}

spec fn has_no_drift(stays: [Stay]) -> Bool {
  every stay in stays { stay.drift == 0 }
}

spec fn total_ms(stays: [Stay]) -> Int { stays.sum(stay => stay.ms) }

spec fn keeps_time(stays: [Stay], frames: [Frame]) -> Bool {
  total_ms(stays) == (frames.last()?.end else 0)
    and every stay in stays { is_near_tone(stay) and stay.ms <= total_ms(stays) }
}

// What `hear_in_time` has made of these stays so far.
spec fn has_heard(stays: [Stay], held: [Stay], breaks: [Break]) -> Bool {
  notes = notes_of(stays)
  breaks.map(heard => heard.into) == turns_in(stays)
    and breaks.map(heard => (heard.into, Int(heard.notes_before))) == breaks_of(stays)
    and (every heard in breaks { heard.notes_before <= held.size })
    and held.size == notes.size
    and held.map(note => Int(note.start)) == starts_of(stays)
    and (every i in 0..held.size {
      held[i].tone == notes[i].tone and held[i].register == notes[i].register
    })
    and if notes.last() is some(latest) {
      latest.flips_before <= breaks.size
        and (latest.flips_before < breaks.size) == (breaks.last()?.notes_before == held.size)
        and if latest.flips_before == breaks.size { latest.register == stays.last()?.register }
    }
}

spec fn were_held(held: [Stay], stays: [Stay]) -> Bool {
  held.size * shortest_note_ms <= total_ms(held) <= total_ms(stays)
    and every note in held { is_near_tone(note) and note.ms >= shortest_note_ms }
}
