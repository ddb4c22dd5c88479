// Why a breath that sings a call back is heard as that call.
part of answer

proof fn steady_has_no_flips(frames: [Frame]) {
  claim if every i in 1..frames.size {
    frames[i].singer.register == frames[i - 1].singer.register
  } {
    flips_in(frames).is_empty()
  }
}

// Each frame is one of these notes, is long enough to be heard, and differs from the one before.
spec fn are_frames_of(frames: [Frame], notes: [Note]) -> Bool {
  frames.size == notes.size
    and (every i in 0..frames.size {
      tone_of(frames[i]).pitch() == notes[i].pitch
        and frames[i].singer.register == notes[i].register
        and frames[i].end - frames[i].start >= 200
    })
    and every i in 1..notes.size { notes[i] != notes[i - 1] }
}

proof fn each_frame_is_a_note(frames: [Frame], notes: [Note]) {
  require are_frames_of(frames, notes)
  claim notes_in(frames).size == notes.size and every i in 0..notes.size {
    notes_in(frames)[i].tone.pitch() == notes[i].pitch
      and notes_in(frames)[i].register == notes[i].register
  }

  claim breaks_in(frames)
    == breaks_between(notes).map(wanted => (wanted.into, Int(wanted.notes_before)))

  last = frames.size - 1
  if last >= 0 { each_frame_is_a_note(frames[..last], notes[..last]) }
}

proof fn is_heard_as_the_call(
  call: Call,
  sung: Breath,
  wanted: phrase.Phrase,
  heard: phrase.Phrase,
) {
  require wanted == call.phrase() and heard == hear(sung)
  claim if is_clear(call) and sings_back(sung, call) { heard == wanted }

  if is_clear(call) and sings_back(sung, call) {
    prove is_in_tune(sung.frames)
    each_frame_is_a_note(sung.frames, wanted.notes)
  }
}
