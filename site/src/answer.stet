// Hears a breath and judges it as the answer to a call. The claims here join those about the voice,
// the hearing and the judge, and speak only of what was sung.
import ./breath { Breath, Frame, flips_in }
import ./call { Call }
import ./judge { Verdict, judge, stars }
import ./listener { Sound, breaks_in, is_in_tune, ms_held, notes_in, tone_of }
import ./phrase { Note, breaks_between, hear }
import ./scale { nearest_tone }

part proofs/answer

// Each syllable sounds different from the one before it.
spec fn is_clear(call: Call) -> Bool {
  every i in 1..call.syllables.size {
    call.syllables[i].pose.pitch != call.syllables[i - 1].pose.pitch
      or call.syllables[i].register != call.syllables[i - 1].register
  }
}

// It takes each of the call's poses in turn, and holds it for a fifth of a second or more.
spec fn sings_back(sung: Breath, call: Call) -> Bool {
  sung.frames.size == call.syllables.size and every i in 0..sung.frames.size {
    sung.frames[i].singer.pose == call.syllables[i].pose
      and sung.frames[i].end - sung.frames[i].start >= 200
  }
}

pub fn judge_answer(call: Call, sung: Breath) -> Verdict {
  claim never panics

  // Whoever does just what the call asks gets its cracks, and full marks.
  claim if is_clear(call) and sings_back(sung, call) { result.score() == 100 }

  // Full marks take a real flip of the voice for each of the call's breaks, and no other.
  claim if result.score() == 100 {
    sung.flips().map(flip => flip.singer.register)
      == call.phrase().breaks.map(wanted => wanted.into)
  }

  // Holding steady earns no star, if the call has a break.
  claim if (every frame in sung.frames { frame.singer.pose == sung.frames[0].singer.pose })
      and not call.phrase().breaks.is_empty() {
    stars(result.score()) == 0
  }

  wanted = call.phrase()
  heard = hear(sung)
  proof is_heard_as_the_call(call, sung, wanted, heard)
  proof steady_has_no_flips(sung.frames)
  judge(wanted, heard)
}
