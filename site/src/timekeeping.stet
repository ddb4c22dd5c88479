// How a reply should be marked for time, said plainly. None of this runs: it's what `timing.grade`
// is proved to agree with, and it shares none of its figures.
import ./line { Line }
import ./phrase { Hearing }

// 100 within a fifth of a beat, falling evenly to 0 at half a beat.
pub spec fn marks_when_off(ms: Int, beat_ms: Int) -> Int {
  if 5 * ms <= beat_ms { return 100 }
  if 2 * ms >= beat_ms { return 0 }
  (500 * beat_ms - 1000 * ms) / (3 * beat_ms)
}

// What was heard of a breath that began `start` ms after the line's first beat.
pub spec data Attempt { line: Line, beat_ms: Int, heard: Hearing, start: Int }

// Halfway between two tones counts as the higher.
pub spec fn Attempt.is_on_tone(self, wanted: Int, sung: Int) -> Bool {
  (some(syllable), some(note)) =
    (@line.call.syllables.get(wanted), @heard.phrase.notes.get(sung)) else return false
  (syllable.pose.pitch + 50) / 100 == (note.pitch + 50) / 100
}

// How long after the beat of the line's note the sung one started.
pub spec fn Attempt.ms_late(self, wanted: Int, sung: Int) -> Int {
  if not 0 <= wanted <= @line.beats.size { return 0 }
  @start + (@heard.starts.get(sung) else 0) - @line.beats[..wanted].sum() * @beat_ms
}

// These marks come from the sung note on the same tone that starts nearest the beat, or are 0 if
// there's none.
pub spec fn Attempt.earns(self, wanted: Int, marks: Int) -> Bool {
  count = @heard.phrase.notes.size
  (marks == 0 and every sung in 0..count { not @is_on_tone(wanted, sung) })
    or any nearest in 0..count {
      @is_nearest(wanted, nearest)
        and marks == marks_when_off(@ms_late(wanted, nearest).abs(), @beat_ms)
    }
}

pub spec fn Attempt.is_nearest(self, wanted: Int, sung: Int) -> Bool {
  @is_on_tone(wanted, sung) and every other in 0..@heard.phrase.notes.size {
    if @is_on_tone(wanted, other) {
      @ms_late(wanted, sung).abs() <= @ms_late(wanted, other).abs()
    }
  }
}

// These two say what's in time without a word about marks.
pub spec fn Attempt.has_in_time(self, wanted: Int) -> Bool {
  any sung in 0..@heard.phrase.notes.size {
    @is_on_tone(wanted, sung) and 5 * @ms_late(wanted, sung).abs() <= @beat_ms
  }
}

pub spec fn Attempt.is_in_time(self) -> Bool {
  every wanted in 0..@line.beats.size { @has_in_time(wanted) }
}
