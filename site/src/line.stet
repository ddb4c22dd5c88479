// A line of a song: a call whose notes each last some whole beats, in three bars of three.
import ./breath { Breath }
import ./call { Call, Span, travel }
import ./pace { Pace, beats_in_line }
import ./scale
import ./voice { Pose }

// On the stage, a line's beats are evenly spaced from this far across.
const first_beat_across = 80
const beat_width = 100

// This parts one note from the next.
const gap_width = 16

pub type Beats = Int where 1 <= it <= beats_in_line

pub type Line { pub readonly call: Call, pub readonly beats: List<Beats> }
  claim @beats.size == @call.syllables.size and @beats.sum() == beats_in_line
  claim 5 <= @beats.size <= 8 and not @call.phrase().breaks.is_empty()

pub fn Line.new(notes: [(Pose, Beats)]) -> Line {
  require 5 <= notes.size <= 8 and notes.all(note => note.0.pitch % scale.step == 0)
  require notes.map(note => note.1).sum() == beats_in_line

  tune = Call(notes.map(note => note.0))
  if not tune.has_crack() { panic("a line needs a crack") }
  Line { call: tune, beats: notes.map(note => note.1) }
}

pub fn Line.first_pose(self) -> Pose { @call.syllables[0].pose }

// How many of the line's beats go by before this note is due.
pub fn Line.beats_before(self, index: Size) -> Int { @beats[..index].sum() }

// How far across the stage the music has got, this long after the line's first beat.
pub fn across_at(ms: Int, pace: Pace) -> Int { first_beat_across + beat_width * ms / pace.beat_ms }

// A note begins where its beat falls, so a longer one is wider.
pub fn Line.spans(self) -> List<Span> {
  List.filled_by(@beats.size, index => {
    from = first_beat_across + beat_width * @beats_before(index)
    Span { from, to: from + beat_width * @beats[index] - gap_width }
  })
}

// The line as the teacher sings it. She glides at the end of a note, to land on the next one's
// beat.
pub fn Line.sung(self, pace: Pace) -> Breath {
  var sung = Breath(@first_pose(), first_beat_across)
  for index, syllable in @call.syllables {
    end = @beats_before(index + 1) * pace.beat_ms
    next = @call.syllables.get(index + 1)
    held_until = if next is none { end } else { end - call.glide_ms }
    travel(edit sung, syllable.pose, across_at(held_until, pace), held_until - sung.ms())
    if next is some(to) {
      travel(edit sung, to.pose, across_at(end, pace), call.glide_ms)
    }
  }

  sung
}
