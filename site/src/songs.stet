// The three waltzes of the village fair.
import ./conductor { Step }
import ./line { Beats, Line }
import ./pace { LineIndex, Pace, beats_in_bar, lines_in_song }
import ./scale { Tone, nearest_tone }
import ./timing { grade }
import ./voice { Effort, Pose, Vowel }

pub table Song | title: Str {
  cowbells     | "Cowbells"
  edelweiss    | "Edelweiss"
  chamois      | "Chamois"
}

pub table Song.teaching(self) -> Str {
  :cowbells  => "A yodel has rhythm! I sing each line, the mountain counts you in, and you sing it back with the band. This one is all on an easy oh."
  :edelweiss => "Here the same note comes in chest and then in head, so change the vowel as you leap, and keep in step with the band."
  :chamois   => "Belt, hush and leap like a chamois! Each line starts you on its own vowel and effort, and the rest is up to you."
}

// Some tones on one vowel and effort, each with its beats.
fn on(vowel: Vowel, notes: [(Tone, Beats)], effort: Effort = :easy) -> List<(Pose, Beats)> {
  notes.map(((tone, beats)) => (Pose { pitch: tone.pitch(), vowel, effort }, beats))
}

const cowbells: List<Line> = [
  Line(on(:oh, [(:c4, 2), (:e4, 1), (:c5, 2), (:e4, 1), (:c4, 3)])),
  Line(on(:oh, [(:d4, 2), (:f4, 1), (:b4, 2), (:f4, 1), (:d4, 3)])),
  Line(on(:oh, [(:e4, 1), (:g4, 1), (:c5, 1), (:e5, 2), (:c5, 1), (:g4, 2), (:e4, 1)])),
  Line(on(:oh, [(:f4, 2), (:d5, 1), (:b4, 2), (:d4, 1), (:c4, 3)])),
]

// In these two, each line has a tone that's sung in chest and is also cracked into, or a lower one
// that is. No cliff that stands still allows both.
const edelweiss: List<Line> = [
  Line(
    on(:oh, [(:c4, 1), (:e4, 1), (:g4, 1), (:e4, 1)]) + on(:ee, [(:g4, 2)]) + on(:oh, [(:e4, 3)])
  ),
  Line(
    on(:oh, [(:d4, 1), (:f4, 1), (:g4, 1), (:d4, 1)]) + on(:ee, [(:f4, 2)]) + on(:oh, [(:d4, 3)])
  ),
  Line(
    on(:ah, [(:f4, 1), (:a4, 1), (:f4, 1)])
      + on(:oo, [(:a4, 2), (:c5, 1), (:g4, 2)])
      + on(:oh, [(:e4, 1)])
  ),
  Line(on(:oh, [(:g4, 2), (:d4, 1)]) + on(:ee, [(:g4, 2), (:b4, 1), (:c5, 3)])),
]

const chamois: List<Line> = [
  Line(
    on(:ah, [(:g4, 1), (:c5, 2), (:e4, 1)], effort: :belt)
      + on(:ee, [(:c5, 2)], effort: :belt)
      + on(:ah, [(:g4, 3)], effort: :belt)
  ),
  Line(
    on(:ah, [(:f4, 1), (:a4, 1), (:f4, 1)])
      + on(:ah, [(:a4, 2), (:f4, 1), (:d4, 1), (:b4, 2)], effort: :soft)
  ),
  Line(
    on(:ay, [(:c4, 1), (:g4, 1), (:e4, 1)])
      + on(:ee, [(:g4, 1), (:c5, 1), (:e5, 1), (:c5, 2)])
      + on(:oh, [(:e4, 1)])
  ),
  Line(
    on(:oh, [(:d4, 1), (:g4, 2)], effort: :soft)
      + on(:oh, [(:d4, 1), (:b4, 1), (:g4, 1)], effort: :belt)
      + on(:ee, [(:c5, 3)], effort: :belt)
  ),
]

pub fn Song.line(self, index: LineIndex) -> read Line {
  // A Pitch can't be outside the singer's range, so it's enough that this never panics.
  claim never panics

  match self {
    :cowbells => cowbells[index]
    :edelweiss => edelweiss[index]
    :chamois => chamois[index]
  }
}

// The build works this out, by having her sing all twelve lines at each pace.
const is_teacher_perfect: Bool = Song.all.all(song => Pace.all.all(pace => {
  List
    .filled_by(
      lines_in_song,
      index => grade(song.line(index), pace, song.line(index).sung(pace), 0),
    )
    .all(earned => earned.score() == 100)
}))

pub proof fn the_teacher_scores_100_at_every_pace() { claim is_teacher_perfect }

// The song a beat at a time, for the band. Its chords suit the line, whatever the player does sing.
pub fn Song.steps(self) -> List<Step> {
  rest = List.filled(beats_in_bar, Step {})
  var steps = copy rest
  for index in 0..lines_in_song {
    line = @line(index)
    for is_teacher in [true, false] {
      for at, singer in line.call.syllables {
        teacher = if is_teacher { singer } else { none }
        steps.grow_by(line.beats[at], Step { tone: nearest_tone(singer.pose.pitch), teacher })
      }

      steps.extend(rest)
    }
  }

  steps
}
