// The six lessons, and how each makes up its calls.
import ./call { Call }
import ./scale { Tone }
import ./voice { Effort, Pose, Vowel }

pub table Lesson | title: Str {
  crack          | "First crack"
  back           | "There and back"
  ledge          | "The ledge"
  vowels         | "Yo-hee"
  effort         | "Belt and hush"
  summit         | "The summit"
}

pub table Lesson.teaching(self) -> Str {
  :crack  => "Below the cliff you sing in chest voice. Leap over its top and the voice cracks into head. That crack is the yodel, so don't hide it!"
  :back   => "Coming down, head voice hangs on. It only cracks back into chest once you drop below the foot of the cliff."
  :ledge  => "On the cliff itself, you keep the voice you came with. Here the same note is sung twice: in chest on the way up, and in head on the way down."
  :vowels => "These leaps are too small to clear the cliff, so move the cliff! Switch to “ee” or “oo” as you leap, and it drops from under you."
  :effort => "Belt, and the cliff rises, so that chest voice climbs higher. Sing softly, and it shrinks, so that even a small leap cracks."
  :summit => "Now a real yodel. Change the vowel as you leap, and land every crack. Take your time: I don't count the seconds."
}

// A few notes that belong together. A call is made by choosing one for each of its parts.
type Figure = List<Pose>

fn on(vowel: Vowel, tones: [Tone], effort: Effort = :easy) -> Figure {
  tones.map(tone => Pose { pitch: tone.pitch(), vowel, effort })
}

fn oh(tones: [Tone], effort: Effort = :easy) -> Figure { on(:oh, tones, effort: effort) }

fn parts(lesson: Lesson) -> List<List<Figure>> {
  match lesson {
    :crack => [
      [oh([:c4, :e4]), oh([:g3, :e4]), oh([:e4, :c4]), oh([:g3, :c4])],
      [oh([:c5]), oh([:e5]), oh([:e5, :c5])],
    ]
    :back => [
      [oh([:c4]), oh([:e4]), oh([:c4, :e4])],
      [oh([:c5, :e4]), oh([:e5, :c5, :e4]), oh([:b4, :d4]), oh([:c5, :d4, :b4])],
      [oh([:c4])],
    ]
    :ledge => [
      [oh([:c4]), oh([:e4])],
      [oh([:g4, :c5, :g4]), oh([:g4, :e5, :g4]), oh([:a4, :c5, :a4]), oh([:f4, :d5, :f4])],
      [oh([:c4]), oh([:e4, :c4])],
    ]
    :vowels => [
      [oh([:c4]), oh([:e4]), oh([:c4, :e4])],
      [on(:ee, [:g4]), on(:ee, [:a4]), on(:oo, [:a4])],
      [oh([:e4]), oh([:d4])],
      [on(:ee, [:g4]), on(:oo, [:g4]), on(:ee, [:g4]) + oh([:c4])],
    ]
    :effort => [
      [oh([:e4, :c5], effort: :belt), oh([:c4, :g4, :c5], effort: :belt)],
      [oh([:e5], effort: :belt), oh([:g5], effort: :belt)],
      [
        oh([:c4, :g4], effort: :soft),
        oh([:d4, :g4], effort: :soft),
        oh([:c4, :a4, :g4], effort: :soft),
      ],
    ]
    :summit => [
      [oh([:c4]) + on(:ay, [:e4]), oh([:g3]) + on(:ay, [:e4]), oh([:e4]) + on(:ah, [:g4])],
      [on(:ee, [:c5]) + on(:oo, [:g4]), on(:ee, [:e5]) + on(:oo, [:c5]), on(:ee, [:a4])],
      [
        on(:ah, [:f4]) + on(:ee, [:d5]),
        oh([:d4]) + on(:ee, [:g4]),
        on(:ah, [:f4]) + on(:oo, [:b4]),
      ],
      [oh([:e4]) + on(:oo, [:c5]), on(:ah, [:e4]) + on(:ee, [:g4]), oh([:c4])],
    ]
  }
}

// How many different calls the lesson has.
pub fn Lesson.call_count(self) -> Int {
  var count = 1
  for figures in parts(self) { count *= figures.size }
  count
}

// Each digit of the number chooses the figure for one part, so any number gives a call.
pub fn Lesson.call(self, number: Size) -> Call {
  // A Pitch can't be outside the singer's range, so it's enough that this never panics.
  claim never panics

  var poses = List<Pose>()
  var digits = number
  for figures in parts(self) {
    poses.extend(figures[digits % figures.size])
    digits /= figures.size
  }

  Call(poses)
}

pub fn Lesson.next(self) -> Lesson? { Lesson.all.get(Int(self) + 1) }
