import ./gesture { Change }
import ./scale { Pitch, Tone }
import ./voice { Pose, Vowel }

fn pointing(ms: Int, pitch: Pitch, id: Int = 1) -> Input {
  Input { ms, by: :pointer(id), gesture: :steer(:point(pitch, 0)) }
}

fn key(ms: Int, gesture: Gesture) -> Input { Input { ms, by: :keyboard, gesture } }

fn recorded(song: Song, inputs: [Input]) -> Recording {
  var recording = Recording(song, :walk, Stance {})
  for input in inputs {
    recording.add(input)
    _ = recording.scene_at(input.ms)
  }

  recording
}

test "keys that come after all of the moves, and after the turn's end, count from their times" {
  moves = [(9000, 300), (9600, 500), (10_200, 700), (10_800, 500), (11_400, 700), (12_600, 500)]
  var recording = recorded(:edelweiss, moves.map(((ms, pitch)) => pointing(ms, pitch)))
  expect recording.scene_at(20_000).performance.grades()[0].score() == 0

  recording.add(key(9000, :press))
  recording.add(key(11_400, :steer(:vowel(:ee))))
  recording.add(key(12_600, :steer(:vowel(:oh))))
  recording.add(key(14_400, :let_go))
  expect recording.scene_at(20_000).performance.grades()[0].score() == 100
}

test "a second finger only steers once the first has let go" {
  var recording = recorded(:cowbells, [
    Input { ms: 9000, by: :pointer(1), gesture: :press },
    Input { ms: 9100, by: :pointer(2), gesture: :let_go },
    pointing(9400, 900, id: 2),
  ])

  expect recording.scene_at(9500).stance == Stance { holder: :pointer(1) }
  recording.add(Input { ms: 9300, by: :pointer(1), gesture: :let_go })
  expect recording.scene_at(9500).stance == Stance { pose: Pose { pitch: 900 }, across: 0 }
}

test "a turn opens on its line's vowel and effort, even if nobody looks until it's over" {
  var recording = recorded(:chamois, [key(7199, :steer(:vowel(:ee)))])
  expect recording.scene_at(7199).stance.pose == Pose { pitch: 300, vowel: :ee }
  expect recording.scene_at(each(7200, 17_000)).stance.pose
    == Pose { pitch: 300, vowel: :ah, effort: :belt }
}

type Player = mouse | finger | keys
type Doing = press | let_go | leap(Tone) | vowel(Vowel)
type Tenths = Int where 0 <= it <= 30
data Step { wait: Tenths, by: Player, doing: Doing, delay: Tenths }

test "however late each hand is reported, a song ends just as if none had been" (
  steps: List<Step>,
) {
  var ms = 6500, made = List<(Input, Int)>(), arrivals = [0; 3]
  for step in steps {
    ms += 100 * step.wait
    by: Hand = if step.by == :keys { :keyboard } else { :pointer(Int(step.by)) }
    gesture: Gesture = match step.doing {
      :press => :press
      :let_go => :let_go
      :leap(tone) => :steer(:point(tone.pitch(), 0))
      :vowel(vowel) => :steer(:vowel(vowel))
    }

    arrivals[Int(step.by)] = max(arrivals[Int(step.by)], ms + 200 * step.delay)
    made.push((Input { ms, by, gesture }, arrivals[Int(step.by)]))
  }

  var prompt = recorded(:chamois, made.map(it => it.0))
  var stalled = Recording(:chamois, :walk, Stance {})
  for (input, arrival) in made.sorted_by(it => it.1) {
    _ = stalled.scene_at(arrival)
    stalled.add(input)
  }

  expect stalled.scene_at(59_400) == prompt.scene_at(59_400)
}
