// All that the player has done in a song, in the order that they did it.
//
// After a stall, a browser reports each hand's gestures in order, but may put one hand's ahead of
// another's, and a frame ahead of both. So a song is worked out from when each gesture was made,
// and a frame only looks at it.
import ./gesture { Gesture, Hand, Stance }
import ./pace { Pace, lines_in_song }
import ./performance { Performance }
import ./songs { Song }

// Even with no stall, a gesture may come a few frames late. That mustn't cost a whole replay.
const usual_delay_ms = 100

// A gesture, and when it was made, from the band's first beat.
pub data Input { ms: Int, by: Hand, gesture: Gesture }

// Within one millisecond the pointers go first, so that Space starts on the note that's pointed at.
fn Input.is_before(self, other: Input) -> Bool {
  if @ms != other.ms { return @ms < other.ms }
  :pointer(id) = @by else return false
  :pointer(other_id) = other.by else return true
  id < other_id
}

// The song and the singer at one moment.
pub data Scene { performance: Performance, stance: Stance }

fn Scene.advance(edit self, to_ms: Int) {
  from_ms = @performance.ms
  @performance.advance(to_ms)
  if @performance.singing is none { @stance.holder = none }
  for index in 0..lines_in_song {
    if from_ms < @performance.pace.turn_start(index) <= @performance.ms {
      @stance.shape_mouth(@performance.song.line(index).first_pose())
    }
  }
}

fn Scene.play(edit self, input: Input) {
  @advance(input.ms)
  match input.gesture {
    :steer(change) => {
      @stance.steer(input.by, change)
      @performance.steer(@stance.pose, @stance.across)
    }
    :press => if @performance.press(@stance.pose, @stance.across) { @stance.holder = input.by }
    :let_go | :hush => if @stance.ends_breath(input.by, input.gesture) {
      @performance.release()
      @stance.holder = none
    }
  }
}

fn after_input(take scene: Scene, input: Input) -> Scene {
  scene.play(input)
  scene
}

fn after_waiting(take scene: Scene, until_ms: Int) -> Scene {
  scene.advance(until_ms)
  scene
}

spec fn replayed(start: Scene, inputs: [Input]) -> Scene {
  last = inputs.size - 1
  if last < 0 { start } else { after_input(replayed(start, inputs[..last]), inputs[last]) }
}

// The inputs with one more, which goes ahead of just those that were made after it.
spec fn merged(inputs: [Input], input: Input) -> [Input] {
  last = inputs.size - 1
  if last < 0 or not input.is_before(inputs[last]) { return inputs + [input] }
  merged(inputs[..last], input) + [inputs[last]]
}

// `settled` saves playing the first `played` inputs again for each frame.
pub type Recording { start: Scene, inputs: List<Input> = [], played: Size = 0, settled: Scene }
  claim every i in 1..@inputs.size { @inputs[i - 1].ms <= @inputs[i].ms }
  claim @played <= @inputs.size and @settled == replayed(@start, @inputs[..@played])

pub fn Recording.new(song: Song, pace: Pace, stance: Stance) -> Recording {
  start = Scene { performance: Performance(song, pace), stance }
  Recording { start, settled: start }
}

pub fn Recording.add(edit self, input: Input) {
  claim @inputs == merged(old @inputs, input) and @start == old @start

  var at = @inputs.size
  while at > 0 and input.is_before(@inputs[at - 1]) { at -= 1 }
  proof merging_inserts(@inputs, input, at)
  @inputs.insert(at, input)
  if at < @played {
    @played = 0
    @settled = @start
  }
}

proof fn merging_inserts(inputs: [Input], input: Input, at: Size) {
  require at <= inputs.size and (at == 0 or not input.is_before(inputs[at - 1]))
  require every i in at..inputs.size { input.is_before(inputs[i]) }
  claim merged(inputs, input) == inputs[..at] + [input] + inputs[at..]

  if at < inputs.size { merging_inserts(inputs[..inputs.size - 1], input, at) }
}

// How things stand at this time, or after the last input if that's later.
pub fn Recording.scene_at(edit self, ms: Int) -> Scene {
  // It follows from the inputs alone, and not from when they came or which frames were drawn.
  claim result == after_waiting(replayed(@start, @inputs), ms)
  claim @inputs == old @inputs and @start == old @start

  while @played < @inputs.size and @inputs[@played].ms < ms - usual_delay_ms {
    @settled.play(@inputs[@played])
    @played += 1
  }

  var scene = @settled
  for at in @played..@inputs.size {
    invariant scene == replayed(@start, @inputs[..at])

    scene.play(@inputs[at])
  }

  after_waiting(scene, ms)
}

// Two inputs may come in either order, unless one hand made them both in the same millisecond.
pub proof fn the_order_of_arrival_changes_nothing(inputs: [Input], one: Input, other: Input) {
  require one.ms != other.ms or one.by != other.by
  claim merged(merged(inputs, one), other) == merged(merged(inputs, other), one)

  if inputs.size > 0 {
    the_order_of_arrival_changes_nothing(inputs[..inputs.size - 1], one, other)
  }
}
