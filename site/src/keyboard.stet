// What the keys do.
import widgets/shortcuts { Command, Keys }
import ./exercise { Way }
import ./gesture { Gesture }
import ./pointer
import ./scale
import ./school
import ./studio
import ./voice { Effort, Vowel }

pub type Action = vowel(Vowel) | effort(Effort) | listen | new_call | move_call(Way) | play_back

// The vowels lie under the left hand, from the highest cliff to the lowest.
pub table vowel_key(vowel: Vowel) -> Keys {
  :ah => "a"
  :oh => "s"
  :ay => "d"
  :oo => "f"
  :ee => "g"
}

pub table effort_key(effort: Effort) -> Keys {
  :soft => "1"
  :easy => "2"
  :belt => "3"
}

pub const commands: List<Command<Action>> = Vowel.all.map(vowel => Command {
  id: Action.vowel(vowel),
  label: "Sing “{vowel.name}”",
  keys: vowel_key(vowel),
})
  + Effort.all.map(effort => Command {
    id: Action.effort(effort),
    label: "Effort: {effort.name}",
    keys: effort_key(effort),
  })
  + [
    Command { id: Action.listen, label: "Listen to the call", keys: "l" },
    Command { id: Action.new_call, label: "New call", keys: "n" },
    Command { id: Action.move_call(:lower), label: "Move the call lower", keys: "j" },
    Command { id: Action.move_call(:higher), label: "Move the call higher", keys: "k" },
    Command { id: Action.play_back, label: "Hear mine, fast", keys: "m" },
  ]

var listener = shortcuts.Listener()

// Space sings while the stage has the pointer or the focus. Otherwise it presses buttons as usual.
var is_stage_focused = false

pub fn set_stage_focused(is_so: Bool) { @is_stage_focused = is_so }

fn act(event: KeyEvent, gesture: Gesture) { studio.act(:keyboard, event.time_stamp, gesture) }

pub fn press(event: KeyEvent) {
  is_on_stage = pointer.was_on_stage(event.time_stamp) or @is_stage_focused
  if event.key == " " and (is_on_stage or studio.is_singing) {
    event.prevent_default()
    if is_on_stage and not event.repeat { act(event, :press) }
  } else if not event.repeat and @listener.press(as_marked(event), commands) is some(action) {
    run(event, action)
  }
}

// A key counts as the letter or digit that's printed on it, whatever it types. Shift is often down
// for a leap, a French keyboard's digits type signs, and a Russian one's letters aren't Latin.
fn as_marked(event: KeyEvent) -> KeyEvent {
  is_digit = event.key.to_int() is not none
  is_ascii = event.key.size == event.key.char_count()
  key: Text = if not is_digit and event.code.strip_prefix("Digit") is some(digit) {
    digit
  } else if not is_ascii and event.code.strip_prefix("Key") is some(letter) {
    letter
  } else {
    event.key
  }

  KeyEvent { ..event, key, shift: false }
}

pub fn release(event: KeyEvent) {
  if event.key != " " { return }
  if studio.is_singing { event.prevent_default() }
  act(event, :let_go)
}

// A slip of the finger mustn't throw away a breath, so only the voice's keys work during one.
// The same goes for a song.
fn run(event: KeyEvent, chosen: Action) {
  is_free = not studio.is_singing and not studio.is_in_song
  match chosen {
    :vowel(vowel) => act(event, :steer(:vowel(vowel)))
    :effort(effort) => act(event, :steer(:effort(effort)))
    :listen if is_free => school.listen()
    :new_call if is_free => school.choose_another_call()
    :move_call(way) => school.move_call(way)
    :play_back if is_free => studio.play_back()
    else => return
  }
}

// The arrows stand in for the pointer. With Shift they leap a sixth, as yodelers like to.
pub fn press_on_stage(event: KeyEvent) {
  if event.ctrl or event.meta or event.alt { return }
  rise = if event.shift { 5 * scale.step } else { scale.step }
  (up, right) = match event.key {
    "ArrowUp" => (rise, 0)
    "ArrowDown" => (-rise, 0)
    "ArrowRight" => (0, 50)
    "ArrowLeft" => (0, -50)
    else => return
  }

  act(event, :steer(:nudge(up, right)))
  event.prevent_default()
}
