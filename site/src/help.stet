// The button that explains the game, and its dialog.
import icons { Icon }
import widgets/dialog
import widgets/shortcuts
import ./keyboard
import ./pointer

pub view Help() {
  var is_open = false

  fn open(event: PointerEvent) {
    pointer.act(event, :hush)
    @is_open = true
  }

  <button class="ghost icon" aria-label="How it works" on.click={open(event)}>
    <Icon name={icons.circle_question_mark}/>
  </button>
  if @is_open {
    <dialog.Dialog class="help" aria-label="How yodeling works" on.close={@is_open = false}>
      <header>
        <h2>"How yodeling works"</h2>
        <button class="ghost icon" aria-label="Close" on.click={@is_open = false}>
          <Icon name={icons.x}/>
        </button>
      </header>
      <Explanation/>
      <shortcuts.Sheet commands={keyboard.commands}/>
    </dialog.Dialog>
  }
}

view Explanation() {
  <p>
    "A voice has two registers: a full, low " <b class="chest">"chest"</b> " and a light, high "
    <b class="head">"head"</b>
    ". Most singers spend years smoothing over the break between them. A yodeler makes music of it."
  </p>
  <p>
    "The cliff is that break. Going up, the voice flips at its top, and coming down, at its foot. "
    "Vowel and effort move the cliff, so they can crack even a note that you're holding."
  </p>
  <p>
    "Half of your score is for the notes, and half for cracking between the right ones. "
    "Vowels aren't judged, and rhythm only at the village fair, where it can cost up to half. "
    "Stars come at 60, 80 and 95."
  </p>
  <p>
    "You can hold "
    <kbd>"Space"</kbd>
    " to sing, in place of the button. With no pointer, tab to the "
    "mountain and steer with the arrows. With " <kbd>"Shift"</kbd> " they leap a sixth."
  </p>
}
