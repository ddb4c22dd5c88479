// The buttons for vowel and effort.
import ./faces { Mouth }
import ./gesture { Change }
import ./keyboard { effort_key, vowel_key }
import ./pointer
import ./studio
import ./voice { Effort, Vowel }

pub view Controls() {
  <div id="controls" class="controls">
    <div class="keys vowels" role="group" aria-label="Vowel">
      <p><b>"Vowel"</b>" moves the cliff: open is high, closed is low"</p>
      for vowel in Vowel.all {
        <Key
          name={vowel.name}
          cap={vowel_key(vowel)}
          is_on={studio.singer.pose.vowel == vowel}
          change={:vowel(vowel)}
        >
          <svg class="lips" viewBox="-12 -2 24 24" aria-hidden="true"><Mouth vowel={vowel}/></svg>
        </Key>
      }
    </div>
    <div class="keys efforts" role="group" aria-label="Effort">
      <p><b>"Effort"</b>" makes it higher and taller"</p>
      for effort in Effort.all {
        <Key
          name={effort.name}
          cap={effort_key(effort)}
          is_on={studio.singer.pose.effort == effort}
          change={:effort(effort)}
        >
          <span class="loudness {effort.name}"></span>
        </Key>
      }
    </div>
  </div>
}

// A browser sends no click for a second finger, so this also answers to the press itself. In a song
// only the press counts, or a button that was let go late would undo the opening of a turn.
view Key(name: Str, cap: Str, is_on: Bool, change: Change, children: view()) {
  fn click(event: PointerEvent) {
    // A click that's made by Enter, Space or a screen reader has no count, and no press before it.
    had_press = event.click_count > 0
    if had_press and studio.was_in_song(event.time_stamp) { return }
    pointer.act(event, :steer(change))
  }

  <button
    aria-label={name}
    aria-pressed={is_on}
    aria-keyshortcuts={cap}
    on.pointerdown={pointer.act(event, :steer(change))}
    on.click={click(event)}
  >
    children()
    <span>{name}</span>
    <kbd>{cap.upper_ascii()}</kbd>
  </button>
}
