import ./controls { Controls }
import ./speaker
import ./stage { Stage }

fn press_key(event: KeyEvent) {
  if event.ctrl or event.meta or event.alt { return }
  speaker.wake()
  controls.press_key(event.code)
}

view Page() {
  <div
    class="page"
    on.keydown={press_key(event)}
    on.pointerdown={if not event.touch { speaker.wake() }}
    on.pointerup={speaker.wake()}
  >
    <header>
      <h1>"Learning to " <em>"Yodel"</em></h1>
      if speaker.is_unavailable {
        <p class="badge warning" role="alert">"This browser won't play sound here"</p>
      }
    </header>
    <main>
      <Stage/>
      <Controls/>
    </main>
  </div>
}
