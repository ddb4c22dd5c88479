import ./controls { Controls }
import ./stage { Stage }

fn press_key(event: KeyEvent) {
  if event.ctrl or event.meta or event.alt { return }
  controls.press_key(event.code)
}

view Page() {
  <div class="page" on.keydown={press_key(event)}>
    <header>
      <h1>"Learning to " <em>"Yodel"</em></h1>
    </header>
    <main>
      <Stage/>
      <Controls/>
    </main>
  </div>
}
