import widgets/tabs
import ./bests
import ./controls { Controls }
import ./help { Help }
import ./keyboard
import ./panel { Panel }
import ./places
import ./report { Stars }
import ./speaker
import ./stage { Stage }

fn press_key(event: KeyEvent) {
  speaker.wake()
  keyboard.press(event)
}

view Page() {
  <div
    class="page"
    role="presentation"
    on.keydown={press_key(event)}
    on.keyup={keyboard.release(event)}
    on.pointerdown={if not event.touch { speaker.wake() }}
    on.click={speaker.wake()}
    on.pointerup={speaker.wake()}
  >
    <header>
      <h1>"Learning to " <em>"Yodel"</em></h1>
      <tabs.Tabs
        id="lessons"
        aria-label="Lessons"
        items={places.in_order}
        selected={places.current}
        on.select={places.go_to(value)}
      >
        view label(place) {
          <span>{place.title()}</span>
          match place {
            :lesson(lesson) => <Stars score={bests.progress.best(lesson)}/>
            :fair => <small>"songs"</small>
            :valley => <small>"free play"</small>
          }
        }
      </tabs.Tabs>
      <Help/>
    </header>
    <main>
      <tabs.Panel id="lessons" class="lesson">
        <Stage/>
        <Controls/>
        <Panel/>
      </tabs.Panel>
    </main>
  </div>
}
