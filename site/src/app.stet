import widgets/tabs
import ./controls { Controls }
import ./lessons { Lesson }
import ./panel { Panel }
import ./report { Stars }
import ./school
import ./speaker
import ./stage { Stage }

fn press_key(event: KeyEvent) {
  if event.ctrl or event.meta or event.alt { return }
  speaker.wake()
  controls.press_key(event.code)
}

view Page() {
  <div
    class="page"
    on.keydown={press_key(event)}
    on.pointerdown={if not event.touch { speaker.wake() }}
    on.pointerup={speaker.wake()}
  >
    <header>
      <h1>"Learning to " <em>"Yodel"</em></h1>
      <tabs.Tabs
        id="lessons"
        aria-label="Lessons"
        items={Lesson.all}
        selected={school.lesson}
        on.select={school.open(value)}
      >
        view label(lesson) {
          <span>{lesson.title}</span> <Stars score={school.progress.best(lesson)}/>
        }
      </tabs.Tabs>
      if speaker.is_unavailable {
        <p class="badge warning" role="alert">"This browser won't play sound here"</p>
      }
    </header>
    <main>
      <tabs.Panel id="lessons" class="lesson">
        <Stage/>
        <Controls/>
        <Panel/>
      </tabs.Panel>
    </main>
  </div>
}
