// The teacher's corner, beside the stage.
import icons { Icon }
import ./advice
import ./faces { Face }
import ./judge
import ./report { Report }
import ./school
import ./studio
import ./voice { Pose, Singer }

live speech: Text = if school.verdict is some(verdict) {
  advice.advise(school.call, verdict)
} else if school.was_too_short {
  "Keep holding! The voice only sounds while you press, and each note needs a moment."
} else {
  school.lesson.teaching()
}

pub view Panel() {
  <aside>
    <header>
      <Portrait/>
      <hgroup>
        <p>"Lesson {Int(school.lesson) + 1}, with Resi"</p>
        <h2>{school.lesson.title}</h2>
      </hgroup>
    </header>
    <p class="speech" role="status">{@speech}</p>
    <div class="actions">
      <button class.primary={school.verdict is none} on.click={school.listen()}>
        <Icon name={icons.play}/>"Listen"
      </button>
      <button on.click={school.choose_another_call()}><Icon name={icons.dices}/>"New call"</button>
    </div>
    if school.verdict is some(verdict) {
      <Report call={school.call} verdict={verdict}/>
      if judge.stars(verdict.score()) > 0 and school.lesson.next() is some(next) {
        <button class="primary onward" on.click={school.open(next)}>
          "Next lesson"<Icon name={icons.arrow_right}/>
        </button>
      }
    } else {
      <HowToReply/>
    }
  </aside>
}

view Portrait() {
  live is_singing = studio.performer == :teacher

  <div class="portrait">
    <Face
      singer={if @is_singing { studio.singer } else { Singer(Pose { pitch: 0 }) }}
      is_singing={@is_singing}
      is_teacher
    />
  </div>
}

view HowToReply() {
  <ol class="how">
    <li><b>"Listen"</b>" to Resi's call."</li>
    <li><b>"Press and hold"</b>" on the first note, then trace the rest in one breath."</li>
    <li><b>"Crack"</b>" at each " <Icon name={icons.zap}/> ", and nowhere else."</li>
    <li><b>"Let go,"</b>" and she'll say how it went."</li>
  </ol>
}
