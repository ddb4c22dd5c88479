// The teacher's corner, beside the stage.
import icons { Icon }
import ./bandstand { Bandstand }
import ./exercise { Exercise }
import ./faces { Face }
import ./judge
import ./lessons { Lesson }
import ./places
import ./report { Report }
import ./school
import ./studio
import ./valley
import ./voice { Singer, easy_oh }

pub view Panel() {
  <aside>
    <header>
      <Portrait/>
      <hgroup>
        <p>{places.display.heading}</p>
        <h2>{places.current.title()}</h2>
      </hgroup>
    </header>
    <p class="speech" role="status">{places.display.speech}</p>
    match places.current {
      :lesson(lesson) => <InLesson lesson={lesson} exercise={school.exercise}/>
      :fair => <Bandstand/>
      :valley => <InValley/>
    }
  </aside>
}

view Portrait() {
  live is_singing = studio.performer == :teacher

  <div class="portrait">
    <Face
      singer={if @is_singing { studio.singer } else { Singer(easy_oh) }}
      is_singing={@is_singing}
      is_teacher
    />
  </div>
}

view InLesson(lesson: Lesson, exercise: Exercise) {
  <div class="actions">
    <button class.primary={school.marked is none} on.click={school.listen()}>
      <Icon name={icons.play}/>"Listen"
    </button>
    <button on.click={school.choose_another_call()}><Icon name={icons.dices}/>"New call"</button>
  </div>
  <div class="moves">
    <button disabled={not exercise.can_move(:lower)} on.click={school.move_call(:lower)}>
      <Icon name={icons.arrow_down}/>"Lower"
    </button>
    <p role="status">{exercise.caption()}</p>
    <button disabled={not exercise.can_move(:higher)} on.click={school.move_call(:higher)}>
      <Icon name={icons.arrow_up}/>"Higher"
    </button>
  </div>
  if school.marked is some(verdict) {
    <Report call={exercise.call} verdict={verdict} is_practice={exercise.is_moved()}/>
    <div class="actions">
      <Encore/>
      if judge.stars(verdict.score()) > 0 {
        <button class="primary" on.click={places.go_on_from(lesson)}>
          if lesson.next() is none { "To the fair" } else { "Next lesson" }
          <Icon name={icons.arrow_right}/>
        </button>
      }
    </div>
    <p class="tip">"To try this call again, just sing."</p>
  } else {
    <ol class="how">
      <li><b>"Listen"</b>" to Resi's call."</li>
      <li><b>"Press and hold"</b>" on the first note, then trace the rest in one breath."</li>
      if exercise.call.needs_keys() {
        <li><b>"Switch"</b>" vowel or effort as you leap, with your other hand."</li>
      }
      <li><b>"Crack"</b>" at each " <Icon name={icons.zap}/> ", and nowhere else."</li>
      <li><b>"Let go,"</b>" and she'll say how it went."</li>
    </ol>
  }
}

view InValley() {
  <div class="actions">
    <Encore/>
    <label>
      <input
        type="checkbox"
        role="switch"
        checked={valley.has_band}
        on.change={valley.set_band(checked)}
      />
      "Oom-pah band"
    </label>
  </div>
  <ul class="how">
    <li>
      "Hold "
      <b>"F4"</b>
      " and drum on "
      <b>"ah"</b>
      " and "
      <b>"ee"</b>
      ". The cliff does the leaping for you."
    </li>
    <li>"Swing between "<b>"E4"</b>" and "<b>"C5"</b>", as fast as you dare."</li>
    <li>"Or sing slowly, and have it played back at a yodeler's pace."</li>
  </ul>
}

view Encore() {
  <button disabled={studio.sung is none or studio.is_singing} on.click={studio.play_back()}>
    <Icon name={icons.fast_forward}/>"Hear mine, fast"
  </button>
}
