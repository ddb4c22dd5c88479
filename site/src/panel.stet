// The teacher's corner, beside the stage.
import icons { Icon }
import ./faces { Face }
import ./school
import ./studio
import ./voice { Pose, Singer }

pub view Panel() {
  <aside>
    <header>
      <Portrait/>
      <hgroup>
        <p>"Lesson {Int(school.lesson) + 1}, with Resi"</p>
        <h2>{school.lesson.title}</h2>
      </hgroup>
    </header>
    <p class="speech">{school.lesson.teaching()}</p>
    <div class="actions">
      <button class="primary" on.click={school.listen()}><Icon name={icons.play}/>"Listen"</button>
      <button on.click={school.choose_another_call()}><Icon name={icons.dices}/>"New call"</button>
    </div>
    <HowToReply/>
  </aside>
}

view Portrait() {
  live is_singing = studio.performer == :teacher

  <div class="portrait">
    <Face
      singer={if @is_singing { studio.singer } else { Singer(Pose { pitch: 0 }) }}
      is_singing={@is_singing}
      is_teacher
    />
  </div>
}

view HowToReply() {
  <ol class="how">
    <li><b>"Listen"</b>" to Resi's call."</li>
    <li><b>"Press and hold"</b>" on the first note, then trace the rest in one breath."</li>
    <li><b>"Crack"</b>" at each " <Icon name={icons.zap}/> ", and nowhere else."</li>
    <li><b>"Let go,"</b>" and she'll say how it went."</li>
  </ol>
}
