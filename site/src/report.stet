// The score for a reply.
import icons { Icon }
import ./advice
import ./call { Call }
import ./judge { Percent, Verdict }

pub view Stars(score: Percent) {
  live earned = judge.stars(score)

  <span class="stars" role="img" aria-label="{@earned} of 3 stars">
    for star in 0..3 {
      <span class.earned={star < @earned}><Icon name={icons.star}/></span>
    }
  </span>
}

pub view Total(score: Percent) {
  <p class="total"><Stars score={score}/><span><b>{score}</b>" / 100"</span></p>
}

pub view Report(call: Call, verdict: Verdict, is_practice: Bool) {
  <section class="report" aria-label="Your score">
    <Total score={verdict.score()}/>
    if is_practice { <p><b>"Practice: not saved"</b></p> }
    <Half name="Notes" score={verdict.for_notes} detail={notes_detail(call, verdict)}/>
    <Half name="Cracks" score={verdict.for_breaks} detail={breaks_detail(call, verdict)}/>
    if verdict.is_held_back() { <p>"A star takes at least half of the notes."</p> }
  </section>
}

view Half(name: Str, score: Percent, detail: Str) {
  <p class="half">
    <span><b>{name}</b>" {detail} "</span>
    <span>"{score}%"</span>
    <span class="bar" style.--filled="{score}%"></span>
  </p>
}

fn notes_detail(call: Call, verdict: Verdict) -> Text {
  marks = List.filled_by(call.syllables.size, index => advice.note_mark(call, verdict, index))
  in_tune = "{marks.count(mark => mark == :hit)} of {marks.size} in tune"
  extras = advice.extra_count(verdict)
  if extras == 0 { in_tune } else { "{in_tune}, {extras} extra" }
}

fn breaks_detail(call: Call, verdict: Verdict) -> Text {
  landed: Text = if call.has_crack() {
    "{verdict.break_pairs.size} of {call.phrase().breaks.size} landed"
  } else {
    "none to land"
  }

  strays = advice.stray_count(verdict)
  if strays == 0 { landed } else { "{landed}, {strays} stray" }
}
