// The call, laid out on the stage for the player to trace.
import icons { Icon }
import ./advice { Mark }
import ./call { Call, Span }
import ./display { Sheet }
import ./judge { Verdict }
import ./keyboard { effort_key, vowel_key }
import ./layout { percent_across, percent_down }
import ./scale { nearest_tone }
import ./timing { Slip }

// What has been answered `so_far` is lit, and once the reply `is_over` everything gets a mark. In a
// song, `slips` says which notes were early or late.
pub view Notation(sheet: Sheet, so_far: Verdict?, is_over: Bool, slips: [Slip?]) {
  call = sheet.call

  <svg
    class="route"
    viewBox="0 0 {layout.width} {layout.height}"
    preserveAspectRatio="none"
    aria-hidden="true"
  >
    <polyline points={route(sheet)}/>
  </svg>
  <ol aria-label="The call">
    for index in 0..call.syllables.size {
      if call.breaks_before(index) {
        has_landed = so_far is some(verdict) and advice.has_landed(call, verdict, index)
        <BreakSign
          sheet={sheet}
          index={index}
          mark={if has_landed { :hit } else { :missed }}
          is_over={is_over}
        />
      }
      mark = so_far.map(verdict => advice.note_mark(call, verdict, index)) else :missed
      <Syllable
        call={call}
        index={index}
        span={sheet.spans[index]}
        mark={mark}
        slip={slips.get(index) else none}
        is_over={is_over}
      />
    }
  </ol>
}

fn route(sheet: Sheet) -> Text {
  var points = List<Text>()
  for index, syllable in sheet.call.syllables {
    y = layout.y_of(syllable.pose.pitch)
    points.push("{sheet.spans[index].from},{y} {sheet.spans[index].to},{y}")
  }

  points.join(" ")
}

view Syllable(call: Call, index: Size, span: Span, mark: Mark, slip: Slip?, is_over: Bool) {
  live pose = call.syllables[index].pose
  live register = call.syllables[index].register

  <li
    class="note {@register.name} {mark.name}"
    style.left="{percent_across(span.from)}%"
    style.width="{percent_across(span.to - span.from)}%"
    style.top="{percent_down(@pose.pitch)}%"
  >
    <b>{call.word(index)}</b>
    <span class="sr-only">" {nearest_tone(@pose.pitch).label} in {@register.name}"</span>
    <span class="hints">
      if call.new_vowel(index) is some(vowel) {
        <Hint kind="vowel" cap={vowel_key(vowel)} name={vowel.name}/>
      }
      if call.new_effort(index) is some(effort) {
        <Hint kind="effort" cap={effort_key(effort)} name={effort.name}/>
      }
    </span>
    if is_over { <Badge mark={mark}/> }
    if slip is some(side) { <span class="slip">{side.name}</span> }
  </li>
}

table symbol(mark: Mark) -> Str {
  :hit    => "✓"
  :near   => "~"
  :missed => "✕"
}

view Badge(mark: Mark) {
  <span class="mark {mark.name}" role="img" aria-label={mark.name}>{symbol(mark)}</span>
}

view Hint(kind: Literal, cap: Str, name: Str) {
  <span class="hint {kind}"><span class="cap">"{cap.upper_ascii()} "</span>{name}</span>
}

// This stands halfway along the leap that leads to a syllable.
view BreakSign(sheet: Sheet, index: Size, mark: Mark, is_over: Bool) {
  (from, to) = (sheet.call.syllables[index - 1], sheet.call.syllables[index])

  <li
    class="sign {to.register.name} {mark.name}"
    aria-label="crack into {to.register.name}"
    style.left="{percent_across((sheet.spans[index - 1].to + sheet.spans[index].from) / 2)}%"
    style.top="{percent_down((from.pose.pitch + to.pose.pitch) / 2)}%"
  >
    <Icon name={icons.zap}/>
    if is_over { <Badge mark={mark}/> }
  </li>
}
